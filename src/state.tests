import random
import ./judging { rules_allow_edit }
import ./subscriptions { Owner }
import ./topics { Pattern }

fn named(name: Name, patterns: List<Pattern>) -> Subscription {
  Subscription { owner: :listener(name), patterns }
}

fn State.post(edit self, topic: Topic) {
  expect @publish(Message { topic, body: [] }, 1 << 30) is not none
}

// The numbers of all the messages in a listener's queue, whether waiting, held or parked.
fn State.in_queue(self, seat: Seat) -> List<MessageId> {
  @entries.all().under(seat.queue_id).map(row => row.key().1)
}

fn State.stored(self) -> List<MessageId> { @messages.all().keys() }

test "a message is stored once, and queued once for each listener that wants it" {
  var state = State {}
  ann = state.subscribe(1, named("ann", ["build.*", "**.done"]))
  bo = state.subscribe(2, named("bo", ["*.done"]))
  state.post("build.done")
  state.post("edit.saved")
  state.post("build.started")

  expect state.in_queue(ann) == [1, 3] and state.in_queue(bo) == [1]
  expect state.stored() == [1, 3]
}

test "new patterns leave a listener's backlog alone" {
  var state = State {}
  _ = state.subscribe(1, named("ann", ["a"]))
  state.post("a")
  state.leave(1)
  ann = state.subscribe(2, named("ann", ["b"]))
  state.post("a")
  state.post("b")
  expect state.in_queue(ann) == [1, 3]
}

test "a message is deleted at its last acknowledgment" {
  var state = State {}
  ann = state.subscribe(1, named("ann", ["a"]))
  bo = state.subscribe(2, named("bo", ["a"]))
  state.post("a")
  state.record(ann, Progress { credit: 1 })
  state.record(ann, Progress { acknowledged: [1, 1] })
  state.record(bo, Progress { acknowledged: [1], credit: 1 })  // Bo hadn't been handed it yet.
  expect state.stored() == [1]

  state.record(bo, Progress { acknowledged: [1] })
  expect state.stored() == []
}

test "a listener is handed as many as it asked for, up to the most that it may hold" {
  var state = State {}
  ann = state.subscribe(1, named("ann", ["a"]))
  state.record(ann, Progress { credit: 2 })
  for _ in 0..300 { state.post("a") }
  expect state.held_by(ann) == [1, 2]

  state.record(ann, Progress { acknowledged: [1], credit: 1000 })
  expect state.held_by(ann) == List.filled_by(256, i => i + 2)
}

test "a name has one connection at a time, and the next gets what wasn't acknowledged" {
  var state = State {}
  first = state.subscribe(1, named("ann", ["a"]))
  state.record(first, Progress { credit: 3 })
  for _ in 0..4 { state.post("a") }
  state.record(first, Progress { acknowledged: [2] })
  expect state.subscribe(2, named("ann", ["a"])) fails :in_use

  state.leave(1)
  second = state.subscribe(3, named("ann", ["a"]))
  state.record(second, Progress { credit: 9 })
  expect state.held_by(second) == [1, 3, 4]
}

test "a message that fits exactly is accepted, and takes its room only once" {
  var state = State {}
  ann = state.subscribe(1, named("ann", ["a"]))
  _ = state.subscribe(2, named("bo", ["a"]))
  message = Message { topic: "a", body: "hello".bytes }
  expect state.publish(message, 105) is none
  expect state.totals().last_id == 0 and state.stored() == [] and state.in_queue(ann) == []
  expect state.publish(message, 106) == 1
  expect state.totals().used_bytes == 106
}

test "a sweep takes only an abandoned queue's messages, and only those that nobody else wants" {
  var state = State {}
  ann = state.subscribe(1, named("ann", ["a"]))
  guest = state.subscribe(2, Subscription { owner: :unnamed, patterns: ["*"] })
  for topic in ["a", "b", "b"] { state.post(topic) }
  state.leave(1)
  state.sweep(ann.queue_id, 9)
  state.sweep(guest.queue_id, 9)
  expect state.stored() == [1, 2, 3] and state.first_abandoned() is none

  state.leave(2)
  state.post("b")
  state.sweep(guest.queue_id, 2)
  expect state.stored() == [1, 3] and state.first_abandoned() == guest.queue_id
  state.sweep(guest.queue_id, 2)
  expect state.stored() == [1] and state.first_abandoned() is none
}

// Handing out between the two would give Cy message 3 too soon, and an older one would be out of
// order.
test "members that are disconnected together leave their messages to the others in order" {
  var state = State {}
  group = Subscription { owner: :group("g"), patterns: ["a"], policy: :disconnect, limit: 2 }
  (ann, bo) = (state.subscribe(1, group), state.subscribe(2, group))
  state.post("a")
  state.post("a")
  state.record(bo, Progress { credit: 1 })
  state.record(ann, Progress { credit: 1 })
  cy = state.subscribe(3, group)
  state.record(cy, Progress { credit: 9 })

  state.post("a")
  expect state.held_by(ann) is none and state.held_by(bo) is none
  expect state.held_by(cy) == [1, 2, 3]
  expect state.record(bo, Progress { acknowledged: [1] }) fails Disconnected {}
}

// Whether the rules allow an edit while Ann holds message 1, and 2 and 3 wait.
fn is_allowed(policy: Policy = :keep, make_edit: fn(edit State, Seat) fails Disconnected) -> Bool {
  var before = State {}
  group = Subscription { owner: :group("g"), patterns: ["*"], policy }
  ann = before.subscribe(1, group)
  _ = before.subscribe(2, group)
  before.record(ann, Progress { credit: 1 })
  for topic in ["a", "b", "c"] { before.post(topic) }

  rules_allow_edit(before, state => make_edit(edit state, ann))
}

test "the store's rules refuse a change that would lose a message" {
  expect is_allowed((state, _) => state.post("a"))
  expect not is_allowed((state, ann) => state.dequeue(ann.queue_id, 2))
  expect not is_allowed((state, _) => state.messages.remove(1))
  expect not is_allowed((state, _) => state.entry_counts.remove(1))
  expect not is_allowed((state, _) => state.set_totals(Totals {}))
}

test "the store's rules keep an absent listener's messages" {
  var before = State {}
  ann = before.subscribe(1, named("ann", ["a"]))
  before.post("a")
  before.leave(1)

  expect not rules_allow_edit(before, state => state.dequeue(ann.queue_id, 1))
}

test "the store's rules only let a held message go once it's acknowledged" {
  expect is_allowed((state, ann) => state.record(ann, Progress { acknowledged: [1] }))
  expect not is_allowed((state, ann) => state.dequeue(ann.queue_id, 1))
  expect not is_allowed((state, ann) => {
    state.leave(ann.member_id)
    state.dequeue(ann.queue_id, 1)
  })
}

test "the store's rules only let a held message be parked by its holder" {
  expect is_allowed((state, ann) => state.record(ann, Progress { parked: [1] }))
  expect not is_allowed((state, ann) => state.park(ann.queue_id, 1))
  expect not is_allowed((state, ann) => {
    state.leave(ann.member_id)
    state.park(ann.queue_id, 1)
  })
}

test "the store's rules let a waiting message be parked, unless it's handed out too" {
  expect is_allowed((state, ann) => state.park(ann.queue_id, 2))
  expect not is_allowed((state, ann) => {
    state.record(ann, Progress { credit: 1 })
    state.park(ann.queue_id, 2)
  })
}

test "the store's rules let nothing be parked in a queue that has no name" {
  var before = State {}
  guest = before.subscribe(1, Subscription { owner: :unnamed, patterns: ["a"] })
  before.post("a")

  expect not rules_allow_edit(before, state => {
    _ = state.entries.update((guest.queue_id, 1), entry => { entry.is_parked = true })
  })
}

test "the store's rules only let a waiting message be replaced, by a newer one of its topic" {
  expect is_allowed(:latest, (state, _) => state.post("b"))
  (policy, topic, lost) = each((Policy.keep, "b", 2), (:latest, "c", 2), (:latest, "a", 1))
  expect not is_allowed(policy, (state, ann) => {
    state.post(Topic.of(topic) else panic("it's one word"))
    state.dequeue(ann.queue_id, lost)
  })

  expect not is_allowed(:latest, (state, ann) => {
    state.dequeue(ann.queue_id, 2)
    state.newest.put((ann.queue_id, "b"), 3)
  })
}

test "the store's rules accept a batch in which messages replace each other" {
  names: List<Topic> = ["b", "b", "a", "c", "a", "b"]
  batch = names.map(topic => Message { topic, body: [] })
  expect is_allowed(:latest, (state, ann) => {
    expect state.publish_all(batch, 1 << 30) == [4, 5, 6, 7, 8, 9]
    expect state.in_queue(ann) == [1, 7, 8, 9]
  })
}

test "the store's rules only let a leaver's message go if its latest queue has had a newer one" {
  (policy, topic) = (each(Policy.all), each<Topic>("a", "b"))
  var before = State {}
  ann = before.subscribe(1, Subscription { owner: :listener("ann"), patterns: ["*"], policy })
  before.record(ann, Progress { credit: 1 })
  before.post("a")
  before.post(topic)

  may_go = rules_allow_edit(before, state => {
    state.remove_member(ann)
    state.dequeue(ann.queue_id, 1)
  })

  expect may_go == (policy is :latest and topic == "a")
}

fn State.restart(edit self) {
  @teams = store.Table()
  for queue_id in @queues.all().keys() { @drop_outdated(queue_id, @find_outdated(queue_id)) }
}

test "a restart drops just what everyone's leaving would, whatever policies came before" (
  seed: u32,
) {
  var dice = random.new(seed), state = State {}
  names: List<Topic> = ["a", "b", "c"]
  for _ in 0..8 {
    var seats = List<Seat>()
    for owner in [Owner.group("g"), :group("h")] {
      group = Subscription { owner, patterns: ["*"], policy: Policy.all[dice.below(3)] }
      for _ in 0..2 { seats.push(state.subscribe(seats.size, group)) }
    }

    for _ in 0..dice.below(12) {
      state.post(names[dice.below(3)])
      seat = seats[dice.below(4)]
      held = state.held_by(seat) else panic("nobody is far behind")
      state.record(seat, Progress {
        acknowledged: held.filter(_ => dice.below(3) == 0),
        parked: held.filter(_ => dice.below(4) == 0),
        credit: dice.below(5),
      })
    }

    var left = copy state
    for seat in seats { left.leave(seat.member_id) }
    state.restart()
    expect state.entries.all().keys() == left.entries.all().keys()
    expect state.stored() == left.stored() and state.totals() == left.totals()
  }
}

test "an outdated message that an older build kept is dropped, unless its queue has another policy by now" {
  policy = each(Policy.all)
  var state = State {}
  light = Subscription { owner: :listener("ann"), patterns: ["a"], policy: :latest }
  ann = state.subscribe(1, light)
  state.record(ann, Progress { credit: 1 })
  for _ in 0..2 { state.post("a") }
  state.remove_member(ann)
  _ = state.subscribe(2, Subscription { ..light, policy })

  state.restart()
  expect state.in_queue(ann) == if policy is :latest { [2] } else { [1, 2] }
}

test "retrying an outdated message that an older build kept doesn't make it its topic's newest" {
  var state = State {}
  light = Subscription { owner: :listener("ann"), patterns: ["a"], policy: :latest }
  first = state.subscribe(1, light)
  state.record(first, Progress { credit: 1 })
  for _ in 0..2 { state.post("a") }
  state.remove_member(first)
  ann = state.subscribe(2, Subscription { ..light, policy: :keep })
  state.record(ann, Progress { credit: 1 })
  state.record(ann, Progress { parked: [1] })
  expect state.retry("ann", [1], 1 << 30).moves == [Move { was: 1, now: 3 }]

  state.leave(2)
  _ = state.subscribe(3, light)
  state.restart()
  expect state.in_queue(ann) == [2]
}

test "an outdated message that an older build kept can't be parked by hand, since it wouldn't stay" {
  var state = State {}
  ann = state.subscribe(1, Subscription { ..named("ann", ["a"]), policy: :latest })
  state.record(ann, Progress { credit: 1 })
  for _ in 0..2 { state.post("a") }
  state.remove_member(ann)

  expect state.park_by_hand("ann", 1) fails :outdated
  expect state.park_all_by_hand("ann", [1, 2]) == [2]
  expect state.in_queue(ann) == [1, 2]
}

test "shedding a leaver's outdated messages first ends just as leaving at once does" (seed: u32) {
  var dice = random.new(seed), state = State {}
  names: List<Topic> = ["a", "b", "c"]
  group = Subscription { owner: :group("g"), patterns: ["*"], policy: :latest }
  seats = [state.subscribe(1, group), state.subscribe(2, group)]
  for seat in seats { state.record(seat, Progress { credit: dice.below(20) }) }
  for _ in 0..dice.below(40) { state.post(names[dice.below(3)]) }

  // An entry's cost stands in for a long message.
  for key in state.entries.all().keys() {
    extra = dice.below(portions.bytes_to_delete)
    _ = state.entries.update(key, entry => { entry.cost += extra })
    _ = state.queues.update(key.0, queue => { queue.bytes += extra })
    state.set_totals(Totals { ..state.totals(), used_bytes: state.totals().used_bytes + extra })
  }

  var at_once = copy state
  at_once.leave(1)
  while state.shed_outdated(1) {}
  used = state.totals().used_bytes
  state.leave(1)
  expect used - state.totals().used_bytes < 2 * portions.bytes_to_delete + 101
  expect state.entries.all().keys() == at_once.entries.all().keys()
  expect state.held_by(seats[1]) == at_once.held_by(seats[1])
}
