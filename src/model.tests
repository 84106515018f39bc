// Compares the state with a plain model of README.md's rules, in which every subscriber keeps its
// own list and nothing is shared. The model calls none of the real code.
import random
import ./judging { rules_allow }
import ./state { Message, Move, Progress, Retried, Seat, State }
import ./subscriptions { Owner, Policy, Subscription }
import ./topics { Pattern, Topic }

const capacity = 1000
const limit = 2

table Subject | topic: Topic | padding: Size {
  a           | "a"          | 0
  a_b         | "a.b"        | 0
  b           | "b"          | 60
}

table Interest | patterns: [Pattern] | subjects: [Subject] {
  everything   | ["**", "a.*", "*"]  | [:a, :a_b, :b]
  under_a      | ["a.**"]            | [:a, :a_b]
  single_word  | ["*"]               | [:a, :b]
}

table Who | owner: Owner {
  guest   | :unnamed
  ann     | :listener("ann")
  workers | :group("workers")
}

data Copy { id: Int, subject: Subject, is_replaceable: Bool, has_newer: Bool = false }

data Connection {
  seat: Seat,
  adopts: Bool,
  least_backlog: Int,
  credit: Int = 0,
  held: List<Int> = [],
  last_received: Int = 0,
}

data Inbox {
  who: Who,
  interest: Interest,
  policy: Policy,
  copies: List<Copy> = [],
  parked: List<Copy> = [],
  connections: List<Connection> = [],
}

fn size_of(subject: Subject) -> Int { subject.topic.size + subject.padding + 100 }

fn Inbox.is_out(self, id: Int) -> Bool { @connections.any(it => it.held.has(id)) }

// Each connection in turn takes all that it may, and then goes to the back of the line.
fn Inbox.deliver(edit self) {
  for seat in @connections.map(it => it.seat) {
    for item in copy @copies {
      place = @connections.find_where(it => it.seat == seat) else panic("it's connected")
      var taker = copy @connections[place]
      is_in_order = item.id > taker.last_received
      if taker.credit == 0 or @is_out(item.id) or not (is_in_order or taker.adopts) { continue }
      taker.credit -= 1
      taker.held.push(item.id)
      taker.last_received = item.id
      _ = @connections.remove(place)
      @connections.push(taker)
    }
  }
}

fn Inbox.drop_outdated(edit self) {
  @copies = @copies.filter(it => not it.has_newer or @is_out(it.id))
  @parked.retain(it => not it.has_newer)
}

fn Copy.note_newer(edit self, subject: Subject) {
  if @is_replaceable and @subject == subject { @has_newer = true }
}

fn Inbox.add(edit self, id: Int, subject: Subject) {
  if @policy is :latest {
    for edit item in @copies { item.note_newer(subject) }
    for edit item in @parked { item.note_newer(subject) }
  }

  @copies.push(Copy { id, subject, is_replaceable: @policy is :latest })
  @cut_off_laggards()
}

fn Inbox.cut_off_laggards(edit self) {
  if @policy is :disconnect {
    backlog = @copies.size
    is_hog =
      @who is :guest and backlog > 1 and @copies.sum(it => size_of(it.subject)) > capacity / 4
    @connections.retain(it => backlog - it.least_backlog <= limit and not is_hog)
  }
}

type Trial {
  state: State = State.new(),
  inboxes: List<Inbox> = [],
  last_id: Int = 0,
  last_member_id: Int = 0,
}

fn Trial.stored(self) -> Map<Int, Int> {
  Map.of(
    @inboxes.flat_map(inbox => inbox.copies + inbox.parked),
    it => (it.id, size_of(it.subject)),
  )
}

fn Trial.publish(edit self, subject: Subject) {
  message = Message { topic: subject.topic, body: List.filled(subject.padding, u8('x')) }
  result = @state.publish(message, capacity)
  is_wanted = @inboxes.any(inbox => inbox.interest.subjects.has(subject))
  if is_wanted and @stored().values().sum() + size_of(subject) > capacity {
    expect result is none
    return
  }

  @last_id += 1
  expect result == @last_id
  for edit inbox in @inboxes {
    if inbox.interest.subjects.has(subject) { inbox.add(@last_id, subject) }
  }
}

fn Trial.connect(edit self, who: Who, interest: Interest, policy: Policy, adopts: Bool) {
  @last_member_id += 1
  if who is :guest or not @inboxes.any(it => it.who == who) {
    @inboxes.push(Inbox { who, interest, policy })
  }

  edit inbox = @inboxes.last_where(it => it.who == who) else panic("it was just added")
  is_allowed = inbox.connections.is_empty()
    or (who is :workers and inbox.interest == interest and inbox.policy == policy)

  subscription = Subscription { owner: who.owner, patterns: copy interest.patterns, policy, limit }
  seat = @state.subscribe(@last_member_id, subscription, adopts) catch _ {
    expect not is_allowed
    return
  }

  expect is_allowed
  inbox.interest = interest
  inbox.policy = policy
  inbox.connections.push(Connection { seat, adopts, least_backlog: inbox.copies.size })
}

// Acknowledges or parks one of the messages that the connection holds, if any, and asks for more.
fn Trial.report(edit self, seat: Seat, choice: Size, parks: Bool, credit: Size) {
  edit inbox = @inboxes.first_where(it => it.connections.any(each => each.seat == seat)) else return
  edit connection = inbox.connections.first_where(it => it.seat == seat) else return
  var progress = Progress { credit }
  connection.credit += credit
  if choice < connection.held.size {
    id = connection.held.remove(choice)
    item = inbox.copies.remove(inbox.copies.find_where(it => it.id == id) else panic("it's held"))
    if parks { progress.parked.push(id) } else { progress.acknowledged.push(id) }
    if parks and inbox.who is not :guest { inbox.parked.push(item) }
  }

  for edit each in inbox.connections {
    each.least_backlog = min(each.least_backlog, inbox.copies.size)
  }

  @state.record(seat, progress)
}

fn Trial.leave(edit self, seat: Seat) {
  @state.leave(seat.member_id)
  for edit inbox in @inboxes { inbox.connections.retain(it => it.seat != seat) }
}

fn Trial.forget(edit self, who: Who) {
  is_allowed = who is not :guest and @inboxes.any(it => it.who == who and it.connections.is_empty())
  _ = @state.forget(who.name) catch _ {
    expect not is_allowed
    return
  }

  expect is_allowed
  @inboxes.retain(it => it.who != who)
}

fn Trial.parked_ids(self, who: Who) -> List<Int> {
  @inboxes.filter(it => it.who == who).flat_map(inbox => inbox.parked.map(it => it.id)).sorted()
}

// Moves a message that no connection has to the parked ones. Returns whether there was one.
fn Inbox.park_by_hand(edit self, id: Int) -> Bool {
  place = @copies.find_where(it => it.id == id) else return false
  if @is_out(id) { return false }
  @parked.push(@copies.remove(place))
  for edit each in @connections { each.least_backlog = min(each.least_backlog, @copies.size) }
  true
}

fn Trial.park(edit self, who: Who, id: Int) {
  place = if who is :guest { none } else { @inboxes.find_where(it => it.who == who) }
  is_allowed = place is some(at) and @inboxes[at].park_by_hand(id)
  @state.park_by_hand(who.name, id) catch _ {
    expect not is_allowed
    return
  }

  expect is_allowed
}

fn Trial.park_backlog(edit self, who: Who) {
  place = if who is :guest { none } else { @inboxes.find_where(it => it.who == who) }
  queued = @state.find_queued(who.name, 0, @last_id, 999) catch _ {
    expect place is none
    return
  }

  edit inbox = @inboxes[place else panic("an unknown name is refused")]
  var parked = List<Int>()
  for id in inbox.copies.map(it => it.id) {
    if inbox.park_by_hand(id) { parked.push(id) }
  }

  expect @state.park_all_by_hand(who.name, queued) == parked
}

fn Trial.drop(edit self, who: Who, id: Int) {
  is_allowed = @parked_ids(who).has(id)
  @state.drop_parked(who.name, id) catch _ {
    expect not is_allowed
    return
  }

  expect is_allowed
  for edit inbox in @inboxes {
    if inbox.who == who { inbox.parked.retain(it => it.id != id) }
  }
}

// A message that's the only copy just changes its number.
fn Trial.retry(edit self, who: Who, ids: [Int]) {
  place = if who is :guest { none } else { @inboxes.find_where(it => it.who == who) }
  retried = @state.retry(who.name, ids, capacity) catch _ {
    expect place is none
    return
  }

  at = place else panic("an unknown name is refused")
  var moves = List<Move>(), refused: Int? = none
  for id in ids {
    item = copy (@inboxes[at].parked.first_where(it => it.id == id) else continue)
    is_shared = @inboxes.count(inbox => (inbox.copies + inbox.parked).any(it => it.id == id)) > 1
    if is_shared and @stored().values().sum() + size_of(item.subject) > capacity {
      refused = id
      break
    }

    @last_id += 1
    moves.push(Move { was: id, now: @last_id })
    edit inbox = @inboxes[at]
    inbox.parked.retain(it => it.id != id)
    inbox.copies.push(Copy { ..item, id: @last_id })
    inbox.cut_off_laggards()
    inbox.deliver()
  }

  expect retried == Retried { moves, refused }
}

fn Trial.step(edit self, edit dice: random.Rng) {
  before = copy @state
  seats = @inboxes.flat_map(inbox => inbox.connections.map(it => it.seat))
  who = Who.all[dice.below(3)]

  // This may be parked for someone else, or not at all.
  id = dice.choice(@inboxes.flat_map(inbox => inbox.parked))?.id else @last_id
  match (dice.below(25), dice.choice(seats)) {
    (0..=6, _) => @publish(Subject.all[dice.below(3)])
    (7..=13, some(seat)) => @report(seat, dice.below(2), dice.below(3) == 0, dice.below(3))
    (14..=15, some(seat)) => @leave(seat)
    (16, _) => @forget(who)
    (17, _) if @inboxes.first_where(it => it.who is :workers) is some(group) => {
      @connect(:workers, group.interest, group.policy, dice.below(2) == 0)
    }
    (18, _) => @drop(who, id)
    (19, _) => @retry(who, [id])
    (20, _) => @retry(who, @parked_ids(who))
    (21, _) => @park(who, dice.choice(@stored().keys()) else @last_id)
    (22, _) => @park_backlog(who)
    else => @connect(who, Interest.all[dice.below(3)], Policy.all[dice.below(3)], false)
  }

  expect rules_allow(before, @state)
  while @state.first_abandoned() is some(queue_id) {
    unswept = copy @state
    @state.sweep(queue_id, 2)
    expect rules_allow(unswept, @state)
  }

  @inboxes.retain(it => it.who is not :guest or not it.connections.is_empty())
  for edit inbox in @inboxes {
    inbox.drop_outdated()
    inbox.deliver()
  }
}

fn Trial.compare(self) {
  stored = @stored()
  expect @state.messages.all().keys() == stored.keys().sorted()
  expect @state.totals().used_bytes == stored.values().sum()
  expect @state.queues.all().values().map(it => it.backlog) == @inboxes.map(it => it.copies.size)
  expect @state.queues.all().values().map(it => it.parked) == @inboxes.map(it => it.parked.size)
  expect @state.queues.all().values().map(it => it.bytes)
    == @inboxes.map(inbox => (inbox.copies + inbox.parked).sum(it => size_of(it.subject)))
  expect @state.teams.all().values().sum(it => it.members.size)
    == @inboxes.sum(it => it.connections.size)
  for inbox in @inboxes {
    if inbox.who is not :guest {
      expect @state.find_parked(inbox.who.name, 150).flat_map(ids => ids) == @parked_ids(inbox.who)
    }

    for connection in inbox.connections {
      expect @state.held_by(connection.seat) == connection.held
    }
  }
}

test "the state agrees with a plain model, and keeps its own rules" (seed: u32) {
  var dice = random.new(seed), trial = Trial {}
  for _ in 0..200 {
    trial.step(edit dice)
    trial.compare()
  }
}
