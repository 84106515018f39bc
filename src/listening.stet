// What listeners do to the state.
part of state

// A listener's connection to its queue.
pub data Seat { queue_id: QueueId, member_id: MemberId }

// What a listener has said since its last report: which messages it's done with, which it has given
// up on, and how many more it wants.
pub data Progress {
  acknowledged: List<MessageId> = [],
  parked: List<MessageId> = [],
  credit: Size = 0,
}

pub type NameError = in_use | mismatch | unknown

// The listener fell too far behind, and has lost its seat.
pub data Disconnected {}

// A name that's already known keeps its backlog, and its new patterns apply from now on.
pub fn State.subscribe(
  edit self,
  member_id: MemberId,
  subscription: Subscription,
  adopts: Bool = false,
) -> Seat {
  // It's refused just when others are connected under its name, and it can't join them.
  claim if fails and (old self).is_valid() { identical(self, old self) }
  claim if (old self).is_valid() {
    fails == any id: QueueId { (old self).shuts_out(id, subscription) }
  }

  // **Resuming.** A known name gets its own queue back, and anyone else gets a new, empty one.
  claim if succeeds and (old self).is_valid() {
    if subscription.name() is some(name) and (old self).knows(name) {
      (old self).is_named(result.queue_id, name)
    } else {
      (old @queues).row(result.queue_id) is none
        and every id: MessageId { @queued((result.queue_id, id)) is none }
    }
  }

  // No backlog changes, and nor does anybody else's subscription.
  claim identical(@entries, old @entries) and identical(@messages, old @messages)
  claim if succeeds {
    @queues.differs_only_at(old @queues, result.queue_id)
      and @teams.differs_only_at(old @teams, result.queue_id)
  }

  // The listener is connected, to a queue that takes what it asked for.
  claim if succeeds {
    result.member_id == member_id
      and @member_at(result)?.adopts == adopts
      and @queues.row(result.queue_id) is some(queue)
      and queue.subscription.owner == subscription.owner
      and queue.subscription.agrees_with(subscription)
  }

  // Everyone who was connected stays just as they were.
  claim every seat: Seat {
    (old self).member_at(seat) is none or identical(@member_at(seat), (old self).member_at(seat))
  }

  // Bookkeeping.
  claim stays_valid(old self, self) and outdates_nothing(old self, self)

  queue_id = @queue_for(subscription)
  queue = @queue(queue_id)
  if @teams.has(queue_id) {
    check_may_join(queue.subscription, subscription)
  } else {
    @queues.put(queue_id, Queue { ..queue, subscription })
  }

  var team = @teams.get(queue_id) else Team()
  team.join(member_id, adopts, queue.backlog)
  @teams.put(queue_id, team)
  Seat { queue_id, member_id }
}

// Whether a queue's listeners have the newcomer's name, and aren't a group that it fits into.
spec fn State.shuts_out(self, queue_id: QueueId, newcomer: Subscription) -> Bool {
  newcomer.name() is some(name)
    and @is_named(queue_id, name)
    and @teams.row(queue_id) is not none
    and @queues.row(queue_id) is some(queue)
    and not (newcomer.owner is :group(_)
      and queue.subscription.owner == newcomer.owner
      and queue.subscription.agrees_with(newcomer))
}

fn check_may_join(connected: Subscription, newcomer: Subscription) {
  if connected.owner is not :group(_) or newcomer.owner is not :group(_) { fail NameError.in_use }
  if not newcomer.is_like(connected) { fail NameError.mismatch }
}

fn State.queue_for(edit self, subscription: Subscription) -> QueueId {
  if subscription.name() is some(name) and @queue_named(name) is some(id) { return id }
  queue_id = @totals().last_queue_id + 1
  @set_totals(Totals { ..@totals(), last_queue_id: queue_id })
  @queues.insert(queue_id, Queue { subscription })
  queue_id
}

spec fn State.is_named(self, queue_id: QueueId, name: Name) -> Bool {
  @queues.row(queue_id) is some(queue)
    and (queue.subscription.owner == :listener(name) or queue.subscription.owner == :group(name))
}

spec fn State.knows(self, name: Name) -> Bool {
  any id: QueueId { @is_named(id, name) }
}

spec fn State.is_in_use(self, name: Name) -> Bool {
  any id: QueueId { @is_named(id, name) and @teams.row(id) is not none }
}

fn State.queue_named(self, name: Name) -> QueueId? {
  claim if result is some(id) { @is_named(id, name) } else { not @knows(name) }

  @queues.all().keys().first_where(id => @queue(id).subscription.name() == name)
}

// The messages that a listener has been handed and hasn't acknowledged, in that order. It's none
// if the listener has been disconnected.
pub fn State.held_by(self, seat: Seat) -> List<MessageId>? {
  team = try @teams.get(seat.queue_id)
  (try team.member(seat.member_id)).held
}

spec fn State.member_at(self, seat: Seat) -> Member? {
  team = @teams.row(seat.queue_id) else return none
  team.member(seat.member_id)
}

pub fn State.record(edit self, seat: Seat, progress: Progress) {
  // **Acknowledgment.** A report removes from the listener's own queue each message that it both
  // holds and acknowledges, and parks each that it holds and parks. Nothing else changes in any
  // queue.
  claim settles_just(old self, self, seat, progress.acknowledged + progress.parked, progress.parked)
  claim keeps_subscriptions(old self, self) and keeps_connections(old self, self)
  claim fails == ((old self).member_at(seat) is none)
  claim if fails { identical(self, old self) }

  // Bookkeeping.
  claim stays_valid_and_fresh(old self, self) and outdates_nothing(old self, self)

  var team = @teams.get(seat.queue_id) else fail Disconnected {}
  if team.member(seat.member_id) is none { fail Disconnected {} }
  spec was = team
  settled = progress.acknowledged + progress.parked
  for at, id in settled {
    invariant settles_just(old self, self, seat, settled[..at], progress.parked)
    invariant keeps_books(old self, self) and team.has_same_members(was)
    invariant if (old self).is_valid() { @suits(seat.queue_id, team) }
    invariant every each: MessageId {
      team.is_held_by(seat.member_id, each)
        == (was.is_held_by(seat.member_id, each) and not settled[..at].has(each))
    }

    invariant every each: MessageId {
      if was.holds(each) {
        team.holds(each) or not @is_in_backlog((seat.queue_id, each))
      }
    }

    if not team.release(seat.member_id, id) { continue }
    if progress.parked.has(id) { @park(seat.queue_id, id) } else { @dequeue(seat.queue_id, id) }
  }

  team.note_backlog(@queue(seat.queue_id).backlog)
  team.add_credit(seat.member_id, progress.credit)
  @teams.put(seat.queue_id, team)
  @hand_out(seat.queue_id)
}

// What the listener hasn't acknowledged stays in its queue, unless it's outdated.
pub fn State.leave(edit self, member_id: MemberId) {
  // It removes the outdated messages that it held in a `latest` queue, and nothing else from any.
  claim removes_just(old self, self, key => (old self).must_drop_without(member_id, key))

  // It's no longer connected, and everyone else still is.
  claim disconnects_just(old self, self, seat => seat.member_id == member_id)
  claim keeps_subscriptions(old self, self)

  // Bookkeeping.
  claim stays_valid(old self, self) and stays_fresh(old self, self)
  claim publishes_nothing(old self, self)

  queue_ids = @teams.all().keys()
  for at, queue_id in queue_ids {
    invariant removes_just(old self, self, key => {
      queue_ids[..at].has(key.0) and (old self).must_drop_without(member_id, key)
    })

    invariant disconnects_just(old self, self, seat => {
      queue_ids[..at].has(seat.queue_id) and seat.member_id == member_id
    })

    invariant keeps_subscriptions(old self, self) and publishes_nothing(old self, self)
    invariant stays_valid(old self, self) and stays_fresh(old self, self)
    invariant every id: QueueId {
      queue_ids[..at].has(id) or identical(@teams.row(id), (old @teams).row(id))
    }

    @vacate(Seat { queue_id, member_id })
  }
}

fn State.vacate(edit self, seat: Seat) {
  claim disconnects_just(old self, self, each => each == seat)
  claim removes_just(old self, self, key => {
    key.0 == seat.queue_id and (old self).must_drop_without(seat.member_id, key)
  })

  // Bookkeeping.
  claim stays_valid(old self, self) and stays_fresh(old self, self)
  claim publishes_nothing(old self, self) and @teams.differs_only_at(old @teams, seat.queue_id)

  held = @held_by(seat) else return
  @remove_member(seat)
  @drop_outdated(seat.queue_id, held)
  @hand_out(seat.queue_id)
}

fn State.remove_member(edit self, seat: Seat) {
  claim disconnects_just(old self, self, each => each == seat)
  claim every id: MessageId {
    @is_held_spec((seat.queue_id, id))
      == ((old @teams).row(seat.queue_id) is some(was)
        and was.holds(id)
        and not was.is_held_by(seat.member_id, id))
  }

  // Bookkeeping.
  claim if (old self).is_sound(seat.queue_id) { @is_sound(seat.queue_id) }

  var team = @teams.get(seat.queue_id) else return
  team.leave(seat.member_id)
  if team.members.is_empty() {
    @teams.remove(seat.queue_id)
  } else {
    @teams.put(seat.queue_id, team)
  }
}

// Hands a queue's waiting messages to the members that have asked for more, oldest first.
fn State.hand_out(edit self, queue_id: QueueId) {
  claim identical(self, State { ..old self, teams: @teams })
  claim @teams.differs_only_at(old @teams, queue_id)
  claim keeps_listeners(old self, self)
  claim every seat: Seat {
    @member_at(seat)?.adopts == (old self).member_at(seat)?.adopts
  }

  claim if (old self).is_consistent() and (old self).is_sound(queue_id) {
    @is_sound(queue_id) and @is_served(queue_id)
  }

  var team = @teams.get(queue_id) else return
  backlog = @queue(queue_id).backlog
  line = team.members.map(member => member.id)
  for at, member_id in line {
    invariant @teams.row(queue_id) is some(was) and team.has_same_members(was)
    invariant if @is_consistent() and @is_sound(queue_id) { @suits(queue_id, team) }
    invariant every id: MessageId {
      if @is_held_spec((queue_id, id)) { team.holds(id) }
    }

    invariant if @is_consistent() and @is_sound(queue_id) {
      every each: MemberId {
        line[at..].has(each) or @has_nothing_for(queue_id, team, each)
      }
    }

    @hand_to(edit team, member_id, queue_id, backlog)
  }

  @teams.put(queue_id, team)
}

fn State.hand_to(self, edit team: Team, member_id: MemberId, queue_id: QueueId, backlog: Size) {
  proved require @queues.row(queue_id)?.backlog == backlog

  claim team.has_same_members(old team)
  claim if @is_consistent() and @suits(queue_id, old team) { @suits(queue_id, team) }
  claim if @is_consistent() and @suits(queue_id, old team) {
    @has_nothing_for(queue_id, team, member_id)
  }

  claim every other: MemberId {
    every id: MessageId {
      if team.could_take(other, id) { (old team).could_take(other, id) }
    }
  }

  claim every id: MessageId {
    if (old team).holds(id) { team.holds(id) }
  }

  member = team.member(member_id) else panic("it's one of the team")
  start = (queue_id, member.position)

  // Counting what's waiting saves a search of the disk when there's nothing more to find.
  var room = min(i128(member.room()), backlog - team.held_count())
  proof if @is_consistent() and @suits(queue_id, team) { @counts_what_waits(queue_id, team) }
  if room <= 0 { return }
  for row in @entries.all().under(queue_id).after(start) {
    invariant team.has_same_members(old team)
    invariant team.member(member_id) is some(now)
      and room > 0
      and room == min(i128(now.room()), backlog - team.held_count())
    invariant every other: MemberId {
      every id: MessageId {
        if team.could_take(other, id) { (old team).could_take(other, id) }
      }
    }

    invariant every id: MessageId {
      if (old team).holds(id) { team.holds(id) }
    }

    invariant every id: MessageId {
      if @is_in_backlog((queue_id, id)) and team.could_take(member_id, id) {
        _rest.rows_left().has((queue_id, id))
      }
    }

    invariant if @is_consistent() and @suits(queue_id, old team) { @suits(queue_id, team) }

    if row.value().is_parked { continue }
    prove @is_in_backlog((queue_id, row.key().1))
    if team.offer(member_id, row.key().1) { room -= 1 }
    if room == 0 { break }
  }

  proof if @is_consistent() and @suits(queue_id, team) { @counts_what_waits(queue_id, team) }
}
