// Parks messages, and lists and drops the parked ones. A listener parks one that it has given up
// on, and a user can park a waiting one by hand.
//
// A parked message keeps its entry, so it's stored, replaced and swept just as a waiting one is.
// It's only never handed out.
part of state

// That number isn't parked under that name.
pub data NotParked {}

// Why a message can't be parked by hand.
pub type ParkError = not_queued | already_parked | held | outdated

fn State.is_parked(self, key: EntryKey) -> Bool {
  claim result == @is_parked_spec(key)

  @entries.get(key)?.is_parked == true
}

spec fn State.is_parked_spec(self, key: EntryKey) -> Bool { @entries.row(key)?.is_parked == true }

// Whether a message is waiting or held.
spec fn State.is_in_backlog(self, key: EntryKey) -> Bool { @entries.row(key)?.is_parked == false }

// What parking leaves of an entry. Nobody could retry it without a name, or should once it's
// outdated.
spec fn State.once_parked(self, key: EntryKey) -> Entry? {
  entry = @entries.row(key) else return none
  is_unnamed = @queues.row(key.0)?.subscription.owner == :unnamed
  if is_unnamed or @is_outdated_in_latest_spec(key) { return none }
  Entry { ..entry, is_parked: true }
}

fn State.park(edit self, queue_id: QueueId, id: MessageId) {
  claim identical(@entries.row((queue_id, id)), (old self).once_parked((queue_id, id)))
    and @entries.differs_only_at(old @entries, (queue_id, id))
  claim if @entries.row((queue_id, id)) is not none {
    identical(@messages, old @messages) and @totals() == (old self).totals()
  }

  // Bookkeeping.
  claim keeps_books(old self, self) and @queues.differs_only_at(old @queues, queue_id)

  if @queue(queue_id).subscription.owner is :unnamed or @is_outdated_in_latest((queue_id, id)) {
    return @dequeue(queue_id, id)
  }

  entry = @entries.get((queue_id, id)) else panic("the queue has the message")
  if entry.is_parked { panic("a parked message isn't handed out") }
  @entries.put((queue_id, id), Entry { ..entry, is_parked: true })
  _ = @queues.update(queue_id, queue => {
    queue.backlog -= 1
    queue.parked += 1
  })
}

// Whether a message is in the backlog, and is neither held nor outdated.
spec fn State.is_waiting(self, key: EntryKey) -> Bool {
  @is_in_backlog(key) and not @is_held_spec(key) and not @must_drop(key)
}

// Whether these messages of one queue are now parked, and every entry is otherwise as it was.
spec fn parks_only(before: State, after: State, queue_id: QueueId, ids: [MessageId]) -> Bool {
  every key: EntryKey {
    if key.0 == queue_id and ids.has(key.1) {
      before.entries.row(key) is some(entry)
        and identical(after.entries.row(key), Entry { ..entry, is_parked: true })
    } else {
      identical(after.entries.row(key), before.entries.row(key))
    }
  }
}

// The harm, from everyone else's side: no stored message changes, nobody is disconnected or has a
// message taken back, and no other queue's figures move.
spec fn disturbs_nobody(before: State, after: State, queue_id: QueueId) -> Bool {
  identical(after.messages, before.messages)
    and after.totals() == before.totals()
    and after.queues.differs_only_at(before.queues, queue_id)
    and keeps_listeners(before, after)
    and every seat: Seat {
      identical(after.member_at(seat)?.held, before.member_at(seat)?.held)
    }
}

// A held message is left to its listener. Otherwise a retry could give it to a second member while
// the first still had it, or repeat it after it was confirmed.
fn State.obstacle_to_parking(self, queue_id: QueueId, id: MessageId) -> ParkError? {
  claim (result is none) == @is_waiting((queue_id, id))

  entry = @entries.get((queue_id, id)) else return :not_queued
  if entry.is_parked { return :already_parked }
  if @is_held((queue_id, id)) { return :held }

  // Only an older build left such a message waiting. It wouldn't stay parked through a restart.
  if @is_outdated_in_latest((queue_id, id)) { return :outdated }
  none
}

pub fn State.park_by_hand(edit self, name: Name, id: MessageId) {
  // It parks that message exactly when it's waiting under that name, and nothing else.
  claim if fails { identical(self, old self) }
  claim if (old self).is_valid() {
    succeeds == any queue_id: QueueId {
      (old self).is_named(queue_id, name) and (old self).is_waiting((queue_id, id))
    }
  }

  claim if succeeds and (old self).is_valid() {
    every queue_id: QueueId {
      if (old self).is_named(queue_id, name) {
        parks_only(old self, self, queue_id, [id]) and disturbs_nobody(old self, self, queue_id)
      }
    }
  }

  // Bookkeeping.
  claim stays_valid(old self, self) and stays_fresh(old self, self)
  claim rewrites_nothing(old self, self) and @totals() == (old self).totals()

  queue_id = @queue_named(name) else fail NameError.unknown
  if @obstacle_to_parking(queue_id, id) is some(obstacle) { fail obstacle }
  @park(queue_id, id)
  @note_backlog(queue_id)
}

// Parks those of these messages that `park_by_hand` would, and returns their numbers.
pub fn State.park_all_by_hand(edit self, name: Name, ids: [MessageId]) -> List<MessageId> {
  claim fails == not (old self).knows(name)
  claim if fails { identical(self, old self) }

  // It reports just those that were waiting, once each, and parks just those that it reports.
  claim if succeeds { result.all_distinct(id => id) }
  claim if succeeds and (old self).is_valid() {
    every queue_id: QueueId {
      if (old self).is_named(queue_id, name) {
        parks_only(old self, self, queue_id, result)
          and disturbs_nobody(old self, self, queue_id)
          and every id: MessageId {
            result.has(id) == (ids.has(id) and (old self).is_waiting((queue_id, id)))
          }
      }
    }
  }

  // Bookkeeping.
  claim stays_valid(old self, self) and stays_fresh(old self, self)
  claim rewrites_nothing(old self, self) and @totals() == (old self).totals()

  queue_id = @queue_named(name) else fail NameError.unknown
  var parked = List<MessageId>()
  for at, id in ids {
    invariant stays_valid(old self, self)
    invariant identical(@teams, old @teams) and disturbs_nobody(old self, self, queue_id)
    invariant outdates_nothing(old self, self) and parks_only(old self, self, queue_id, parked)
    invariant parked.all_distinct(each => each)
    invariant every each: MessageId {
      parked.has(each) == (ids[..at].has(each) and (old self).is_waiting((queue_id, each)))
    }

    if @obstacle_to_parking(queue_id, id) is not none { continue }
    @park(queue_id, id)
    parked.push(id)
  }

  @note_backlog(queue_id)
  parked
}

// Returns the numbers of the first `count` messages in that part of a name's queue, parked or not.
pub fn State.find_queued(
  self,
  name: Name,
  after: MessageId,
  through: MessageId,
  count: Size,
) -> List<MessageId> {
  claim if succeeds {
    result.is_sorted() and every id in result { after < id <= through }
  }

  // It skips none. Any that it leaves out come after a full portion.
  claim if succeeds and @is_valid() {
    every key: EntryKey {
      if @is_named(key.0, name) and after < key.1 <= through and @entries.row(key) is not none {
        result.has(key.1) or (result.size == count and every id in result { id < key.1 })
      }
    }
  }

  queue_id = @queue_named(name) else fail NameError.unknown
  keys = @entries.all().after((queue_id, after)).through((queue_id, through)).limit(count).keys()
  prove every key in keys { key.0 == queue_id and after < key.1 <= through }
  prove every at in 1..keys.size { keys[at - 1].1 < keys[at].1 }
  prove every id in after + 1..=through {
    if @entries.row((queue_id, id)) is not none {
      keys.has((queue_id, id)) or (keys.size == count and every key in keys { key.1 < id })
    }
  }

  keys.map(key => key.1)
}

// A `disconnect` listener's lag is measured from the shortest that its backlog has been.
fn State.note_backlog(edit self, queue_id: QueueId) {
  claim identical(self, State { ..old self, teams: @teams })
  claim every key: EntryKey { @is_held_spec(key) == (old self).is_held_spec(key) }
  claim disturbs_nobody(old self, self, queue_id)

  // Bookkeeping.
  claim if (old self).is_valid() { @is_valid() }

  var team = @teams.get(queue_id) else return
  team.note_backlog(@queue(queue_id).backlog)
  @teams.put(queue_id, team)
}

// Returns the numbers of a name's parked messages, oldest first, in portions that each end once
// their messages take `portion_size` bytes.
pub fn State.find_parked(self, name: Name, portion_size: Size) -> List<List<MessageId>> {
  queue_id = @queue_named(name) else fail NameError.unknown

  // Parked messages are usually near the front, so counting saves reading a long backlog.
  var left = @queue(queue_id).parked, found = List<List<MessageId>>(), room = 0
  for row in @entries.all().under(queue_id) {
    if left == 0 { break }
    entry = row.value()
    if not entry.is_parked { continue }
    if room <= 0 {
      found.push([])
      room = portion_size
    }

    found[found.size - 1].push(entry.message_id)
    room -= entry.cost
    left -= 1
  }

  found
}

// Returns those of these messages that are still parked under a name.
pub fn State.read_parked(self, name: Name, ids: [MessageId]) -> List<(MessageId, Message)> {
  queue_id = @queue_named(name) else fail NameError.unknown
  @messages.get_all(ids.filter(id => @is_parked((queue_id, id))))
}

pub fn State.drop_parked(edit self, name: Name, id: MessageId) {
  // It deletes that message from that name's queue if it's parked there, and nothing else from any.
  claim identical(@teams, old @teams) and keeps_listeners(old self, self)
  claim if fails { identical(self, old self) }
  claim if (old self).is_valid() {
    succeeds == any queue_id: QueueId {
      (old self).is_named(queue_id, name) and (old self).is_parked_spec((queue_id, id))
    }
  }

  claim if (old self).is_valid() {
    removes_just(old self, self, key => {
      (old self).is_named(key.0, name) and key.1 == id and (old self).is_parked_spec(key)
    })
  }

  // Bookkeeping.
  claim stays_valid(old self, self) and publishes_nothing(old self, self)

  queue_id = @queue_named(name) else fail NameError.unknown
  if not @is_parked((queue_id, id)) { fail NotParked {} }
  @dequeue(queue_id, id)
}
