// Parks waiting messages by hand, without their listener.
part of state

// Why a message can't be parked by hand.
pub type ParkError = not_queued | already_parked | held | outdated

// Whether a message is in the backlog, and is neither held nor outdated.
spec fn State.is_waiting(self, key: EntryKey) -> Bool {
  @is_in_backlog(key) and not @is_held_spec(key) and not @must_drop(key)
}

// Whether these messages of one queue are now parked, and every entry is otherwise as it was.
spec fn parks_only(before: State, after: State, queue_id: QueueId, ids: [MessageId]) -> Bool {
  every key: EntryKey {
    if key.0 == queue_id and ids.has(key.1) {
      before.entries.row(key) is some(entry)
        and identical(after.entries.row(key), Entry { ..entry, is_parked: true })
    } else {
      identical(after.entries.row(key), before.entries.row(key))
    }
  }
}

// The harm, from everyone else's side: no stored message changes, nobody is disconnected or has a
// message taken back, and no other queue's figures move.
spec fn disturbs_nobody(before: State, after: State, queue_id: QueueId) -> Bool {
  identical(after.messages, before.messages)
    and after.totals() == before.totals()
    and after.queues.differs_only_at(before.queues, queue_id)
    and keeps_listeners(before, after)
    and every seat: Seat {
      identical(after.member_at(seat)?.held, before.member_at(seat)?.held)
    }
}

// A held message is left to its listener. Otherwise a retry could give it to a second member while
// the first still had it, or repeat it after it was confirmed.
fn State.obstacle_to_parking(self, queue_id: QueueId, id: MessageId) -> ParkError? {
  claim (result is none) == @is_waiting((queue_id, id))

  entry = @entries.get((queue_id, id)) else return :not_queued
  if entry.is_parked { return :already_parked }
  if @is_held((queue_id, id)) { return :held }

  // Only an older build left such a message waiting. It wouldn't stay parked through a restart.
  if @is_outdated_in_latest((queue_id, id)) { return :outdated }
  none
}

pub fn State.set_aside(edit self, name: Name, id: MessageId) {
  claim if (old self).is_valid() { @is_valid() }
  claim if (old self).is_fresh() { @is_fresh() }
  claim rewrites_nothing(old self, self) and @totals() == (old self).totals()

  // It parks that message exactly when it's waiting under that name, and nothing else.
  claim if fails { identical(self, old self) }
  claim if (old self).is_valid() {
    succeeds == any queue_id: QueueId {
      (old self).is_named(queue_id, name) and (old self).is_waiting((queue_id, id))
    }
  }

  claim if succeeds and (old self).is_valid() {
    every queue_id: QueueId {
      if (old self).is_named(queue_id, name) {
        parks_only(old self, self, queue_id, [id]) and disturbs_nobody(old self, self, queue_id)
      }
    }
  }

  queue_id = @queue_named(name) else fail NameError.unknown
  if @obstacle_to_parking(queue_id, id) is some(obstacle) { fail obstacle }
  @park(queue_id, id)
  @note_backlog(queue_id)
}

// Parks those of these messages that `set_aside` would, and returns their numbers.
pub fn State.set_aside_all(edit self, name: Name, ids: [MessageId]) -> List<MessageId> {
  claim if (old self).is_valid() { @is_valid() }
  claim if (old self).is_fresh() { @is_fresh() }
  claim rewrites_nothing(old self, self) and @totals() == (old self).totals()
  claim fails == not (old self).knows(name)
  claim if fails { identical(self, old self) }

  // It reports just those that were waiting, once each, and parks just those that it reports.
  claim if succeeds { result.all_distinct(id => id) }
  claim if succeeds and (old self).is_valid() {
    every queue_id: QueueId {
      if (old self).is_named(queue_id, name) {
        parks_only(old self, self, queue_id, result)
          and disturbs_nobody(old self, self, queue_id)
          and every id: MessageId {
            result.has(id) == (ids.has(id) and (old self).is_waiting((queue_id, id)))
          }
      }
    }
  }

  queue_id = @queue_named(name) else fail NameError.unknown
  var parked = List<MessageId>()
  for at, id in ids {
    invariant if (old self).is_valid() { @is_valid() }
    invariant identical(@teams, old @teams) and disturbs_nobody(old self, self, queue_id)
    invariant outdates_nothing(old self, self) and parks_only(old self, self, queue_id, parked)
    invariant parked.all_distinct(each => each)
    invariant every each: MessageId {
      parked.has(each) == (ids[..at].has(each) and (old self).is_waiting((queue_id, each)))
    }

    if @obstacle_to_parking(queue_id, id) is not none { continue }
    @park(queue_id, id)
    parked.push(id)
  }

  @note_backlog(queue_id)
  parked
}

// Returns the numbers of the first `count` messages in that part of a name's queue, parked or not.
pub fn State.find_queued(
  self,
  name: Name,
  after: MessageId,
  through: MessageId,
  count: Size,
) -> List<MessageId> {
  claim if succeeds {
    result.is_sorted() and every id in result { after < id <= through }
  }

  // It skips none. Any that it leaves out come after a full batch.
  claim if succeeds and @is_valid() {
    every key: EntryKey {
      if @is_named(key.0, name) and after < key.1 <= through and @entries.row(key) is not none {
        result.has(key.1) or (result.size == count and every id in result { id < key.1 })
      }
    }
  }

  queue_id = @queue_named(name) else fail NameError.unknown
  keys = @entries.all().after((queue_id, after)).through((queue_id, through)).limit(count).keys()
  prove every key in keys { key.0 == queue_id and after < key.1 <= through }
  prove every at in 1..keys.size { keys[at - 1].1 < keys[at].1 }
  prove every id in after + 1..=through {
    if @entries.row((queue_id, id)) is not none {
      keys.has((queue_id, id)) or (keys.size == count and every key in keys { key.1 < id })
    }
  }

  keys.map(key => key.1)
}

// A `disconnect` listener's lag is measured from the shortest that its backlog has been.
fn State.note_backlog(edit self, queue_id: QueueId) {
  claim identical(self, State { ..old self, teams: @teams })
  claim if (old self).is_valid() { @is_valid() }
  claim every key: EntryKey { @is_held_spec(key) == (old self).is_held_spec(key) }
  claim disturbs_nobody(old self, self, queue_id)

  var team = @teams.get(queue_id) else return
  team.note_backlog(@queue(queue_id).backlog)
  @teams.put(queue_id, team)
}
