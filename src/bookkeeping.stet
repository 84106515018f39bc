// The conditions that a function only claims because its callers' proofs, or `State.rules`, need
// them. What a user relies on is in promises.stet, or beside the one job that it's about. A
// function claims its promises first, and then these, under "Bookkeeping".
part of state

spec fn stays_valid(before: State, after: State) -> Bool {
  not before.is_valid() or after.is_valid()
}

spec fn stays_fresh(before: State, after: State) -> Bool {
  not before.is_fresh() or after.is_fresh()
}

spec fn stays_valid_and_fresh(before: State, after: State) -> Bool {
  not before.is_valid() or (after.is_valid() and stays_fresh(before, after))
}

spec fn stays_consistent(before: State, after: State) -> Bool {
  not before.is_consistent() or after.is_consistent()
}

spec fn adds_no_strays(before: State, after: State) -> Bool {
  every id: MessageId {
    if after.is_stray(id) { before.is_stray(id) }
  }
}

spec fn uses_no_number(before: State, after: State) -> Bool {
  after.totals().last_id == before.totals().last_id
}

// No message is numbered, rewritten or outdated.
spec fn publishes_nothing(before: State, after: State) -> Bool {
  uses_no_number(before, after)
    and rewrites_nothing(before, after)
    and outdates_nothing(before, after)
}

// What holds of a step that only removes or parks entries, even in the middle of a change.
spec fn keeps_books(before: State, after: State) -> Bool {
  stays_consistent(before, after)
    and adds_no_strays(before, after)
    and publishes_nothing(before, after)
    and keeps_listeners(before, after)
}

// What's left of validity partway through publishing message `id`, once the first `done` of its
// takers have it. Until one does, it's a stray.
spec fn is_partly_published(
  before: State,
  after: State,
  id: MessageId,
  takers: [QueueId],
  done: Size,
) -> Bool {
  every each: QueueId {
    takers.first_items(done).has(each)
      or (identical(after.teams.row(each), before.teams.row(each))
        and identical(after.queues.row(each), before.queues.row(each)))
  }
    and (not before.is_valid()
      or (after.is_consistent()
        and stays_fresh(before, after)
        and every each: MessageId {
          not after.is_stray(each) or (each == id and done == 0 and takers.size > 0)
        }
        and every each: QueueId { after.is_sound(each) }
        and every each: QueueId { after.is_served(each) }
        and every key: EntryKey {
          key.1 == id
            or after.entries.row(key) is none
            or identical(after.entries.row(key), before.entries.row(key))
        }))
}

spec fn State.is_last_message(self, id: MessageId, topic: Topic, cost: Size) -> Bool {
  1 <= id
    and id == @totals().last_id
    and @messages.row(id) is some(message)
    and message.topic == topic
    and room_for(message) == cost
}
