// The conditions that a function only claims because its callers' proofs, or `State.rules`, need
// them. What a user relies on is in promises.stet. A function claims its promises first, and then
// these, under "Bookkeeping".
part of state

spec fn stays_valid(before: State, after: State) -> Bool {
  not before.is_valid() or after.is_valid()
}

spec fn stays_fresh(before: State, after: State) -> Bool {
  not before.is_fresh() or after.is_fresh()
}

spec fn stays_valid_and_fresh(before: State, after: State) -> Bool {
  not before.is_valid() or (after.is_valid() and stays_fresh(before, after))
}

spec fn stays_consistent(before: State, after: State) -> Bool {
  not before.is_consistent() or after.is_consistent()
}

spec fn adds_no_strays(before: State, after: State) -> Bool {
  every id: MessageId {
    if after.is_stray(id) { before.is_stray(id) }
  }
}

spec fn uses_no_number(before: State, after: State) -> Bool {
  after.totals().last_id == before.totals().last_id
}

// No message is numbered, rewritten or outdated.
spec fn publishes_nothing(before: State, after: State) -> Bool {
  uses_no_number(before, after)
    and rewrites_nothing(before, after)
    and outdates_nothing(before, after)
}

// What holds of a step that only removes or parks entries, even in the middle of a change.
spec fn keeps_books(before: State, after: State) -> Bool {
  stays_consistent(before, after)
    and adds_no_strays(before, after)
    and publishes_nothing(before, after)
    and keeps_listeners(before, after)
}
