// Helpers for tests that put a change to the store's rules.
import server/saved_state
import ./state { State }

pub fn rules_allow(before: State, after: State) -> Bool {
  var tx = saved_state.fake_tx("", Moment.epoch())
  saved_state.run_rules(before, after, edit tx)
  tx.broken_rule is none
}

// Makes the edit on a copy, so it can be one that the real code may never make.
pub fn rules_allow_edit<E>(before: State, make_edit: fn(edit State) fails E) -> Bool {
  var after = copy before
  make_edit(edit after)
  rules_allow(before, after)
}
