// Every change to the store is saved here.
import error
import server/marks
import server/rules
import ./state { database, State }

// The store keeps some of the disk in reserve. A change that writes a message can't use that. Any
// other can, so that listeners can still connect and catch up on a full disk, and so make room.
pub table Change | may_use_reserve: Bool {
  publish        | false
  retry          | false
  subscribe      | true
  report         | true  // a listener's ACK, PARK and MORE
  leave          | true
  park_by_hand   | true
  drop_parked    | true
  drop_outdated  | true
  forget         | true
  sweep          | true
}

// Returns the edit's result once it's on the disk. If the edit fails, nothing is saved.
pub fn save<T: Copy + Owned, E: Copy + Owned>(
  change: Change,
  make_edit: pure fn(edit State) -> T fails E | error.Error allowing marks.InTx,
) -> T {
  database.change(rules.no_caller(), (state, tx) => {
    if change.may_use_reserve { tx.allow_when_full() }
    make_edit(edit state)
  })
}
