// Answers the requests about parked messages. A name may have any number of those, so they're
// handled in portions, and other clients get their turn in between.
import server/listener
import server/store
import ./portions
import ./protocol { Refusal }
import ./saving
import ./state { database, MessageId, NotParked }
import ./subscriptions { Name }

pub fn park_one(edit connection: listener.Connection, name: Name, id: MessageId) {
  saving.save(:park_by_hand, state => state.park_by_hand(name, id))
  connection.send(protocol.parked_line(id) + protocol.ok_line)
}

// Stops at the last number that had been given out when it began, so later messages stay queued.
pub fn park_all(edit connection: listener.Connection, name: Name) {
  last_id = database.state().totals().last_id
  var position = 0
  loop {
    ids = store.read_state(
      database.state(),
      state => state.find_queued(name, position, last_id, portions.entries_to_change),
    )
    position = ids.last() else break
    parked = saving.save(:park_by_hand, state => state.park_all_by_hand(name, ids))
    send_portion(edit connection, parked.map(protocol.parked_line).join(""))
  }

  connection.send(protocol.ok_line)
}

pub fn list(edit connection: listener.Connection, name: Name) {
  for ids in find_parked(name) {
    found = store.read_state(database.state(), state => state.read_parked(name, ids))
    send_portion(
      edit connection,
      found.flat_map(((id, message)) => protocol.message_line(id, message)),
    )
  }

  connection.send(protocol.ok_line)
}

pub fn retry_one(edit connection: listener.Connection, name: Name, id: MessageId, capacity: Size) {
  if retry(edit connection, name, [id], capacity) == 0 { fail NotParked {} }
  connection.send(protocol.ok_line)
}

// Takes all the numbers first, so a message that's parked again under its new one is left alone.
pub fn retry_all(edit connection: listener.Connection, name: Name, capacity: Size) {
  for ids in find_parked(name) { _ = retry(edit connection, name, ids, capacity) }
  connection.send(protocol.ok_line)
}

// Retries and reports those of these messages that are still parked, and returns how many that was.
fn retry(
  edit connection: listener.Connection,
  name: Name,
  ids: [MessageId],
  capacity: Size,
) -> Size {
  retried = saving.save(:retry, state => state.retry(name, ids, capacity))
  send_portion(edit connection, retried.moves.map(protocol.retried_line).join(""))
  if retried.refused is not none { fail Refusal.full }
  retried.moves.size
}

pub fn drop(edit connection: listener.Connection, name: Name, id: MessageId) {
  saving.save(:drop_parked, state => state.drop_parked(name, id))
  connection.send(protocol.ok_line)
}

fn find_parked(name: Name) -> List<List<MessageId>> {
  store.read_state(
    database.state(),
    state => state.find_parked(name, portions.bytes_to_list_or_retry),
  )
}

fn send_portion(edit connection: listener.Connection, lines: [u8]) {
  connection.send_while_reading(lines, protocol.max_line_size)
}
