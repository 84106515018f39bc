// Opens the store, listens on the socket, and answers each connection's requests.
import error
import io
import net
import tasks
import server/listener
import server/saved_state
import server/saved_state_disk
import ./delivery
import ./membership
import ./parking_requests
import ./peers
import ./portions
import ./protocol { Refusal }
import ./saving
import ./state { database, Disconnected, Message, NameError, NotParked, ParkError }
import ./subscriptions { Name }
import ./sweeper

const options: listener.Options = listener.Options {
  idle_timeout: forever,   // A script may keep its connection for hours between messages.
  write_timeout: forever,  // The reader may be a person with a pager.
  shutdown_timeout: 4s,
  files_per_connection: 0,
  http: true,  // A PUB line can look like an HTTP request, and no browser can reach a Unix socket.
}

pub fn run(folder: Path, socket: Path, capacity: Size) {
  io.make_private_folders(folder)

  // The store is opened first, since its lock keeps a second daemon away from the socket.
  with saved_state.Store = saved_state_disk.open_in(database, "{folder}/data") {
    database.upkeep().run(() => {
      sweeper.drop_outdated()
      has_listened = listener.serve(
        net.socket_at(socket),
        0,
        options,
        _ => Console.line("ready"),
        connection => handle_connection(edit connection, capacity),
        send_goodbye,
        background: () => { _ = tasks.all(sweeper.run, membership.release_stragglers) },
      )
      if not has_listened { tasks.quit(1) }
    })
  }
}

fn handle_connection(edit connection: listener.Connection, capacity: Size)
    fails listener.EndReason {
  answer_requests(edit connection, capacity) catch e {
    match e {
      Refusal(refusal) => connection.send(refusal.line())
      NameError(:in_use) => connection.send(Refusal.in_use.line())
      NameError(:mismatch) => connection.send(Refusal.mismatch.line())
      NameError(:unknown) => connection.send(Refusal.unknown_name.line())
      NotParked(_) => connection.send(Refusal.not_parked.line())
      ParkError(:not_queued) => connection.send(Refusal.not_queued.line())
      ParkError(:already_parked) => connection.send(Refusal.already_parked.line())
      ParkError(:held) => connection.send(Refusal.held.line())
      ParkError(:outdated) => connection.send(Refusal.outdated.line())
      Disconnected(_) => connection.send(Refusal.too_slow.line())
      error.Error(failure) => connection.send(refusal_for(failure).line())
      listener.EndReason(reason) => fail reason
    }
  }
}

fn refusal_for(failure: error.Error) -> Refusal {
  if failure.status == 507 and failure.had_no_effect() { return :full }
  Log.line("can't use the store: {failure}")
  :unavailable
}

fn send_goodbye(socket: net.Conn, reason: listener.EndReason) {
  match reason {
    :full => _ = Net.write(socket, Refusal.busy.line())
    :too_long => _ = Net.write(socket, Refusal.too_large.line())
    :draining | :idle | :stopped(_) | :closed | :aborted => {}
  }
}

fn answer_requests(edit connection: listener.Connection, capacity: Size) {
  if not peers.is_own_user(connection.socket) { fail Refusal.denied }
  loop {
    connection.mark_idle()
    match protocol.parse_request(connection.read_until('\n', protocol.max_line_size)) {
      :publish(message) => {
        batch = take_batch(edit connection, message)
        publish(edit connection, batch, capacity)
      }
      :subscribe(subscription, adopts) => {
        delivery.serve(edit connection, subscription, adopts)
        return connection.send(protocol.ok_line)
      }
      :status =>
        connection.send(protocol.status_lines(database.state(), capacity) + protocol.ok_line)
      :forget(name) => {
        forget(name)
        connection.send(protocol.ok_line)
      }
      :park(name, some(id)) => parking_requests.park_one(edit connection, name, id)
      :park(name, none) => parking_requests.park_all(edit connection, name)
      :parked(name) => parking_requests.list(edit connection, name)
      :retry(name, some(id)) => parking_requests.retry_one(edit connection, name, id, capacity)
      :retry(name, none) => parking_requests.retry_all(edit connection, name, capacity)
      :drop(name, id) => parking_requests.drop(edit connection, name, id)
    }
  }
}

// Returns `first` with the messages that have already arrived behind it, so they can share a sync.
fn take_batch(edit connection: listener.Connection, first: Message) -> List<Message> {
  max_size = portions.entries_to_publish / (database.state().queues.size() + 1)
  var batch: List<Message> = [first]
  while batch.size < max_size {
    (line, some(_)) = connection.buffered().cut('\n') else break

    // Any other line is left for its turn, even a bad one.
    request = protocol.parse_request(line) catch _ { break }
    :publish(message) = request else break
    batch.push(message)
    connection.skip(line.size + 1)
  }

  batch
}

// The replies are only sent once the messages are on the disk.
fn publish(edit connection: listener.Connection, batch: [Message], capacity: Size) {
  var rest = batch
  while not rest.is_empty() {
    (count, ids) = saving.save(:publish, state => {
      count = state.count_to_publish(rest)
      (count, state.publish_all(rest[..count], capacity))
    })

    replies = ids.map(protocol.accepted_line).join("")
    connection.send_while_reading(replies, protocol.max_line_size)
    if ids.size < count { fail Refusal.full }
    rest = rest[count..]
  }
}

// Returns once the room that the name's backlog took is free.
fn forget(name: Name) {
  queue_id = saving.save(:forget, state => state.forget(name))
  sweeper.sweep(queue_id)
}
