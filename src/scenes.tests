// Helpers for tests that run the real program on a simulated machine.
import net
import tasks
import server/scenarios { becomes_true, HostProcess, start, start_command }
import ./main

pub fn with_daemon(scene: fn()) {
  scenarios.run(main.main, autostart: false, settings: ["BUS_DIR=bus"], () => {
    start(["serve"])
    scene()
  })
}

pub fn connect() -> net.Conn { net.connect_at("bus/socket") }

// Returns what arrives until the daemon has been quiet for a second. "<closed>" marks the end.
pub fn receive(connection: net.Conn) -> Text {
  var received = List<u8>()
  loop {
    match tasks.limit_waits(1s, () => Net.read(connection, edit received, 1 << 20)) {
      :ok(_) => {}
      :timed_out | :canceled => return received.utf8_lossy()
      :closed | :malformed => return "{received.utf8_lossy()}<closed>"
    }
  }
}

pub fn send(connection: net.Conn, text: Str) -> Text {
  _ = Net.write(connection, text)
  receive(connection)
}

// Sends text on a connection of its own.
pub fn ask(text: Str) -> Text { send(connect(), text) }

pub fn status() -> Text { ask("STATUS\n") }

// Connects a listener, which hasn't asked for any messages yet.
pub fn subscribe(arguments: Str) -> net.Conn {
  connection = connect()
  expect send(connection, "SUB {arguments}\n") == "OK\n"
  connection
}

// Gives a name or a group its subscription, and leaves nobody connected to it.
pub fn subscribe_and_leave(arguments: Str) {
  expect ask("SUB {arguments}\nBYE\n") == "OK\nOK\n<closed>"
}

// Starts `bus listen`, and returns once it has subscribed.
pub fn start_listener(arguments: Str) -> HostProcess {
  listener = start_command("listen -v {arguments}")
  expect becomes_true(1s, () => listener.stderr() == "bus: listening\n")
  listener
}
