// Notices when nothing can read standard output any more, without having to print to find out.
// A simulated process has no stream to watch, so this is tested in test/leaving.py and
// test/terminal.py.
import exec
import file_details
import io
import net
import sockets
import tasks
import unix

pub data ReaderGone {}

// With `unwatched`, only a failed print can tell.
pub type Output = watched(net.ConnId) | unwatched | gone

// Call this once, since it keeps a file descriptor, and before any wait, since it can't watch a
// socket that has closed already.
pub fn Output.open() -> Output {
  :ok(stream) = Exec.standard_stream(:output) else return :unwatched
  if has_hung_up() { return :gone }
  if may_be_half_closed(stream) { :unwatched } else { :watched(stream) }
}

// A terminal that has hung up no longer answers as one. Only its device number tells it from
// /dev/null: Linux has 4 and 5 for consoles and /dev/tty, and 136 to 143 for pseudo-terminals.
fn has_hung_up() -> Bool {
  if Terminal.is_terminal(:output) { return false }
  output = (file_details.metadata("/dev/stdout", true) catch _ { none }) else return false
  output.kind is :char_device and output.major is 4 | 5 | 136..=143
}

// A socket whose reader has only stopped sending looks just like one that it has closed. That's
// usual over TCP, and systemd and ksh set up their Unix sockets that way.
fn may_be_half_closed(stream: net.Conn) -> Bool {
  is_tcp = Sockets.peer_address(stream) is some(:ip(_, _))
  is_unix = Sockets.peer_credentials(stream) is :known(_)
  is_tcp or (is_unix and Net.peek(stream) is :has_input)
}

// Returns the result of `wait`, but cancels it once the reader has gone. A `wait` that fails once
// it's canceled fails with ReaderGone instead.
pub fn Output.while_open<R, E>(self, wait: fn() -> R fails E) -> R {
  stream = match self {
    :watched(stream) => stream
    :unwatched => return wait()
    :gone => fail ReaderGone {}
  }

  tasks.cancel_when(
    () => wait() catch e {
      if tasks.is_canceled() { fail ReaderGone {} }
      fail e
    },
    () => { _ = Net.wait_for_close(stream) },
  )
}

// A terminal that has gone reports the same error as a failing disk.
pub fn Output.print(self, bytes: [u8]) {
  io.write_stdout(bytes) catch e {
    if has_hung_up() { fail ReaderGone {} }
    fail e
  }
}
