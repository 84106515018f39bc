// Notices when nothing can read standard output any more, without having to print to find out.
// A simulated process has no stream to watch, so this is tested in test/real.py.
import exec
import net
import sockets
import tasks
import unix

pub data ReaderGone {}

// `stream` is none if only a failed print can tell.
pub type Output { stream: net.ConnId? }

// Call this once, since it keeps a file descriptor, and before any wait, since it can't watch a
// socket that has closed already.
pub fn Output.open() -> Output {
  // A terminal that hangs up sends a signal.
  if Terminal.is_terminal(:output) { return Output { stream: none } }
  :ok(stream) = Exec.standard_stream(:output) else return Output { stream: none }
  Output { stream: if may_be_half_closed(stream) { none } else { stream } }
}

// A socket whose reader has only stopped sending looks just like one that it has closed. That's
// usual over TCP, and systemd and ksh set up their Unix sockets that way.
fn may_be_half_closed(stream: net.Conn) -> Bool {
  is_tcp = Sockets.peer_address(stream) is some(:ip(_, _))
  is_unix = Sockets.peer_credentials(stream) is :known(_)
  is_tcp or (is_unix and Net.peek(stream) is :has_input)
}

// Returns the result of `wait`, but cancels it once the reader has gone. A `wait` that fails once
// it's canceled fails with ReaderGone instead.
pub fn Output.while_open<R, E>(self, wait: fn() -> R fails E) -> R {
  stream = @stream else return wait()
  tasks.cancel_when(
    () => wait() catch e {
      if tasks.is_canceled() { fail ReaderGone {} }
      fail e
    },
    () => { _ = Net.wait_for_close(stream) },
  )
}
