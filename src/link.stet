// A client's connection to the daemon.
import error
import net
import ./peers
import ./protocol { Notice, Refusal }

// The daemon has stopped, or has closed the connection without saying why.
pub data Lost {}

pub data NotRunning { cause: error.Error }

pub type Link { socket: net.Conn, lines: Deque<List<u8>> = Deque(), partial: List<u8> = [] }

pub fn Link.open(path: Path) -> Link {
  socket = net.connect_at(path) catch cause { fail NotRunning { cause } }
  if not peers.is_own_user(socket) { fail Refusal.denied }
  Link { socket }
}

pub fn Link.send(self, bytes: [u8]) {
  // If the daemon has closed the connection, the next read says why.
  @socket.add(bytes) catch e {
    if e.cause is not :gone { fail Lost {} }
  }
}

// Waits for the next line, and fails if that's a refusal.
pub fn Link.next_line(edit self) -> List<u8> {
  loop {
    if @lines.pop_front() is some(line) {
      if protocol.parse_refusal(line) is some(refusal) { fail refusal }
      return line
    }

    @receive()
  }
}

pub fn Link.wait_for_line(edit self) {
  while @lines.is_empty() { @receive() }
}

// Waits until the connection ends or the task is canceled, and returns the daemon's refusal, if
// any. It keeps the lines that arrive, which it has to read since the end comes behind them.
pub fn Link.wait_for_end(edit self) -> Refusal? {
  loop {
    if @lines.last() is some(line) and protocol.parse_refusal(line) is some(refusal) {
      return refusal
    }

    @receive() catch _ { return none }
  }
}

// The size of the next line, if it has arrived and is a message.
pub fn Link.next_message_size(self) -> Size? {
  line = try @lines.first()
  if Notice.message.printout(line) is not none { line.size } else { none }
}

fn Link.receive(edit self) {
  chunk = (@socket.next() catch _ { fail Lost {} }) else fail Lost {}
  for index, piece in chunk.split('\n') {
    if index > 0 { @lines.push_back(replace(edit @partial, [])) }
    @partial.extend(piece)
  }
}

// Waits for the next line of a reply, and returns none at the OK that ends it.
pub fn Link.next_before_ok(edit self) -> List<u8>? {
  line = @next_line()
  if protocol.is_ok(line) { none } else { line }
}

// Returns the lines that come before the next OK.
pub fn Link.until_ok(edit self) -> List<List<u8>> {
  var lines = List<List<u8>>()
  while @next_before_ok() is some(line) { lines.push(line) }
  lines
}
