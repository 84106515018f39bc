// The commands that send a request and wait for the answer.
import io
import ./link { Link, Lost }
import ./protocol { Notice, Request }
import ./state { MessageId }
import ./subscriptions { Name }
import ./topics { Topic }

// The daemon can save this many messages with one sync.
const lines_per_batch = 1000

pub fn publish(edit link: Link, topic: Topic, body: [u8]) {
  link.send(protocol.publish_line(topic, body))
  _ = link.until_ok()
}

// Publishes each line of standard input as it arrives. If that stops early, it says how far it got.
pub fn publish_lines(edit link: Link, topic: Topic) {
  var input = io.stdin(), accepted = 0
  publish_batches(edit link, topic, edit input, edit accepted) catch e {
    Log.line("bus: the last line known to be published is number {accepted}")
    fail e
  }
}

fn publish_batches(edit link: Link, topic: Topic, edit input: io.Reader, edit accepted: Int) {
  var requests = List<u8>(), count = 0
  while input.read_until('\n', protocol.max_line_size) is some(line) {
    requests.append(protocol.publish_line(topic, line))
    count += 1
    if count < lines_per_batch and input.buffered().has('\n') { continue }

    link.send(replace(edit requests, []))
    for _ in 0..replace(edit count, 0) {
      _ = link.until_ok()
      accepted += 1
    }
  }
}

pub fn forget(edit link: Link, name: Name) {
  link.send(Request.forget(name).line())
  _ = link.until_ok()
}

pub fn print_status(edit link: Link) {
  link.send(Request.status.line())
  for line in link.until_ok() { io.write_stdout(concat([line, "\n"])) }
}

pub fn park(edit link: Link, name: Name, only: MessageId?) {
  link.send(Request.park(name, only).line())
  print_reply(edit link, :parked)
}

pub fn print_parked(edit link: Link, name: Name) {
  link.send(Request.parked(name).line())
  print_reply(edit link, :message)
}

pub fn retry(edit link: Link, name: Name, only: MessageId?) {
  link.send(Request.retry(name, only).line())
  print_reply(edit link, :retried)
}

pub fn drop(edit link: Link, name: Name, id: MessageId) {
  link.send(Request.drop(name, id).line())
  _ = link.until_ok()
}

// Prints each line as it arrives, without its prefix. The reply may be long, or end in a refusal.
fn print_reply(edit link: Link, notice: Notice) {
  while link.next_before_ok() is some(line) {
    io.write_stdout(concat([notice.printout(line) else fail Lost {}, "\n"]))
  }
}
