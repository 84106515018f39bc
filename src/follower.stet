// The listen command, which prints messages or runs a command for each, and then
// acknowledges them.
import io
import sockets
import tasks
import ./link { Link, Lost }
import ./output { Output, ReaderGone }
import ./protocol { Feedback, Request }
import ./shell { NoShell }
import ./state { MessageId }
import ./subscriptions { Subscription }
import ./worker { Job }

// What a script does as it ends may be noticed in any order. So once it has stopped reading or has
// sent a signal, its confirmation or the end of its input gets this long to arrive.
const confirmation_grace = 250ms

// A pipe takes a write of up to this many bytes whole or not at all, so a signal can't come between
// its lines, leaving some printed but not acknowledged.
const max_print_size = 4096

// - `count`: how many messages to take before leaving.
// - `prefetch`: how many to ask for at a time.
// - `confirms`: whether to wait for a line of standard input before each acknowledgment.
// - `job`: what to run for each message, in place of printing it.
pub data Pace { count: Size?, prefetch: Size, confirms: Bool, job: Job? }

pub fn subscribe(edit link: Link, subscription: Subscription, adopts: Bool) {
  link.send(Request.subscribe(subscription, adopts).line())
  _ = link.until_ok()
}

// Unless the connection fails, this waits for its acknowledgments to be saved before it ends, even
// at a signal. So the next run under the same name doesn't repeat them.
pub fn follow(edit link: Link, output: Output, pace: Pace) {
  (_, received) = sockets.until_signal([:int, :term, :hup], 10s, () => {
    take_messages(edit link, output, pace) catch e {
      if not tasks.is_canceled() {
        if e is io.Error(_) | ReaderGone(_) | NoShell(_) { say_bye(edit link) }
        fail e
      }
    }

    say_bye(edit link)
  })

  if received is some(signal) { Signals.exit_with_signal(signal) }
}

fn say_bye(edit link: Link) {
  tasks.uncanceled(forever, () => {
    link.send(Feedback.bye.line())
    _ = link.until_ok()
  })
}

fn take_messages(edit link: Link, output: Output, pace: Pace) {
  var done = 0, requested = 0, acknowledgments = ""
  loop {
    // A group member that asked for more than it will take would be keeping them from the others.
    total = if tasks.is_canceled() { done } else { pace.count else Int.max_value() }
    wanted = min(done + pace.prefetch, total)
    more = if wanted > requested { Feedback.more(wanted - requested).line() } else { "" }
    tasks.uncanceled(forever, () => link.send(acknowledgments + more))
    requested = wanted
    if done == wanted { return }

    output.while_open(() => link.wait_for_line())
    if pace.job is some(job) {
      worker.work_on_next(edit link, output, job)
      done += 1
      continue
    }

    batch = take_batch(edit link, if pace.confirms { 1 } else { pace.prefetch })
    output.print(batch.output)
    if pace.confirms and not wait_for_confirmation(output) { return }
    acknowledgments = batch.ids.map(id => Feedback.acknowledge(id).line()).join("")
    done += batch.ids.size
  }
}

// Returns false if the input has ended.
fn wait_for_confirmation(output: Output) -> Bool {
  output.while_open(read_confirmation) catch e {
    if e is not ReaderGone(_) and not tasks.is_canceled() { fail e }
    tasks.uncanceled(confirmation_grace, read_confirmation) catch _ { fail e }
  }
}

fn read_confirmation() -> Bool { io.read_stdin_line(protocol.max_line_size) is not none }

data Batch { ids: List<MessageId> = [], output: List<u8> = [] }

// Takes the next message, and any others that have arrived with it and fit in the same print.
fn take_batch(edit link: Link, max_size: Size) -> Batch {
  var batch = Batch {}
  loop {
    line = link.next_line()
    (id, shown) = protocol.parse_id_and_printout(line) else fail Lost {}
    batch.ids.push(id)
    batch.output.extend(shown)
    batch.output.push('\n')
    next_size = link.next_message_size() else return batch
    if batch.ids.size >= max_size or batch.output.size + next_size > max_print_size { return batch }
  }
}
