// The listen command. It asks for messages, has printer.stet or worker.stet handle them, and then
// acknowledges them.
import io
import sockets
import tasks
import ./link { Link }
import ./output { Output, ReaderGone }
import ./printer
import ./protocol { Feedback, Request }
import ./shell { NoShell }
import ./state { MessageId }
import ./subscriptions { Subscription }
import ./worker { Job }

// - `count`: how many messages to take before leaving.
// - `prefetch`: how many to ask for at a time.
pub data Pace { count: Size?, prefetch: Size }

// What has to be done with a message before it's acknowledged.
pub type Handling = print | print_and_confirm | run(Job)

pub fn subscribe(edit link: Link, subscription: Subscription, adopts: Bool) {
  link.send(Request.subscribe(subscription, adopts).line())
  _ = link.until_ok()
}

// Unless the connection fails, this waits for its acknowledgments to be saved before it ends, even
// at a signal. So the next run under the same name doesn't repeat them.
pub fn follow(edit link: Link, output: Output, pace: Pace, handling: Handling) {
  (_, received) = sockets.until_signal([:int, :term, :hup], 10s, () => {
    take_messages(edit link, output, pace, handling) catch e {
      if not tasks.is_canceled() {
        if e is io.Error(_) | ReaderGone(_) | NoShell(_) { say_bye(edit link) }
        fail e
      }
    }

    say_bye(edit link)
  })

  if received is some(signal) { Signals.exit_with_signal(signal) }
}

fn say_bye(edit link: Link) {
  tasks.uncanceled(forever, () => {
    link.send(Feedback.bye.line())
    _ = link.until_ok()
  })
}

// Returns how many messages should have been asked for by now, in all.
fn Pace.wanted(self, handled: Int) -> Int {
  // A group member that asked for more than it will take would be keeping them from the others.
  min(handled + @prefetch, @count else Int.max_value())
}

// The messages that were handled in one go. `count` includes any that was parked.
data Turn { count: Size = 0, to_acknowledge: List<MessageId> = [] }

fn take_messages(edit link: Link, output: Output, pace: Pace, handling: Handling) {
  var handled = 0, requested = 0, turn = Turn {}
  loop {
    wanted = if tasks.is_canceled() { handled } else { pace.wanted(handled) }
    send_feedback(link, turn.to_acknowledge, more: wanted - requested)
    requested = wanted
    if handled == wanted { return }

    output.while_open(() => link.wait_for_line())
    turn = take_turn(edit link, output, handling, pace.prefetch) else return
    handled += turn.count
  }
}

// These go in one write, so that the daemon can save them with one sync.
fn send_feedback(link: Link, acknowledged: [MessageId], more: Int) {
  var lines = acknowledged.map(id => Feedback.acknowledge(id).line()).join("")
  if more > 0 { lines.add(Feedback.more(more).line()) }
  tasks.uncanceled(forever, () => link.send(lines))
}

// Returns none if the input has ended in place of a confirmation.
fn take_turn(edit link: Link, output: Output, handling: Handling, prefetch: Size) -> Turn? {
  match handling {
    :print => {
      ids = printer.print_next(edit link, output, prefetch)
      Turn { count: ids.size, to_acknowledge: ids }
    }
    :print_and_confirm => {
      ids = printer.print_next(edit link, output, 1)
      if printer.wait_for_confirmation(output) {
        Turn { count: 1, to_acknowledge: ids }
      } else {
        none
      }
    }
    :run(job) => match worker.work_on_next(edit link, output, job) {
      :succeeded(id) => Turn { count: 1, to_acknowledge: [id] }
      :parked => Turn { count: 1 }
    }
  }
}
