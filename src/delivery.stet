// Serves one listener: sends what it's handed, and saves its acknowledgments.
import tasks
import server/listener
import server/store
import ./membership { Membership }
import ./portions
import ./protocol { Refusal }
import ./saving
import ./state { database, Disconnected, MessageId, Progress, Seat, State }
import ./subscriptions { Subscription }

// The messages that a listener has been sent and hasn't settled, with the cost of each.
type Sent = Map<MessageId, Size>

// Returns once the listener has said BYE, and all that it acknowledged or parked is saved.
pub fn serve(edit connection: listener.Connection, subscription: Subscription, adopts: Bool) {
  member = Membership()
  member_id = member.id
  seat = saving.save(:subscribe, state => state.subscribe(member_id, subscription, adopts))

  // Any other listener may stop reading for as long as it likes.
  max_stall = if subscription.policy is :disconnect { 60s } else { forever }
  connection.send(protocol.ok_line)

  var unacknowledged: Sent = Map()
  loop {
    send_messages(edit connection, seat, max_stall, edit unacknowledged)
    news = database.watch(state => has_news(state, seat, unacknowledged))
    connection.mark_idle()
    line =
      connection.read_line_or(protocol.max_line_size, news.key, () => news.is_due()) else continue
    if save_progress(edit connection, line, seat, edit unacknowledged) is :leaving { return }
  }
}

fn has_news(state: State, seat: Seat, sent: Sent) -> Bool {
  held = state.held_by(seat) else return true
  held.any(id => not sent.has(id))
}

data Portion { costs: Sent = Map(), lines: List<u8> = [] }

fn next_portion(state: State, seat: Seat, sent: Sent) -> Portion {
  held = state.held_by(seat) else fail Disconnected {}
  var portion = Portion {}
  for id in held {
    if portion.lines.size >= portions.bytes_to_send { break }
    if sent.has(id) { continue }
    message = state.messages.get(id) else panic("a message is stored until it's acknowledged")
    portion.costs[id] = message.cost()
    portion.lines.append(protocol.message_line(id, message))
  }

  portion
}

// A listener that doesn't take a portion within `max_stall` loses its seat. Its connection stays
// open, so that it's told why when it reads again.
fn send_messages(
  edit connection: listener.Connection,
  seat: Seat,
  max_stall: Duration,
  edit sent: Sent,
) {
  portion = store.read_state(database.state(), state => next_portion(state, seat, sent))
  for id, cost in portion.costs { sent[id] = cost }

  tasks.cancel_when(
    // A listener that acknowledges each message as it reads it could otherwise block us both.
    () => connection.send_while_reading(portion.lines, protocol.max_line_size),
    () => if tasks.sleep(max_stall) is :woke {
      membership.end(seat.member_id)
      _ = tasks.sleep(forever)  // Returning would cancel the send.
    },
  )
}

// `cost` adds up the messages that it settles.
data Report { progress: Progress = Progress {}, cost: Int = 0 }

type Intent = staying | leaving | refused(Refusal)

// Saves what `first_line` says, along with the other lines that have arrived, in one change, or
// in one for each portion of the messages that they settle.
fn save_progress(
  edit connection: listener.Connection,
  first_line: [u8],
  seat: Seat,
  edit unacknowledged: Sent,
) -> Intent {
  var report = Report {}
  var intent = note_line(first_line, edit report, edit unacknowledged)
  while intent is :staying and connection.buffered().has('\n') {
    if report.cost >= portions.bytes_to_delete {
      save(seat, replace(edit report, Report {}).progress)
    }

    line = connection.read_line(protocol.max_line_size)
    intent = note_line(line, edit report, edit unacknowledged)
  }

  // Messages that were handed to a listener on its way out would only have to be taken back.
  if intent is not :staying { report.progress.credit = 0 }
  save(seat, report.progress)
  if intent is :refused(refusal) { fail refusal }
  intent
}

fn save(seat: Seat, progress: Progress) {
  saving.save(:report, state => state.record(seat, progress))
}

fn note_line(line: [u8], edit report: Report, edit unacknowledged: Sent) -> Intent {
  feedback = protocol.parse_feedback(line) else return :refused(:bad_request)
  match feedback {
    :more(count) => report.progress.credit += count
    :acknowledge(id) => {
      report.cost += unacknowledged.swap_remove(id) else return :refused(:not_sent)
      report.progress.acknowledged.push(id)
    }
    :park(id) => {
      report.cost += unacknowledged.swap_remove(id) else return :refused(:not_sent)
      report.progress.parked.push(id)
    }
    :bye => return :leaving
  }

  :staying
}
