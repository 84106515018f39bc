// What `listen --exec` does with each message.
import exec
import system
import tasks
import ./link { Link, Lost }
import ./output { Output }
import ./protocol { Feedback }
import ./shell { CommandLine, NoShell }
import ./state { Message, MessageId }

// A command can die of the same thing that's about to stop its listener, as by SIGPIPE when the
// reader has gone, and its death may be noticed first. So a failure only counts after this long.
const time_to_notice = 2ms

pub type Tries = Int where 1 <= it <= 100

// `can_park` is false for an unnamed listener, whose parking discards the message. `folder` is the
// bus's.
pub data Job {
  command: CommandLine,
  tries: Tries,
  retry_delay: Duration,
  can_park: Bool,
  folder: Path,
}

type Outcome = succeeded | failed | interrupted | not_started(NoShell)

pub type Verdict = succeeded(MessageId) | parked

// Runs the command for the next message, and parks that if every try fails. A cancel, the reader's
// going or the connection's end stops the command. This then fails, unless the command succeeded.
pub fn work_on_next(edit link: Link, output: Output, job: Job) -> Verdict {
  (id, message) = protocol.parse_id_and_message(link.next_line()) else fail Lost {}
  has_succeeded = output.while_open(() => {
    (refusal, outcome) = tasks.race(() => link.wait_for_end(), () => run_tries(job, id, message))
    match outcome {
      :succeeded => true
      :failed => false
      :not_started(failure) => fail failure
      :interrupted => fail refusal else fail Lost {}
    }
  })

  if has_succeeded { return :succeeded(id) }
  park(link, job, id)
  :parked
}

fn park(link: Link, job: Job, id: MessageId) {
  tasks.uncanceled(forever, () => link.send(Feedback.park(id).line()))
  if job.can_park {
    Log.line("bus: message {id} was parked")
  } else {
    Log.line("bus: message {id} was discarded")
  }
}

fn run_tries(job: Job, id: MessageId, message: Message) -> Outcome {
  input = concat([message.body, "\n"])
  for number in 1..=job.tries {
    // Even the first try lets the other tasks run, since it may be time to leave already.
    if tasks.sleep(if number == 1 { 0s } else { job.retry_delay }) is not :woke {
      return :interrupted
    }

    status = shell.run(
      job.command,
      variables(id, message, number),
      input,
      job.folder,
    ) catch failure {
      return if tasks.is_canceled() { :interrupted } else { :not_started(failure) }
    }

    if status is :exited(0) { return :succeeded }
    if tasks.sleep(time_to_notice) is not :woke { return :interrupted }
    failure: LogLine = "bus: message {id} failed on try {number} of {job.tries}"
    match status {
      :exited(code) => Log.line("{failure}, with exit status {code}")
      :killed(signal) => Log.line("{failure}, killed by signal {signal}")
    }
  }

  :failed
}

// A variable's value is unescaped on its way to the shell, so the topic has to be escaped first.
fn variables(id: MessageId, message: Message, try_number: Int) -> List<exec.Variable> {
  [
    exec.Variable { name: "BUS_NUMBER", value: "{id}" },
    exec.Variable { name: "BUS_TOPIC", value: system.decode_file_name(message.topic) },
    exec.Variable { name: "BUS_TRY", value: "{try_number}" },
  ]
}
