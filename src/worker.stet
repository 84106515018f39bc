// What `listen --exec` does with each message.
import exec
import system
import tasks
import ./link { Link, Lost }
import ./protocol
import ./shell
import ./state { Message, MessageId }

pub type Tries = Int where 1 <= it <= 100

// `can_park` is false for an unnamed listener, whose parking discards the message.
pub data Job { command: Text, tries: Tries, retry_delay: Duration, can_park: Bool }

// Runs the command for the next message, and then acknowledges or parks that.
pub fn work_on_next(edit link: Link, job: Job) {
  (id, message) = protocol.parse_delivery(link.next_line()) else fail Lost {}
  has_succeeded = run_tries(job, id, message)
  tasks.uncanceled(
    forever,
    () => link.send(if has_succeeded { "ACK {id}\n" } else { "PARK {id}\n" }),
  )
  if has_succeeded { return }
  if job.can_park {
    Log.line("bus: message {id} was parked")
  } else {
    Log.line("bus: message {id} was discarded")
  }
}

// Returns whether one of them succeeded.
fn run_tries(job: Job, id: MessageId, message: Message) -> Bool {
  input = concat([message.body, "\n"])
  for number in 1..=job.tries {
    if number > 1 { _ = tasks.sleep(job.retry_delay) }
    status = shell.run(job.command, variables(id, message, number), input)
    if status is :exited(0) { return true }
    failure: LogLine = "bus: message {id} failed on try {number} of {job.tries}"
    match status {
      :exited(code) => Log.line("{failure}, with exit status {code}")
      :killed(signal) => Log.line("{failure}, killed by signal {signal}")
    }
  }

  false
}

// A variable's value is unescaped on its way to the shell, so the topic has to be escaped first.
fn variables(id: MessageId, message: Message, try_number: Int) -> List<exec.Variable> {
  [
    exec.Variable { name: "BUS_NUMBER", value: "{id}" },
    exec.Variable { name: "BUS_TOPIC", value: system.decode_file_name(message.topic) },
    exec.Variable { name: "BUS_TRY", value: "{try_number}" },
  ]
}
