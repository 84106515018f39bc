// Runs the user's command once.
import exec
import tasks
import ./input

// How long a command has between SIGTERM and SIGKILL.
const grace = 400ms

// How long to wait for the shell's children after that. One that has left the group isn't killed.
const time_to_die = 250ms

// The shell would report success for a blank one, without having done anything.
pub type CommandLine = Text
  where not it.bytes.all(byte => byte is ' ' | '\t' | '\n'), "can't be empty or blank"

pub data NoShell { cause: Text }

pub type Status = exited(Int) | killed(signal: Int)

// Returns once the shell has ended, whatever it has left running or unread. If the task is canceled
// first, it stops the shell's whole process group, and still says how the shell ended. The shell
// reads `text`, which is kept in `folder` if it's long.
pub fn run(
  command: CommandLine,
  variables: List<exec.Variable>,
  text: [u8],
  folder: Path,
) -> Status {
  child = start(command, variables, text, folder)
  _ = Exec.wait_without_reaping(child)
  if Exec.has_ended(child) { reap(child) } else { stop(child) }
}

// `exec.stop` would kill the rest of the group as soon as the shell had gone, which is usually at
// once. The shell isn't reaped until the end, so the group can be signaled even then.
fn stop(child: exec.Child) -> Status {
  _ = Exec.adopt_orphans()
  _ = Exec.signal(child, :term, true)
  _ = tasks.uncanceled(forever, () => tasks.sleep(grace))
  _ = Exec.signal(child, :kill, true)
  status = reap(child)

  // On a busy machine a killed process lingers, and could still be there when the message is
  // handed to someone else.
  tasks.uncanceled(time_to_die, () => {
    while Exec.adopted() is :ok([_, ..]) and tasks.sleep(2ms) is :woke {}
  })

  while Exec.reap() is :exited(_, _) | :killed(_, _) {}
  status
}

fn reap(child: exec.Child) -> Status {
  match tasks.uncanceled(forever, () => exec.wait_for_end(child)) {
    :exited(code) => :exited(code)
    :killed(signal) => :killed(signal)
    :gone | :timed_out => panic("this is the only wait for it, and has no time limit")
  }
}

fn start(
  command: CommandLine,
  variables: List<exec.Variable>,
  text: [u8],
  folder: Path,
) -> exec.Child {
  stream = input.open(text, folder) catch e {
    fail NoShell { cause: "there's nowhere to keep its input: {e}" }
  }

  options = exec.Start {
    input: :conn(stream.id()),
    output: :inherit,
    error: :inherit,
    env: variables,
    group: :new_group,
  }

  match exec.start(exec.any_program("sh", ["-c", command]), options) {
    :started(child) => child
    :not_runnable => fail NoShell { cause: "it isn't a program" }
    :failed(cause) => fail NoShell { cause: "{cause}" }
  }
}
