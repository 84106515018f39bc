// Runs the user's command once.
import exec
import net
import tasks

pub data NoShell { cause: Text }

pub type Status = exited(Int) | killed(signal: Int)

// Returns once the shell has ended, whatever it has left running or unread.
pub fn run(command: Str, variables: List<exec.Variable>, input: [u8]) -> Status {
  child = start(command, variables)
  pipe = Exec.stream(child, :input) else panic("its input is a pipe")
  tasks.cancel_when(
    () => {
      _ = Net.write(pipe, input)
      Net.close(pipe)
      _ = tasks.sleep(forever)
    },
    () => { _ = Exec.wait_without_reaping(child) },
  )

  match exec.wait_for_end(child) {
    :exited(code) => :exited(code)
    :killed(signal) => :killed(signal)
    :gone | :timed_out => fail NoShell { cause: "it was interrupted" }
  }
}

fn start(command: Str, variables: List<exec.Variable>) -> exec.Child {
  options = exec.Start {
    input: :pipe,
    output: :inherit,
    error: :inherit,
    env: variables,
    group: :new_group,
  }

  match exec.start(exec.any_program("sh", ["-c", command]), options) {
    :started(child) => child
    :not_runnable => fail NoShell { cause: "it isn't a program" }
    :failed(cause) => fail NoShell { cause: "{cause}" }
  }
}
