// The command line. README.md describes it.
import cli
import settings
import system
import ./daemon

// A publish and subscribe bus for the scripts on this machine.
data Options { command: Command }

type Command =
  | serve  // run the daemon

Options is cli.Cli { command as "COMMAND" }

// The folder that holds the bus's socket and its messages.
fn bus_folder() -> Path {
  settings.path("BUS_DIR")
    else settings.path("XDG_STATE_HOME/bus")
    else settings.path("HOME/.local/state/bus")
    else fail settings.invalid("BUS_DIR", "it has to be set if HOME isn't")
}

fn main() {
  system.private_file_modes()  // This keeps other users away from the socket and the messages.
  options = cli.read<Options>("bus")
  folder = bus_folder()
  socket: Path = "{folder}/socket"
  match options.command {
    :serve => daemon.run(folder, socket)
  }
}
