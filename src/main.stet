// The command line. README.md describes it.
import cli
import settings
import system
import ./daemon

const default_max_storage = 1 << 30

// A publish and subscribe bus for the scripts on this machine.
data Options { command: Command }

type Command =
  | serve(Serve)  // run the daemon

data Serve {
  max_storage: ByteCount?,  // refuse messages once those that are stored take this much (1G)
}

// A size such as 64M.
data ByteCount { bytes: Size }

ByteCount is Shown {
  fn text(self) -> Text { "{@bytes}" }
}

ByteCount is FromText {
  misfit = "has to be a size, such as 64M"

  fn read(text: Str) -> ByteCount? {
    ByteCount { bytes: try Size.of(try settings.SizeBase.binary.parse_size(text)) }
  }
}

Options is cli.Cli { command as "COMMAND" }
Serve is cli.Cli { max_storage as "--max-storage SIZE" }

// The folder that holds the bus's socket and its messages.
fn bus_folder() -> Path {
  settings.path("BUS_DIR")
    else settings.path("XDG_STATE_HOME/bus")
    else settings.path("HOME/.local/state/bus")
    else fail settings.invalid("BUS_DIR", "it has to be set if HOME isn't")
}

fn main() {
  system.private_file_modes()  // This keeps other users away from the socket and the messages.
  options = cli.read<Options>("bus")
  folder = bus_folder()
  socket: Path = "{folder}/socket"
  match options.command {
    :serve(serve) => daemon.run(folder, socket, serve.max_storage?.bytes else default_max_storage)
  }
}
