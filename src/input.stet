// Holds all of a command's input before the command starts. Whatever inherits it can then read it
// to the end, however late, with no help from this program.
import exec
import file_changes
import io
import net

// This folder is in memory, so that a worker can still catch up when the disk is full.
const spare_folder: Path = "/dev/shm"

// Returns a stream that reads `bytes` and then ends. It's a pipe if they fit in one, and otherwise
// a file that has no name, in `folder` if there's room.
pub fn open(bytes: [u8], folder: Path) -> net.Conn fails io.Error {
  if in_pipe(bytes) is some(pipe) { return pipe }
  in_file(bytes, folder) catch e {
    in_file(bytes, spare_folder) catch _ { fail e }
  }
}

fn in_pipe(bytes: [u8]) -> net.Conn? {
  :ok(reading, writing) = Exec.pipe() else return none
  if Net.write_some(writing, bytes) == :sent(bytes.size) { reading } else { none }
}

fn in_file(bytes: [u8], folder: Path) -> net.Conn fails io.Error {
  file = file_changes.create_unnamed(folder)
  file.add(bytes)
  match Exec.from_file(file.handle, 0) {
    :ok(stream) => stream
    :failed(reason) => fail file.error(reason)
  }
}
