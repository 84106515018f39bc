// What `listen` does with each message when it has no command to run.
import io
import tasks
import ./link { Link, Lost }
import ./output { Output, ReaderGone }
import ./protocol
import ./state { MessageId }

// What a script does as it ends may be noticed in any order. So once it has stopped reading or has
// sent a signal, its confirmation or the end of its input gets this long to arrive.
const confirmation_grace = 250ms

// A pipe takes a write of up to this many bytes whole or not at all, so a signal can't come between
// its lines, leaving some printed but not acknowledged.
const max_print_size = 4096

// Prints from one to `max_count` messages, and returns their numbers.
pub fn print_next(edit link: Link, output: Output, max_count: Size) -> List<MessageId> {
  batch = take_batch(edit link, max_count)
  output.print(batch.output)
  batch.ids
}

data Batch { ids: List<MessageId> = [], output: List<u8> = [] }

// Takes the next message, and any others that have arrived with it and fit in the same print.
fn take_batch(edit link: Link, max_count: Size) -> Batch {
  var batch = Batch {}
  loop {
    line = link.next_line()
    (id, shown) = protocol.parse_id_and_printout(line) else fail Lost {}
    batch.ids.push(id)
    batch.output.extend(shown)
    batch.output.push('\n')
    next_size = link.next_message_size() else return batch
    if batch.ids.size >= max_count or batch.output.size + next_size > max_print_size {
      return batch
    }
  }
}

// Returns false if the input has ended.
pub fn wait_for_confirmation(output: Output) -> Bool {
  output.while_open(read_confirmation) catch e {
    if e is not ReaderGone(_) and not tasks.is_canceled() { fail e }
    tasks.uncanceled(confirmation_grace, read_confirmation) catch _ { fail e }
  }
}

fn read_confirmation() -> Bool { io.read_stdin_line(protocol.max_line_size) is not none }
