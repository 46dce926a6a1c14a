// Writes the StateQueue to the file that `--states` names. It has a task of its own, so that
// nothing else waits for that file.
import error
import exec
import io
import net
import tasks
import ./destination
import ./line_file
import ./outlet { Outlet, Outlets }
import ./state_queue { StateQueue, Update }

// Wording more lines than this without a pause would hold up the event loop.
const batch_lines = 1 << 16

// A pipe takes a write of this size whole or not at all, so giving up on one tears no line.
const atomic_bytes = 4096

// A pipe or a terminal is only opened once, since closing it would end its reader.
type Writer { path: Path, outlets: Outlets, stream: net.Conn? = none }

// Writes until the run has closed or a line is lost, and then tells the StateQueue which it was.
// Returns any stream that it opened, to be kept open in case the closing log goes there too.
pub fn write(path: Path, outlets: Outlets) -> net.Conn? {
  claim before StateQueue.finish(is_complete) { is_complete == (Writer.write_all returned _) }
  claim Writer.write_all.calls.size == 1 and StateQueue.finish.calls.size == 1

  var writer = Writer { path, outlets }, is_complete = true
  writer.write_all() catch _ { is_complete = false }
  StateQueue.finish(is_complete)
  take writer.stream
}

fn Writer.write_all(edit self) {
  // All that's taken is written once and in order, and nothing is after a write has failed.
  claim before Writer.write_updates(_, updates) {
    last state_queue.next_updates returned taken and taken == some(updates)
  }

  claim before Writer.write_updates {
    Writer.write_updates.calls.size + 1 == state_queue.next_updates.calls.size
  }

  claim before state_queue.next_updates {
    Writer.write_updates.calls.size == state_queue.next_updates.calls.size
      and Writer.write_updates never failed
  }

  // It only succeeds once `ended` has been written.
  claim if succeeds {
    last Writer.write_updates(_, updates) returned _ and updates.last() is some(:ended(_))
  }

  loop {
    updates = state_queue.next_updates() else fail error.other("the writer was canceled")
    @write_updates(updates)
    if updates.last() is some(:ended(_)) { return }
  }
}

fn Writer.write_updates(edit self, updates: [Update]) {
  for batch in updates.chunks(batch_lines) {
    @write(batch.map(update => update.line()).join(""))
    _ = tasks.sleep(0s)
  }
}

fn Writer.write(edit self, lines: Str) {
  if not destination.keep_trying(() => @try_write(lines), () => state_queue.is_past_deadline()) {
    fail error.other("the file didn't take the lines in time")
  }
}

// Returns false, with nothing written, if a file is locked or a pipe has no reader yet.
fn Writer.try_write(edit self, lines: Str) -> Bool {
  if @stream is some(stream) {
    send(:connection(stream.id()), lines)
    return true
  }

  match destination.route(@path, :states, @outlets) {
    :file => line_file.try_add(@path, lines)
    :direct => line_file.try_add_directly(@path, lines)
    :own(outlet) => {
      send(outlet, lines)
      true
    }
    :stream => match Exec.open_stream(@path, :writes) {
      :ok(stream) => {
        @stream = stream
        @try_write(lines)
      }
      :failed(:closed) => false
      :failed(:invalid) => line_file.try_add_directly(@path, lines)  // It's like /dev/null.
      :failed(reason) => fail io.error(@path, reason)
    }
  }
}

fn send(to: Outlet, lines: Str) {
  tasks.cancel_when(() => send_in_pieces(to, lines), () => state_queue.wait_for_deadline())
}

fn send_in_pieces(to: Outlet, lines: [u8]) {
  var rest = lines
  while rest.first_items(atomic_bytes).find_last('\n') is some(end) {
    if not to.write(rest[..=end]) { fail error.other("the stream didn't take the lines") }
    rest = rest[end + 1..]
  }
}
