// Writes the StateQueue to the file that `--states` names. It has a task of its own, so that
// nothing else waits for that file.
import error
import exec
import io
import net
import tasks
import ./line_file
import ./outlet { Outlet, Outlets }
import ./state_queue { StateQueue, Update }

// Wording more lines than this without a pause would hold up the event loop.
const batch_lines = 1 << 16

// A pipe takes a write of this size whole or not at all, so giving up on one tears no line.
const atomic_bytes = 4096

// A pipe or a terminal is only opened once, since closing it would end its reader.
type Writer { path: Path, outlets: Outlets, stream: net.Conn? = none }

// Writes until the run has closed or a line is lost, and then tells the StateQueue which it was.
// Returns any stream that it opened, to be kept open in case the closing log goes there too.
pub fn write(path: Path, outlets: Outlets) -> net.Conn? {
  claim before StateQueue.finish(is_complete) { is_complete == (Writer.write_all returned _) }
  claim Writer.write_all.calls.size == 1 and StateQueue.finish.calls.size == 1

  var writer = Writer { path, outlets }, is_complete = true
  writer.write_all() catch _ { is_complete = false }
  StateQueue.finish(is_complete)
  take writer.stream
}

fn Writer.write_all(edit self) {
  // All that's taken is written once and in order, and nothing is after a write has failed.
  claim before Writer.write_updates(_, updates) {
    last state_queue.next_updates returned taken and taken == some(updates)
  }

  claim before Writer.write_updates {
    Writer.write_updates.calls.size + 1 == state_queue.next_updates.calls.size
  }

  claim before state_queue.next_updates {
    Writer.write_updates.calls.size == state_queue.next_updates.calls.size
      and Writer.write_updates never failed
  }

  // It only succeeds once `ended` has been written.
  claim if succeeds {
    last Writer.write_updates(_, updates) returned _ and updates.last() is some(:ended(_))
  }

  loop {
    updates = state_queue.next_updates() else fail error.other("the writer was canceled")
    @write_updates(updates)
    if updates.last() is some(:ended(_)) { return }
  }
}

fn Writer.write_updates(edit self, updates: [Update]) {
  for batch in updates.chunks(batch_lines) {
    @write(batch.map(update => update.line()).join(""))
    _ = tasks.sleep(0s)
  }
}

// The deadline only limits waiting for other programs, so that a slow disk loses no line.
fn Writer.write(edit self, lines: Str) {
  while not @try_write(lines) {
    if state_queue.is_past_deadline() or tasks.sleep(line_file.retry_time) is not :woke {
      fail error.other("the file didn't take the lines in time")
    }
  }
}

// Returns false, with nothing written, if a file is locked or a pipe has no reader yet.
fn Writer.try_write(edit self, lines: Str) -> Bool {
  if @stream is none {
    // This is asked even of a file, or the service's output would be written over these lines.
    // If the system won't say, the path is taken to be a place of its own.
    shared = @outlets.for_states(@path) catch _ { none }
    if shared is some(own) {
      send(own, lines)
      return true
    }

    if io.stat(@path)?.kind is some(:pipe | :char_device) {
      match Exec.open_stream(@path, :writes) {
        :ok(stream) => @stream = stream
        :failed(:closed) => return false
        :failed(:invalid) => {}  // It's a device such as /dev/null, which is added to like a file.
        :failed(reason) => fail io.error(@path, reason)
      }
    }
  }

  stream = @stream else return line_file.try_add(@path, lines)
  send(:connection(stream.id()), lines)
  true
}

fn send(to: Outlet, lines: Str) {
  tasks.cancel_when(() => send_in_pieces(to, lines), () => state_queue.wait_for_deadline())
}

fn send_in_pieces(to: Outlet, lines: [u8]) {
  var rest = lines
  while rest.first_items(atomic_bytes).find_last('\n') is some(end) {
    if not to.write(rest[..=end]) { fail error.other("the stream didn't take the lines") }
    rest = rest[end + 1..]
  }
}
