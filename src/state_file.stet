// Writes the StateLog to the file that `--states` names. It has a task of its own, so that nothing
// else waits for that file.
import error
import io
import tasks
import ./state_log { Event, StateLog }

// Wording more lines than this without a pause would hold up the event loop.
const batch_lines = 1 << 16

const retry_time = 10ms

type Writer { path: Path }

// Writes until the run has closed or a line is lost, and then tells the StateLog which it was.
pub fn write(path: Path) {
  var writer = Writer { path }
  writer.write_all() catch _ {
    StateLog.finish(is_complete: false)
    return
  }

  StateLog.finish(is_complete: true)
}

fn Writer.write_all(edit self) {
  loop {
    events = state_log.next_events() else fail error.other("the writer was canceled")
    @write_events(events)
    if events.last() is some(:ended(_)) { return }
  }
}

fn Writer.write_events(edit self, events: [Event]) {
  for batch in events.chunks(batch_lines) {
    @write(batch.map(event => event.line()).join(""))
    _ = tasks.sleep(0s)
  }
}

// The deadline only limits waiting for other programs, so that a slow disk loses no line.
fn Writer.write(edit self, lines: Str) {
  while not @try_write(lines) {
    if state_log.is_past_deadline() or tasks.sleep(retry_time) is not :woke {
      fail error.other("the file didn't take the lines in time")
    }
  }
}

// Returns false, with nothing written, if the file is locked.
fn Writer.try_write(edit self, lines: Str) -> Bool {
  io.append_lines(@path, lines, wait: 0s) catch io.Error { reason: :busy, .. } { return false }
  true
}
