// Writes the closing log to the place that `--log` names, or else to standard error.
import error
import exec
import io
import tasks
import ./destination
import ./line_file
import ./outlet { Outlet, Outlets }

// Returns whether all of the log was written where it was meant to go. `patience` only limits
// waiting for other programs, so that a long log or a slow disk doesn't lose the account.
pub fn write(text: Str, path: Path?, outlets: Outlets, patience: Duration) -> Bool {
  named = path else return send(outlets.error, text, patience)

  write_to(named, text, outlets, patience / 2) catch e {
    _ = send(outlets.error, "sigtrans: {e}\n{text}", patience / 2)
    return false
  }

  true
}

fn write_to(path: Path, text: Str, outlets: Outlets, patience: Duration) {
  deadline = Clock.monotonic() + patience
  is_written = destination.keep_trying(
    () => try_write(path, text, outlets, patience),
    () => Clock.monotonic() >= deadline,
  )
  if not is_written { fail io.error(path, :busy) }
}

// Returns false, with nothing written, if a file is locked.
fn try_write(path: Path, text: Str, outlets: Outlets, patience: Duration) -> Bool {
  match destination.route(path, :log, outlets) {
    :file => return line_file.try_add(path, text)
    :direct => return line_file.try_add_directly(path, text)
    :own(outlet) => if not send(outlet, text, patience) {
      fail error.other("the log's stream didn't take it")
    }
    :stream => tasks.limit_waits(patience, () => exec.output_to(path, add => add(text)))
  }

  true
}

fn send(to: Outlet, text: Str, patience: Duration) -> Bool {
  lines = "\n{text}"  // This ends any line that the service left unfinished.
  tasks.limit_waits(patience, () => to.write(lines))
}
