// Decides how lines reach the place that `--log` or `--states` names. That's asked again for each
// write, since other programs may replace what's there.
import io
import tasks
import ./descriptors
import ./line_file
import ./outlet { Outlet, Outlets, Stream }

// What a path leads to.
type Kind =
  | file        // It's a regular file, or nothing has that name.
  | error_link  // It's a link, such as /dev/stderr, to the regular file that has the errors.
  | pipe
  | socket
  | other  // It's a terminal, a device such as /dev/null, or something that takes no lines.

fn Kind.of(path: Path) -> Kind {
  stat = io.stat(path) else return :file
  match stat.kind {
    :file => {
      is_link = io.stat_no_follow(path)?.kind is some(:link)
      if is_link and io.is_same_file(path, Stream.error.path()) { :error_link } else { :file }
    }
    :pipe => :pipe
    :socket => :socket
    else => :other
  }
}

// Readies a place before the service starts. It makes a missing file, and has the inherited
// descriptors on a file append to it. Fails if the place is already known to be of no use.
pub fn prepare(path: Path) {
  // Waiting here would hold up a stop. So a pipe isn't opened, since it may have no reader yet, and
  // a file that's locked passes.
  kind = Kind.of(path)
  match kind {
    :pipe => {}
    :file => _ = line_file.try_add(path, "")
    :error_link | :socket | :other => _ = line_file.try_add_directly(path, "")
  }

  if kind is :file | :error_link { descriptors.switch_to_append(path) }
}

pub type Lines = log | states

pub type Route =
  | file         // They're added under the file's lock.
  | direct       // They're added with no lock, as the wrapper's errors are.
  | own(Outlet)  // They follow the wrapper's own output or errors.
  | stream       // The path has to be opened, and may have a reader to wait for.

pub fn route(path: Path, lines: Lines, outlets: Outlets) -> Route {
  kind = Kind.of(path)
  if own_outlet(path, kind, lines, outlets) is some(own) { return :own(own) }

  match kind {
    :file => :file
    :error_link => :direct
    :pipe | :socket | :other => :stream
  }
}

// Returns the wrapper's own outlet, if the lines have to go through one. This is the only part of a
// route that differs between the log and the states.
fn own_outlet(path: Path, kind: Kind, lines: Lines, outlets: Outlets) -> Outlet? {
  match lines {
    // The log comes after the service's output, so a file that has that is a file like any other.
    :log => if kind is :file | :error_link { none } else { outlets.of(try Stream.at(path)) }

    // The states come amid the output, which would be written over them even in a file.
    :states => {
      // If the system won't say, the path is taken to be a place of its own.
      stream = try (Stream.at(path) catch _ { none })

      // Losing a state mustn't change the exit code. The runtime turns 0 into 101 if standard
      // output's connection meets a full disk or a closed terminal, but not if a plain write does.
      // So the connection is only used where there's a reader to wait for.
      needs_outlet = stream is :error or kind is :pipe | :socket or stream.is_terminal()
      if needs_outlet { outlets.of(stream) } else { :plain(:output) }
    }
  }
}

const retry_time = 10ms

// Repeats a write that returns false while a file is locked or a pipe has no reader, and returns
// whether it got through. Only that wait is limited, so a slow disk loses no line.
pub fn keep_trying<E>(try_write: fn() -> Bool fails E, is_time_up: fn() -> Bool) -> Bool {
  while not try_write() {
    if is_time_up() or tasks.sleep(retry_time) is not :woke { return false }
  }

  true
}
