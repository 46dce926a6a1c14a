// The wrapper's own standard output and standard error.
import exec
import io
import net
import unix { Stderr, Terminal }

// A write to a `stream` holds up only its own task, however slow the reader is. The others are for
// when the system won't give the wrapper a descriptor of its own.
pub type Outlet = stream(net.ConnId) | plain_output | plain_error

// `are_joined` says that both lead to one place, as they do on a terminal or after `2>&1`.
pub data Outlets { output: Outlet, error: Outlet, are_joined: Bool }

pub fn open() -> Outlets {
  Outlets {
    output: open_one(:output) else :plain_output,
    error: open_one(:error) else :plain_error,
    // If the system won't say, keeping them apart is never wrong about where a line goes.
    are_joined: io.is_same_file("/dev/stdout", "/dev/stderr") catch _ { false },
  }
}

fn open_one(which: exec.Stream) -> Outlet? {
  if Exec.standard_stream(which) is :ok(stream) { :stream(stream) } else { none }
}

// Returns the outlet that a path such as /dev/stdout leads to, if any.
pub fn Outlets.named(self, path: Path) -> Outlet? {
  if io.is_same_file(path, "/dev/stdout") { return @output }
  if io.is_same_file(path, "/dev/stderr") { return @error }
  none
}

// Like `named`, for lines whose loss mustn't change the exit code. The runtime turns 0 into 101 if
// standard output's stream meets a full disk or a closed terminal, but not if a plain write does.
// So the stream is only used where there's a reader to wait for.
pub fn Outlets.for_states(self, path: Path) -> Outlet? {
  if not io.is_same_file(path, "/dev/stdout") { return @named(path) }

  has_reader = io.stat(path)?.kind is some(:pipe | :socket) or Terminal.is_terminal(:output)
  if has_reader { @output } else { :plain_output }
}

// Returns whether all of the bytes were written.
pub fn Outlet.write(self, bytes: [u8]) -> Bool {
  match self {
    :stream(stream) => Net.write(stream, bytes) is :sent
    :plain_error => Stderr.write(bytes) is :done
    :plain_output => {
      io.write_stdout(bytes) catch _ { return false }
      true
    }
  }
}
