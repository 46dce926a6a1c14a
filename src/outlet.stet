// The wrapper's own standard output and standard error.
import cores
import exec
import file_details
import io
import net
import system { Disk }
import unix { Stderr, Terminal }

// A write to either of the first two holds up only its own task, however slow the reader is. The
// others are for when the system won't give the wrapper a descriptor of its own.
pub type Outlet =
  | stream(net.ConnId)
  | blocking(Standard, net.ConnId)  // Writing to this one's ConnId could hold up every task.
  | plain_output
  | plain_error

pub type Standard = output | error

fn Standard.path(self) -> Path {
  if self is :output { "/dev/stdout" } else { "/dev/stderr" }
}

fn Standard.is_terminal(self) -> Bool {
  Terminal.is_terminal(if self is :output { :output } else { :error })
}

// `are_joined` says that both lead to one place, as they do on a terminal or after `2>&1`.
pub data Outlets { output: Outlet, error: Outlet, are_joined: Bool }

pub fn open() -> Outlets {
  Outlets {
    output: open_one(:output) else :plain_output,
    error: open_one(:error) else :plain_error,
    // If the system won't say, keeping them apart is never wrong about where a line goes.
    are_joined: io.is_same_file("/dev/stdout", "/dev/stderr") catch _ { false },
  }
}

fn open_one(which: Standard) -> Outlet? {
  :ok(stream) =
    Exec.standard_stream(if which is :output { :output } else { :error }) else return none
  if would_block(which) { :blocking(which, stream) } else { :stream(stream) }
}

// The major and minor numbers of /dev/ptmx.
const master_device = (5, 2)

// The runtime opens a pipe or a terminal again, to get a descriptor that doesn't block. Where it
// can't, as when that's another user's, it gives one that does, and doesn't say so.
fn would_block(which: Standard) -> Bool {
  details = file_details.metadata(which.path(), follow: true) catch _ { none }
  if details?.kind is some(:pipe) {
    return Exec.open_stream(which.path(), :writes) is :failed(:denied)
  }

  // Opening a terminal's master end again would only make a new terminal.
  is_master = details is some(device) and (device.major, device.minor) == master_device
  which.is_terminal() and (is_master or Exec.open_stream(which.path(), :both) is not :ok(_))
}

// Returns the outlet that a path such as /dev/stdout leads to, if any.
pub fn Outlets.named(self, path: Path) -> Outlet? {
  if io.is_same_file(path, "/dev/stdout") { return @output }
  if io.is_same_file(path, "/dev/stderr") { return @error }
  none
}

// Like `named`, for lines whose loss mustn't change the exit code. The runtime turns 0 into 101 if
// standard output's stream meets a full disk or a closed terminal, but not if a plain write does.
// So the stream is only used where there's a reader to wait for.
pub fn Outlets.for_states(self, path: Path) -> Outlet? {
  if not io.is_same_file(path, "/dev/stdout") { return @named(path) }

  has_reader = io.stat(path)?.kind is some(:pipe | :socket) or Terminal.is_terminal(:output)
  if has_reader { @output } else { :plain_output }
}

// Returns whether all of the bytes were written.
pub fn Outlet.write(self, bytes: [u8]) -> Bool {
  match self {
    :stream(stream) => Net.write(stream, bytes) is :sent
    :blocking(which, stream) => {
      // Trying a terminal that has hung up has the runtime count the loss, and can't block.
      write_on_another_thread(which, bytes)
        or (has_hung_up(which) and Net.write(stream, bytes) is :sent)
    }
    :plain_error => Stderr.write(bytes) is :done
    :plain_output => {
      io.write_stdout(bytes) catch _ { return false }
      true
    }
  }
}

// If the task is canceled or runs out of time, the thread is left waiting, and doesn't delay the
// wrapper's exit.
fn write_on_another_thread(which: Standard, bytes: [u8]) -> Bool {
  :ok(file) = Disk.open(:path(which.path()), :to_stream, :default) else return false
  cores.without_blocking(() => Disk.write_at(file, 0, bytes) is :done) catch _ { false }
}

// A terminal that has hung up is still a device, but no longer counts as a terminal.
fn has_hung_up(which: Standard) -> Bool {
  stat = io.stat(which.path()) catch _ { none }
  stat?.kind is some(:char_device) and not which.is_terminal()
}
