// The wrapper's own standard output and standard error.
import cores
import exec
import file_details
import io
import net
import system { Disk }
import unix { Stderr, Terminal }

// Output or errors, whether the service's or the wrapper's that they're passed on to.
pub type Stream = output | error

pub fn Stream.path(self) -> Path {
  if self is :output { "/dev/stdout" } else { "/dev/stderr" }
}

// Returns the wrapper's stream that a path leads to, by whatever name. Output wins if both go
// there.
pub fn Stream.at(path: Path) -> Stream? {
  Stream.all.first_where(stream => io.is_same_file(path, stream.path()))
}

pub fn Stream.is_terminal(self) -> Bool {
  Terminal.is_terminal(if self is :output { :output } else { :error })
}

// A way to write to a stream. A write to either of the first two holds up only its own task,
// however slow the reader is.
pub type Outlet =
  | connection(net.ConnId)
  | blocking(Stream, net.ConnId)  // Writing to this one's ConnId could hold up every task.
  | plain(Stream)                 // This needs no descriptor of the wrapper's own.

// `are_joined` says that both lead to one place, as they do on a terminal or after `2>&1`.
pub data Outlets { output: Outlet, error: Outlet, are_joined: Bool }

pub fn open() -> Outlets {
  Outlets {
    output: open_one(:output),
    error: open_one(:error),
    // If the system won't say, keeping them apart is never wrong about where a line goes.
    are_joined: io.is_same_file(Stream.output.path(), Stream.error.path()) catch _ { false },
  }
}

fn open_one(stream: Stream) -> Outlet {
  :ok(connection) = Exec.standard_stream(if stream is :output { :output } else { :error })
    else return :plain(stream)
  if would_block(stream) { :blocking(stream, connection) } else { :connection(connection) }
}

// The major and minor numbers of /dev/ptmx.
const master_device = (5, 2)

// The runtime opens a pipe or a terminal again, to get a descriptor that doesn't block. Where it
// can't, as when that's another user's, it gives one that does, and doesn't say so.
fn would_block(stream: Stream) -> Bool {
  details = file_details.metadata(stream.path(), follow: true) catch _ { none }
  if details?.kind is some(:pipe) {
    return Exec.open_stream(stream.path(), :writes) is :failed(:denied)
  }

  // Opening a terminal's master end again would only make a new terminal.
  is_master = details is some(device) and (device.major, device.minor) == master_device
  stream.is_terminal() and (is_master or Exec.open_stream(stream.path(), :both) is not :ok(_))
}

pub fn Outlets.of(self, stream: Stream) -> Outlet {
  if stream is :output { @output } else { @error }
}

// Returns whether all of the bytes were written.
pub fn Outlet.write(self, bytes: [u8]) -> Bool {
  match self {
    :connection(connection) => Net.write(connection, bytes) is :sent
    :blocking(stream, connection) => {
      // Trying a terminal that has hung up has the runtime count the loss, and can't block.
      write_on_another_thread(stream, bytes)
        or (has_hung_up(stream) and Net.write(connection, bytes) is :sent)
    }
    :plain(:error) => Stderr.write(bytes) is :done
    :plain(:output) => {
      io.write_stdout(bytes) catch _ { return false }
      true
    }
  }
}

// If the task is canceled or runs out of time, the thread is left waiting, and doesn't delay the
// wrapper's exit.
fn write_on_another_thread(stream: Stream, bytes: [u8]) -> Bool {
  :ok(file) = Disk.open(:path(stream.path()), :to_stream, :default) else return false
  cores.without_blocking(() => Disk.write_at(file, 0, bytes) is :done) catch _ { false }
}

// A terminal that has hung up is still a device, but no longer counts as a terminal.
fn has_hung_up(stream: Stream) -> Bool {
  stat = io.stat(stream.path()) catch _ { none }
  stat?.kind is some(:char_device) and not stream.is_terminal()
}
