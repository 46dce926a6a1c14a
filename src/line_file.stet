// Adds lines to the file that has a name, which other programs may empty, remove or replace at any
// moment. io.append_lines fails if they do, even once they've read the lines.
import io
import system { Disk }
import unix { FileControl }

// Makes the file if it's missing. Returns false, with nothing written, if it's locked.
pub fn try_add(path: Path, lines: Str) -> Bool {
  add(path, lines) catch io.Error { reason: :busy, .. } { return false }
  true
}

// The same for a device such as /dev/null, or a name such as /dev/stderr, which io.append_lines
// writes without a lock or a second look, even if it leads to a file. It would wait for a reader
// without a limit, so don't give it lines for a stream that has one.
pub fn try_add_directly(path: Path, lines: Str) -> Bool {
  io.append_lines(path, lines, wait: 0s) catch io.Error { reason: :busy, .. } { return false }
  true
}

fn add(path: Path, lines: Str) {
  var file = open_locked(path)

  // Whoever had the lock last may have taken the file away. If the next one goes too, then these
  // lines were wiped with it.
  if not (io.stat(path) is some(named) and named.is_same_file(file.stat())) {
    file = open_locked(path)
  }

  // Closing wouldn't unlock a file that's also the wrapper's own stream.
  append(file, path, lines) catch e {
    file.unlock()
    fail e
  }

  file.unlock()
}

// Opens it to append. If it's the wrapper's standard output or error, that's switched to append
// too.
pub fn open(path: Path) -> io.File {
  match FileControl.open_append(:path(path), 0o666) {
    :ok(handle) => io.File.of(handle, path.display())
    :failed(reason) => fail io.error(path, reason)
  }
}

fn open_locked(path: Path) -> io.File {
  file = open(path)
  file.lock(wait: 0s)
  file
}

fn ends_mid_line(path: Path) -> Bool {
  file = io.open(path) catch io.Error { reason: :missing | :denied, .. } { return false }
  size = file.size()
  size > 0 and file.read_exact(size - 1, 1) is some([last]) and last != '\n'
}

fn append(file: io.File, path: Path, lines: Str) {
  size = file.size()
  text = if ends_mid_line(path) { "\n{lines}" } else { copy lines }
  write_durably(file, path, text) catch e {
    // What it left is taken back, unless someone else has cut or added to the file since.
    if size < file.size() <= size + text.size { _ = Disk.resize(file.handle, size) }
    fail e
  }
}

fn write_durably(file: io.File, path: Path, text: Str) {
  if FileControl.append(file.handle, text) is :failed(reason) { fail file.error(reason) }

  // This goes by the name, since the runtime warns of syncing a file that has just been removed.
  {
    io.sync(path)
    io.sync_parent(path)
  } catch io.Error { reason: :missing | :denied, .. } {}
}
