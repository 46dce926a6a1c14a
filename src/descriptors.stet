// Keeps the descriptors that the wrapper inherited from writing over its lines. One that was opened
// as by `3> file` has a position of its own, which the wrapper's writes to that file don't move. So
// it's switched to append, as the runtime does for standard output and standard error.
//
// The runtime has no call that does that for any other descriptor. So a second copy of the wrapper
// is started with the descriptor as its standard output, and the switch holds for all who share it.
import error
import exec
import io
import net
import system
import unix { FileInfo }
import ./line_file
import ./outlet { Stream }

const second_copy: Command = "/proc/self/exe --switch-output-to-append"

pub fn is_second_copy() -> Bool { Env.args() is [only] and only == "--switch-output-to-append" }

// All that the second copy does.
pub fn switch_output() -> u8 {
  _ = line_file.open(Stream.output.path()) catch _ { return 1 }
  0
}

// Fails if a descriptor on this regular file could still write over what's added to it.
pub fn switch_to_append(path: Path) {
  for number in overwriters(line_file.open(path)) {
    switch(number)
    if Descriptor.read(number)?.appends() != true {
      fail error.other("descriptor {number} would write over {path}, so open it with >>")
    }
  }
}

fn switch(number: Str) {
  stream = connect(number) else return
  options = exec.Start { output: :conn(stream), input_permit: exec.any_input(), group: :new_group }
  if exec.start(second_copy, options) is :started(child) { _ = exec.wait_for_end(child) }
}

// This is never closed, since that would take the descriptor away from the service.
fn connect(number: Str) -> net.ConnId? {
  if number == "0" {
    if Exec.standard_stream(:input) is :ok(stream) { stream } else { none }
  } else {
    if take Exec.inherited(system.any_setting(number)) is :ok(conn) { conn.into_id() } else { none }
  }
}

// Returns the numbers of the descriptors that write to this file without appending. They're found
// by what they lead to, since there are many ways to spell /dev/fd/3.
fn overwriters(file: io.File) -> List<Text> {
  :ok(identity) = FileInfo.id_of(file.handle) else return []
  inode = file.stat().inode

  // A plain file has to work where /proc is out of reach, and /dev/fd is then too.
  numbers = io.list_names("/proc/self/fdinfo") catch io.Error { reason: :missing | :denied, .. } {
    return []
  }

  numbers.filter(number => {
    Descriptor.read(number) is some(open)
      and (open.mount, open.inode) == (identity.mount, inode)
      and open.writes()
      and not open.appends()
  })
}

// What Linux says of an open descriptor.
type Descriptor { flags: Int, mount: Int, inode: Int }

// Returns none if it has been closed, or the system doesn't say that much.
fn Descriptor.read(number: Str) -> Descriptor? {
  info = io.read_text("/proc/self/fdinfo/{number}") catch io.Error { reason: :missing, .. } {
    return none
  }

  Descriptor {
    flags: try field(info, "flags:", radix: 8),
    mount: try field(info, "mnt_id:", radix: 10),
    inode: try field(info, "ino:", radix: 10),
  }
}

fn field(info: Str, name: Str, radix: Int) -> Int? {
  line = try info.lines().first_where(line => line.starts_with(name))
  line.trim_prefix(name).trim().parse_digits(radix)
}

const access_flags = 0o3    // O_ACCMODE
const append_flag = 0o2000  // O_APPEND

fn Descriptor.writes(self) -> Bool { @flags & access_flags != 0 }

fn Descriptor.appends(self) -> Bool { @flags & append_flag != 0 }
