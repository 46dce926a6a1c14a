// Reads the service's output and errors into the backlog, and reports the lines that have phrases.
// The event loop reads them itself, so that it has heard what the service wrote before it acts.
import net
import tasks
import ./backlog { Backlog }
import ./outlet { Stream }
import ./phrases { Line, Scanner }

// With this backlog a stream is left unread, so that a slow reader holds up the service, as it
// would without the wrapper.
const usual_backlog = 256 << 10

// But a phrase may then be waiting in the pipe. So when it matters, reading goes on up to this.
const max_backlog = 16 << 20

// The most that Linux lets an ordinary process put in a pipe, and that one read returns.
const max_pipe_bytes = 1 << 20
const chunk_bytes = 64 << 10

type ReadProgress =
  | caught_up  // All that was in the pipe at the last look has been read.
  | behind     // It was left unread, because of its backlog.
  | ended      // The service has closed it, but there may still be a backlog.
  | finished

type Source {
  stream: Stream,
  pipe: net.ConnId,
  scanner: Scanner,
  progress: ReadProgress = :caught_up,
}

pub type Relay { sources: List<Source>, has_failed: Bool = false }

pub fn Relay.new(output: net.ConnId, error: net.ConnId?, phrases: [Text]) -> Relay {
  scanner = Scanner.new(copy phrases)
  var sources: List<Source> = [Source { stream: :output, pipe: output, scanner }]
  if error is some(pipe) { sources.push(Source { stream: :error, pipe, scanner }) }
  Relay { sources }
}

// Returns the lines with phrases that have arrived, without waiting. `is_urgent` says that a
// signal's fate depends on them.
pub fn Relay.listen(edit self, is_urgent: Bool) -> List<Line> {
  // A stream only counts as caught up if it has just been read.
  claim every at in 0..@sources.size { is_current(@sources[at]) }

  // Every line that was read is reported once, and those that had been left waiting come first.
  claim Relay.read.calls.size >= @sources.size
    and result
      == lines_of_reads(@sources.size, Relay.read.calls.size) + lines_of_reads(0, @sources.size)

  // That keeps each stream's order, since one that has given lines isn't read again.
  claim before Relay.read(_, index, _) {
    every Relay.read(_, other, _) returned lines { other != index or lines.is_empty() }
  }

  var recent = List<Line>()
  for index in 0..@sources.size {
    // Reading one stream leaves the other as it was. Without these invariants the proof is slow.
    invariant every at in 0..index { is_current(@sources[at]) }
    invariant Relay.read.calls.size == index and recent == lines_of_reads(0, index)
    invariant every Relay.read(_, other, _) returned lines {
      other < index and (lines.is_empty() or @sources[other].progress is not :behind)
    }

    recent.append(@read(index, usual_backlog))
  }

  if not is_urgent and recent.is_empty() { return [] }

  // What was left waiting in one pipe is older than what has just come through the other.
  var older = List<Line>()
  for index in 0..@sources.size {
    invariant every at in 0..@sources.size { is_current(@sources[at]) }
    invariant Relay.read.calls.size >= @sources.size and recent == lines_of_reads(0, @sources.size)
    invariant older == lines_of_reads(@sources.size, Relay.read.calls.size)
    invariant every Relay.read(_, other, _) returned lines {
      lines.is_empty()
        or other < index
        or (other < @sources.size and @sources[other].progress is not :behind)
    }

    if @sources[index].progress is :behind { older.append(@read(index, max_backlog)) }
  }

  older + recent
}

spec fn lines_of_reads(from: Int, to: Int) -> [Line] {
  Relay.read.calls[from..to].flat_map(call => call.result else [])
}

spec fn is_current(source: Source) -> Bool {
  source.progress is not :caught_up
    or any Net.read_some(pipe, _, _) returned _ { pipe == source.pipe }
}

fn Relay.read(edit self, index: Size, limit: Int) -> List<Line> {
  claim is_current(@sources[index])
  claim if @sources[index].progress is :behind { result.is_empty() }
  claim @sources.size == old @sources.size
  claim every at in 0..@sources.size { at == index or identical(@sources[at], old @sources[at]) }

  // The scanner gets what each read brought, and then a line break if the stream has just closed.
  spec was_open = old @sources[index].progress is :caught_up | :behind
  claim Scanner.scan.calls.size
    == Net.read_some.calls.size
      + if was_open and @sources[index].progress is :ended { 1 } else { 0 }
  claim before Scanner.scan(_, bytes) {
    if Scanner.scan.calls.size < Net.read_some.calls.size {
      last Net.read_some(_, chunk, _) returned _ and bytes == chunk
    } else {
      bytes == "\n".bytes
    }
  }

  // Every line that the scanner finds is reported once, in order.
  claim result == Scanner.scan.calls.flat_map(call => call.result else [])

  // A stream is only given up on when the system says that it's over.
  claim if @sources[index].progress is :ended | :finished {
    (old @sources[index].progress) is :ended | :finished
      or Net.read_some returned :closed
      or Net.read_some returned :broken
  }

  edit source = @sources[index]
  if source.progress is :ended | :finished {
    if Backlog.size(source.stream) == 0 { source.progress = :finished }
    return []
  }

  if Backlog.size(source.stream) >= limit {
    source.progress = :behind
    return []
  }

  source.progress = :caught_up
  var lines = List<Line>()

  // Reading until the pipe is empty would let a flood of output hold up a stop. This many reads
  // reach all that a pipe can hold, and then its end.
  for _ in 0..max_pipe_bytes / chunk_bytes + 1 {
    var chunk = List<u8>()
    chunk.reserve(chunk_bytes)  // A read stops at the list's capacity.
    match Net.read_some(source.pipe, edit chunk, chunk_bytes) {
      :ok(_) => {}
      :closed => source.progress = :ended
      :broken => {
        source.progress = :ended
        @has_failed = true
      }
    }

    is_full = chunk.size == chunk_bytes
    lines.append(source.scanner.scan(chunk))

    // Only another read can tell whether the stream has closed, and so ended a line with a phrase.
    may_have_ended_line = not chunk.is_empty() and not source.scanner.unfinished().is_empty()
    if not chunk.is_empty() { Backlog.add(source.stream, chunk) }
    if not is_full and not may_have_ended_line { break }
    _ = tasks.sleep(0s)  // Lets the chunk be written while the service fills the pipe again.
  }

  // A stream that closes ends its last line.
  if source.progress is :ended { lines.append(source.scanner.scan("\n")) }
  lines
}

// The positions in the table of the phrases that have been read on lines that haven't ended.
pub fn Relay.unfinished(self) -> List<Size> {
  claim every source in @sources {
    every index in source.scanner.unfinished() { result.has(index) }
  }

  @sources.flat_map(source => source.scanner.unfinished())
}

// Whether `listen` left a stream unread, so that a phrase may be waiting in it.
pub fn Relay.is_behind(self) -> Bool {
  claim result or every source in @sources { source.progress is :caught_up | :ended | :finished }

  @sources.any(source => source.progress is :behind)
}

// Waits until `listen` has something to do, or the task is canceled.
pub fn Relay.wait(self, is_urgent: Bool) {
  limit = if is_urgent { max_backlog } else { usual_backlog }
  if @sources is [output, error] {
    _ = tasks.race(() => output.wait(limit), () => error.wait(limit))
  } else {
    @sources[0].wait(limit)
  }
}

fn Source.wait(self, limit: Int) {
  match @progress {
    :caught_up => {
      backlog.wait_for_room(@stream, limit)
      _ = Net.wait_for_any([@pipe], [])
    }
    :behind => backlog.wait_for_room(@stream, limit)
    :ended => backlog.wait_for_room(@stream, 1)
    :finished => _ = tasks.sleep(forever)
  }
}

// Whether every stream has ended, and nothing is left to write.
pub fn Relay.is_finished(self) -> Bool { @sources.all(source => source.progress is :finished) }

pub fn Relay.has_lost_output(self) -> Bool {
  @has_failed or Backlog.has_lost_output() or not @is_finished()
}
