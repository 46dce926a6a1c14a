// The output that has been read from the service, and that the wrapper's reader hasn't taken yet.
// The event loop adds to it, and a task for each stream writes it out.
import tasks
import ./outlet { Outlet, Stream }

// Small reads are joined up to this size, so that a backlog's memory follows its bytes.
const piece_bytes = 64 << 10

const added = tasks.Notify.new()
const written = tasks.Notify.new()

pub shared port Backlog = Backlogs { add, size, next_piece, finish_piece, has_lost_output }

// `size` includes the piece that's being written.
type Pending { pieces: Deque<List<u8>> = Deque(), size: Int = 0 }

pub type Backlogs { streams: [Pending; 2], has_failed: Bool = false }

pub fn Backlogs.new() -> Backlogs { Backlogs { streams: [Pending {}, Pending {}] } }

fn Backlogs.add(edit self, stream: Stream, take bytes: List<u8>) {
  edit pending = @streams[Int(stream)]
  pending.size += bytes.size
  if pending.pieces.last() is some(last) and last.size + bytes.size <= piece_bytes {
    pending.pieces[pending.pieces.size - 1].extend(bytes)
  } else {
    pending.pieces.push_back(bytes)
  }

  added.wake_all()
}

fn Backlogs.size(self, stream: Stream) -> Int { @streams[Int(stream)].size }

fn Backlogs.next_piece(edit self, stream: Stream) -> List<u8>? {
  @streams[Int(stream)].pieces.pop_front()
}

fn Backlogs.finish_piece(edit self, stream: Stream, size: Int, was_written: Bool) {
  @streams[Int(stream)].size -= size
  if not was_written { @has_failed = true }
  written.wake_all()
}

fn Backlogs.has_lost_output(self) -> Bool { @has_failed }

// Writes a stream's backlog until the task is canceled. A reader that has gone holds up nothing,
// since the phrases are still needed.
pub fn pass_on(stream: Stream, to: Outlet) {
  while added.wait_for_item(() => Backlog.next_piece(stream)) is :ok(piece) {
    Backlog.finish_piece(stream, piece.size, to.write(piece))
  }
}

// Waits until a stream's backlog is below `limit` bytes, or the task is canceled.
pub fn wait_for_room(stream: Stream, limit: Int) {
  _ = written.wait_until(() => Backlog.size(stream) < limit)
}
