// Passes one of the service's output streams on, and reports the lines that have phrases.
import net
import ./outlet { Outlet }
import ./phrases { Scanner }

const chunk_bytes = 64 << 10

// Runs until the stream ends or the task is canceled, and returns whether all of it was passed on.
// A slow reader holds up the service, as it would without the wrapper, but no other task. One that
// has gone holds up nothing, since the phrases are still needed.
pub fn run(from: net.ConnId, to: Outlet, phrases: [Text], report: fn(take List<Size>)) -> Bool {
  var scanner = Scanner.new(copy phrases), chunk = List<u8>(), is_complete = true
  loop {
    chunk.clear()
    match Net.read(from, edit chunk, chunk_bytes) {
      :ok(_) => {}
      :closed => return is_complete
      :timed_out | :canceled | :malformed => return false
    }

    for found in take scanner.scan(chunk) { report(found) }
    if not to.write(chunk) { is_complete = false }
  }
}
