// The changes of state that are still to be reported, and their wording. The event loop adds to
// them without ever waiting, and another task writes them out.
import tasks
import ./elapsed
import ./signal_table { State }

// An entry into a state. `by_timeout` says that a timeout led to it directly.
pub data Change { state: State, at: Duration, by_timeout: Bool = false }

pub type Update = entered(Change) | ended(at: Duration)

pub fn Update.line(self) -> Text {
  claim match self {
    :entered(change) => result.starts_with("sigtrans: {change.state} at ")
    :ended(_) => result.starts_with("sigtrans: ended at ")
  }

  match self {
    :entered(change) => {
      cause = if change.by_timeout { " after a timeout" } else { "" }
      "sigtrans: {change.state} at {elapsed.seconds(change.at)}{cause}\n"
    }
    :ended(at) => "sigtrans: ended at {elapsed.seconds(at)}\n"
  }
}

const added = tasks.Notify.new()
const closing = tasks.Notify.new()

pub shared port StateQueue = PendingUpdates { add, end, take_all, deadline, finish, progress }

// It's `complete` once every line has been written, or if none is wanted.
pub type WriteProgress = writing | complete | failed

pub type PendingUpdates {
  progress: WriteProgress,
  unwritten: List<Update> = [],
  // When to stop waiting for a lock or a reader. There's no such time until the run closes.
  deadline: MonotonicTime? = none,
}

// A queue that begins as every run does.
pub fn PendingUpdates.new() -> PendingUpdates {
  claim result.progress is :writing
  claim result.unwritten is [:entered(first)] and first.state is :starting and first.at == 0s

  PendingUpdates { progress: :writing, unwritten: [:entered(Change { state: :starting, at: 0s })] }
}

// A queue that keeps nothing.
pub fn PendingUpdates.unwanted() -> PendingUpdates { PendingUpdates { progress: :complete } }

fn PendingUpdates.add(edit self, change: Change) {
  claim if @progress is :writing { @unwritten == old @unwritten + [:entered(change)] }
  claim @progress == old @progress

  @push(:entered(change))
}

fn PendingUpdates.end(edit self, at: Duration, deadline: MonotonicTime) {
  claim if @progress is :writing { @unwritten == old @unwritten + [:ended(at)] }
  claim @progress == old @progress

  @push(:ended(at))
  @deadline = deadline
  closing.wake_all()
}

fn PendingUpdates.push(edit self, update: Update) {
  if @progress is not :writing { return }
  @unwritten.push(update)
  added.wake_all()
}

fn PendingUpdates.take_all(edit self) -> List<Update>? {
  claim (result else []) == old @unwritten and @unwritten.is_empty()
  claim @progress == old @progress

  if @unwritten.is_empty() { none } else { replace(edit @unwritten, []) }
}

fn PendingUpdates.deadline(self) -> MonotonicTime? { @deadline }

fn PendingUpdates.finish(edit self, is_complete: Bool) {
  claim (@progress is :complete) == is_complete

  @progress = if is_complete { :complete } else { :failed }
  @unwritten = []
  closing.wake_all()
}

fn PendingUpdates.progress(self) -> WriteProgress { @progress }

// Waits for updates, and takes all that there are. Returns none if the task is canceled.
pub fn next_updates() -> List<Update>? {
  if added.wait_for_item(() => StateQueue.take_all()) is :ok(updates) { updates } else { none }
}

// Waits until the writing has finished or failed, or the task is canceled.
pub fn wait_for_writer() {
  _ = closing.wait_until(() => StateQueue.progress() is not :writing)
}

// Waits until the run has closed and its deadline has come, or the task is canceled.
pub fn wait_for_deadline() {
  if closing.wait_for_item(() => StateQueue.deadline()) is :ok(deadline) {
    _ = tasks.sleep(deadline - Clock.monotonic())
  }
}

pub fn is_past_deadline() -> Bool {
  StateQueue.deadline() is some(deadline) and Clock.monotonic() >= deadline
}

expect Update.entered(Change { state: :ready, at: 7.004s, by_timeout: true }).line()
  == "sigtrans: ready at 7.004s after a timeout\n"

test "nothing is kept for a queue that isn't wanted, or that has failed" {
  var queue = each(PendingUpdates.unwanted(), PendingUpdates.new())
  if queue.progress is :writing { queue.finish(is_complete: false) }
  queue.add(Change { state: :ready, at: 1s })
  expect queue.take_all() is none
}
