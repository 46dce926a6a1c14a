// The changes of state that are still to be reported, and their wording. The event loop adds to
// them without ever waiting, and another task writes them out.
import tasks
import ./closing_log
import ./signal_table { State }

// An entry into a state. `by_timeout` says that a timeout led to it directly.
pub data Change { state: State, at: Duration, by_timeout: Bool = false }

pub type Event = entered(Change) | ended(at: Duration)

pub fn Event.line(self) -> Text {
  claim match self {
    :entered(change) => result.starts_with("sigtrans: {change.state} at ")
    :ended(_) => result.starts_with("sigtrans: ended at ")
  }

  match self {
    :entered(change) => {
      cause = if change.by_timeout { " after a timeout" } else { "" }
      "sigtrans: {change.state} at {closing_log.seconds(change.at)}{cause}\n"
    }
    :ended(at) => "sigtrans: ended at {closing_log.seconds(at)}\n"
  }
}

const added = tasks.Notify.new()
const closing = tasks.Notify.new()

pub shared port StateLog = Changes { add, end, take_all, deadline, finish, progress }

// It's `complete` once every line has been written, or if none is wanted.
pub type Progress = writing | complete | failed

pub type Changes {
  progress: Progress,
  unwritten: List<Event> = [],
  // When to stop waiting for a lock or a reader. There's no such time until the run closes.
  deadline: MonotonicTime? = none,
}

// A log that begins as every run does.
pub fn Changes.new() -> Changes {
  claim result.progress is :writing
  claim result.unwritten is [:entered(first)] and first.state is :starting and first.at == 0s

  Changes { progress: :writing, unwritten: [:entered(Change { state: :starting, at: 0s })] }
}

// A log that keeps nothing.
pub fn Changes.unwanted() -> Changes { Changes { progress: :complete } }

fn Changes.add(edit self, change: Change) {
  claim if @progress is :writing { @unwritten == old @unwritten + [:entered(change)] }
  claim @progress == old @progress

  @push(:entered(change))
}

fn Changes.end(edit self, at: Duration, deadline: MonotonicTime) {
  claim if @progress is :writing { @unwritten == old @unwritten + [:ended(at)] }
  claim @progress == old @progress

  @push(:ended(at))
  @deadline = deadline
  closing.wake_all()
}

fn Changes.push(edit self, event: Event) {
  if @progress is not :writing { return }
  @unwritten.push(event)
  added.wake_all()
}

fn Changes.take_all(edit self) -> List<Event>? {
  claim (result else []) == old @unwritten and @unwritten.is_empty()
  claim @progress == old @progress

  if @unwritten.is_empty() { none } else { replace(edit @unwritten, []) }
}

fn Changes.deadline(self) -> MonotonicTime? { @deadline }

fn Changes.finish(edit self, is_complete: Bool) {
  claim (@progress is :complete) == is_complete

  @progress = if is_complete { :complete } else { :failed }
  @unwritten = []
  closing.wake_all()
}

fn Changes.progress(self) -> Progress { @progress }

// Waits for events, and takes all that there are. Returns none if the task is canceled.
pub fn next_events() -> List<Event>? {
  if added.wait_for_item(() => StateLog.take_all()) is :ok(events) { events } else { none }
}

// Waits until the writing has finished or failed, or the task is canceled.
pub fn wait_for_writer() {
  _ = closing.wait_until(() => StateLog.progress() is not :writing)
}

// Waits until the run has closed and its deadline has come, or the task is canceled.
pub fn wait_for_deadline() {
  if closing.wait_for_item(() => StateLog.deadline()) is :ok(deadline) {
    _ = tasks.sleep(deadline - Clock.monotonic())
  }
}

pub fn is_past_deadline() -> Bool {
  StateLog.deadline() is some(deadline) and Clock.monotonic() >= deadline
}

expect Event.entered(Change { state: :ready, at: 7.004s, by_timeout: true }).line()
  == "sigtrans: ready at 7.004s after a timeout\n"

test "nothing is kept for a log that isn't wanted, or that has failed" {
  var changes = each(Changes.unwanted(), Changes.new())
  if changes.progress is :writing { changes.finish(is_complete: false) }
  changes.add(Change { state: :ready, at: 1s })
  expect changes.take_all() is none
}
