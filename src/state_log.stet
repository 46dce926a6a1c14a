// The changes of state that are to be reported, and their wording. Adding one never waits.
import ./closing_log
import ./signal_table { State }

// An entry into a state. `by_timeout` says that a timeout led to it directly.
pub data Change { state: State, at: Duration, by_timeout: Bool = false }

pub fn Change.line(self) -> Text {
  cause = if @by_timeout { " after a timeout" } else { "" }
  "sigtrans: {@state} at {closing_log.seconds(@at)}{cause}\n"
}

pub shared port StateLog = Changes { add, take_all }

pub type Changes { is_open: Bool, unwritten: List<Change> = [] }

// A log that begins as every run does.
pub fn Changes.new() -> Changes {
  Changes { is_open: true, unwritten: [Change { state: :starting, at: 0s }] }
}

// A log that keeps nothing.
pub fn Changes.unwanted() -> Changes { Changes { is_open: false } }

fn Changes.add(edit self, change: Change) {
  if @is_open { @unwritten.push(change) }
}

fn Changes.take_all(edit self) -> List<Change> { replace(edit @unwritten, []) }

expect Change { state: :reloading, at: 2.003s }.line() == "sigtrans: reloading at 2.003s\n"

expect Change { state: :ready, at: 7.004s, by_timeout: true }.line()
  == "sigtrans: ready at 7.004s after a timeout\n"

test "a log that isn't wanted keeps nothing" with StateLog = Changes.unwanted() {
  StateLog.add(Change { state: :ready, at: 1s })
  expect StateLog.take_all() == []
}
