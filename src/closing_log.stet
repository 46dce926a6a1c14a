// Words the log that accounts for a run.
import ./elapsed
import ./ledger { Entry, Firing, Outcome }
import ./signals { Signal }

// How the service's process ended.
pub type Ending =
  | exited(code: Int)
  | signaled(number: Int)
  | not_started(reason: Text, is_missing: Bool)
  | not_seen_to_end          // It was sent KILL, but hadn't ended when the wrapper had to leave.
  | ended_with_unknown_code  // Its code comes with its workers' end, which was too late.

// Returns the code that a shell would have reported for the service.
pub fn Ending.exit_code(self) -> u8 {
  match self {
    :exited(code) => u8(code)
    :signaled(number) => u8(128 + number)
    :not_started(_, is_missing) => if is_missing { 127 } else { 126 }
    :not_seen_to_end | :ended_with_unknown_code => Signal.kill.exit_code()
  }
}

pub data Report {
  began: Moment,
  entries: List<Entry>,
  firings: List<Firing> = [],
  ending: Ending,
  reached_stop_limit: Bool = false,
  killed_leftovers: Bool = false,
  lost_output: Bool = false,
  lost_states: Bool = false,
}

const timed_out_code: u8 = 124

// A service that was given up on has failed, however it then ended.
pub fn Report.exit_code(self) -> u8 {
  claim if @firings.any(firing => firing.effect is :sent(_) | :not_sent(_)) {
    result == 124
  } else {
    result == @ending.exit_code()
  }

  gave_up = @firings.any(firing => firing.effect is not :taken_as_ready)
  if gave_up { timed_out_code } else { @ending.exit_code() }
}

// What gets a line of its own.
type Item = signal(Entry) | timeout(Firing)

// Merges the signals and the timeouts, which are each in order of time. A signal wins a tie.
fn Report.items(self) -> List<Item> {
  // Each of them is there once, and keeps its order.
  claim entries_in(result) == @entries and firings_in(result) == @firings

  var items = List<Item>(), next: Size = 0
  for at, entry in @entries {
    invariant next <= @firings.size
    invariant entries_in(items) == @entries[..at] and firings_in(items) == @firings[..next]

    while @firings.get(next) is some(firing) and firing.at < entry.arrival.at {
      invariant entries_in(items) == @entries[..at] and firings_in(items) == @firings[..next]

      items.push(:timeout(firing))
      next += 1
    }

    items.push(:signal(entry))
  }

  for at in next..@firings.size {
    invariant entries_in(items) == @entries and firings_in(items) == @firings[..at]

    items.push(:timeout(@firings[at]))
  }

  items
}

spec fn entries_in(items: [Item]) -> [Entry] {
  items.filter_map(item => if item is :signal(entry) { some(entry) } else { none })
}

spec fn firings_in(items: [Item]) -> [Firing] {
  items.filter_map(item => if item is :timeout(firing) { some(firing) } else { none })
}

// Each line begins with the wrapper's name, since it may share a stream with the service's lines.
pub fn Report.text(self) -> Text {
  // After its heading, the log has a line for each item, in order.
  claim result.bytes.starts_with(
    heading(@began).bytes + @items().flat_map(item => item.line().bytes)
  )

  items = @items()
  var text = heading(@began)
  for at, item in items {
    invariant text.bytes == heading(@began).bytes + items[..at].flat_map(done => done.line().bytes)

    text.add(item.line())
  }

  text.add("sigtrans: {describe_totals(@entries)}\n")
  if @reached_stop_limit { text.add("sigtrans: the stop limit ran out\n") }
  if @killed_leftovers {
    text.add("sigtrans: processes that the service left behind were killed\n")
  }

  if @lost_output {
    text.add("sigtrans: some of the service's output couldn't be passed on\n")
  }

  if @lost_states { text.add("sigtrans: some states couldn't be reported\n") }
  text.add("sigtrans: the service {describe_ending(@ending)}\n")
  text
}

fn heading(began: Moment) -> Text { "sigtrans: closing log of the run that began at {began}\n" }

fn Item.line(self) -> Text {
  claim if self is :signal(entry) { result == line_for(entry) }
  claim if self is :timeout(firing) { result.starts_with("sigtrans: {firing.state} timed out at ") }

  match self {
    :signal(entry) => line_for(entry)
    :timeout(firing) => line_for_timeout(firing)
  }
}

fn line_for_timeout(firing: Firing) -> Text {
  effect = match firing.effect {
    :taken_as_ready => "taken as ready"
    :sent(signal) => "sent {signals.name(signal)}"
    :not_sent(signal) => "couldn't send {signals.name(signal)}"
  }

  "sigtrans: {firing.state} timed out at {elapsed.seconds(firing.at)}: {effect}\n"
}

fn line_for(entry: Entry) -> Text {
  claim result.starts_with("sigtrans: #{entry.number} {signals.name(entry.arrival.signal)} at ")
  claim result.ends_with(": {describe_outcome(entry.outcome)}\n")

  arrival = entry.arrival
  "sigtrans: #{entry.number} {signals.name(arrival.signal)} at {elapsed.seconds(arrival.at)} "
    + "while {arrival.state}: {describe_outcome(entry.outcome)}\n"
}

fn describe_outcome(outcome: Outcome) -> Text {
  claim match outcome {
    :delivered(signal, _) => result.starts_with("delivered as {signals.name(signal)} at ")
    :merged(_) => result.starts_with("merged ")
    :dropped(_) => result.starts_with("dropped ")
  }

  match outcome {
    :delivered(signal, at) => "delivered as {signals.name(signal)} at {elapsed.seconds(at)}"
    :merged(:held(number)) => "merged into #{number}"
    :merged(:reload_under_way) => "merged into the reload under way"
    :merged(:stop_under_way) => "merged into the stop under way"
    :dropped(reason) => "dropped because {reason.message}"
  }
}

fn describe_totals(entries: [Entry]) -> Text {
  delivered = entries.count(entry => entry.outcome is :delivered(_, _))
  merged = entries.count(entry => entry.outcome is :merged(_))
  dropped = entries.count(entry => entry.outcome is :dropped(_))
  "{entries.size} received: {delivered} delivered, {merged} merged, {dropped} dropped"
}

fn describe_ending(ending: Ending) -> Text {
  match ending {
    :exited(code) => "exited with code {code}"
    :signaled(number) => match Signal.of_number(number) {
      some(signal) => "was ended by {signals.name(signal)}"
      none => "was ended by signal {number}"
    }
    :not_started(reason, _) => "couldn't be started: {reason}"
    :not_seen_to_end => "was sent KILL, but wasn't seen to end"
    :ended_with_unknown_code =>
      "ended, but its exit code isn't known, since its workers hadn't gone"
  }
}
