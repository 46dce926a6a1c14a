// Plays generated histories against generated tables, and judges each from the service's side.
import ./ledger { Entry }
import ./phrases { Found }
import ./signal_table { State }
import ./signals { Signal }
import ./table_file
import ./translator { Service, Translator }

table Choice | reload_cell: Str | stop_cell: Str {
  hold       | "hold"           | "hold"
  other      | "drop"           | "stop WINCH"
}

// The cells that differ from one table to the next.
data Choices { starting: Choice, reloading: Choice, second_stop: Choice }

// HUP and USR1 both ask for a reload, TERM and INT for a stop, and USR2 is passed on.
fn table_text(choices: Choices) -> Text {
  Choices { starting, reloading, second_stop } = choices
  """
    HUP  | hold | reload HUP | hold | drop
    USR1 | {starting.reload_cell} | reload HUP | {reloading.reload_cell} | drop
    USR2 | hold | send ALRM | hold | send ALRM
    TERM | {starting.stop_cell} | stop WINCH | {reloading.stop_cell} | merge
    INT  | {second_stop.stop_cell} | stop WINCH | hold | drop
    starting -> ready "0"
    reloading -> ready "1"
    ready -> reloading "2"
    ready -> stopping "3"
    stop-wait 2s
    stop-limit 4s
    """
}

table Incoming | signal: Signal {
  hup          | :hup
  usr1         | :usr1
  usr2         | :usr2
  term         | :term
  int          | :int
  unlisted     | :quit
}

// The service only announces a change that it can make from the state that it's in.
table Change  | from: State | to: State {
  started     | :starting   | :ready
  reloaded    | :reloading  | :ready
  self_reload | :ready      | :reloading
  self_stop   | :ready      | :stopping
}

// Steps between two `round_ends` happen at the same moment.
type Step = arrives(Incoming) | announces(Change) | round_ends | second_passes

// A service that keeps its own state, and notes each harm that it's done.
type Fragile {
  state: State = :starting,
  got: List<Signal> = [],
  kills: Int = 0,
  was_asked_to_stop: Bool = false,
  // Whether a reload was asked for that it hasn't been told about, and could still be.
  is_owed_reload: Bool = false,
  harms: List<Text> = [],
}

Fragile is Service {
  fn signal(edit self, kind: Signal) -> Bool {
    @got.push(kind)
    if kind is :winch {
      if not @was_asked_to_stop or @state is :stopping { @harms.push("a needless stop") }
      @state = :stopping
    } else if kind is :hup {
      if @state is not :ready { @harms.push("a reload while {@state}") }
      if not @is_owed_reload { @harms.push("a reload that wasn't owed") }
      @is_owed_reload = false
      @state = :reloading
    }

    true
  }

  fn kill(edit self) { @kills += 1 }
}

fn asks_for_reload(incoming: Incoming, state: State, choices: Choices) -> Bool {
  is_heeded = match state {
    :starting => choices.starting is :hold
    :reloading => choices.reloading is :hold
    :ready | :stopping => true
  }

  incoming is :hup or (incoming is :usr1 and is_heeded)
}

// A signal that was merged has to name an earlier one that took its place.
fn has_real_target(entries: [Entry], entry: Entry) -> Bool {
  :merged(:held(number)) = entry.outcome else return true
  number < entry.number and entries[number - 1].outcome is not :merged(:held(_))
}

test "no history harms the service or escapes the account" (choices: Choices, steps: List<Step>)
    with Service = Fragile {} {
  var wrapper = Translator.new(table_file.parse(table_text(choices)))
  var now = 0s, sent = List<Signal>(), first_stop: Duration? = none

  // Generated histories are mostly short, so each ends with chances to release what's still held.
  reload_ends: List<Step> = [:round_ends, :announces(:reloaded)]
  for step in steps + [:announces(:started)] + reload_ends + reload_ends + [:round_ends] {
    match step {
      :arrives(incoming) => {
        if incoming is :term | :int {
          first_stop = first_stop else now
          Service.was_asked_to_stop = true
          Service.is_owed_reload = false
        } else if first_stop is none and asks_for_reload(incoming, Service.state, choices) {
          Service.is_owed_reload = true
        }

        sent.push(incoming.signal)
        wrapper.receive(incoming.signal, now)
      }
      :announces(change) => {
        if Service.state == change.from { Service.state = change.to }
        wrapper.hear([Found { index: Int(change), start: 0 }], now)
      }
      :round_ends => {
        wrapper.advance(now, is_behind: false, unfinished: [])
        expect not (Service.state is :ready and Service.is_owed_reload)
      }
      // As in the real loop, time alone only wakes the wrapper at the deadline that it named.
      :second_passes => {
        wrapper.advance(now, is_behind: false, unfinished: [])
        now += 1s
        if wrapper.next_deadline() is some(deadline) and deadline <= now {
          wrapper.advance(now, is_behind: false, unfinished: [])
        }

        waited = first_stop.map(at => now - at) else 0s
        expect waited < 2s or Service.state is :stopping
        expect Service.kills == if waited >= 4s { 1 } else { 0 }
      }
    }

    expect Service.harms == [] and wrapper.state == Service.state
  }

  wrapper.end()
  entries = wrapper.ledger.entries()
  expect entries.map(entry => entry.arrival.signal) == sent
  expect entries.all(entry => has_real_target(entries, entry))

  delivered = entries.filter_map(entry => {
    if entry.outcome is :delivered(signal, _) { some(signal.number) } else { none }
  })

  expect delivered.sorted() == Service.got.map(signal => signal.number).sorted()
}
