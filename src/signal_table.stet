// The operator's table, and the check that it has no gaps. A SignalTable only comes from that
// check.
import ./signals { Signal }

pub type State = starting | ready | reloading | stopping

// A signal for the service, and what it means there.
pub type Delivery = send(Signal) | reload(Signal) | stop(Signal)

pub fn Delivery.signal(self) -> Signal {
  claim self == :send(result) or self == :reload(result) or self == :stop(result)

  match self {
    :send(signal) | :reload(signal) | :stop(signal) => signal
  }
}

pub type Action =
  | deliver(Delivery)
  | hold   // Wait until the service is ready, and then do what the ready column says.
  | merge  // Count it as part of the reload or the stop that's under way.
  | drop

// What one incoming signal means in each state.
pub data Row {
  signal: Signal,
  starting: Action,
  ready: Action,
  reloading: Action,
  stopping: Action,
}

pub fn Row.action(self, state: State) -> Action {
  // The states are declared in the order of the table's columns.
  claim result == [@starting, @ready, @reloading, @stopping][Int(state)]

  match state {
    :starting => @starting
    :ready => @ready
    :reloading => @reloading
    :stopping => @stopping
  }
}

// A signal that stops a ready service is a stop request in every state, even where it's held.
pub fn Row.requests_stop(self, state: State) -> Bool {
  claim result == any kind: Signal {
    @ready == :deliver(:stop(kind)) or @action(state) == :deliver(:stop(kind))
  }

  @ready is :deliver(:stop(_)) or @action(state) is :deliver(:stop(_))
}

pub fn is_reload_signal(rows: [Row], signal: Signal) -> Bool {
  claim result == any row in rows { row.ready is :deliver(:reload(kind)) and kind == signal }

  rows.any(row => row.ready == :deliver(:reload(signal)))
}

// A line of output that contains `text` moves the service from one state to another.
pub data Phrase { from: State, to: State, text: Text } where from != :stopping and from != to

// What a timeout does: it takes the service as ready, or gives up on it.
pub type Remedy = ready | stop(Signal)

// How long a state may last, and what happens then.
pub data Timeout { state: State, length: Duration, remedy: Remedy }
  where state != :ready and length > 0s and not (state == :stopping and remedy == :ready)

// A table as it was written, which may have gaps.
pub data Draft {
  rows: List<Row> = [],
  phrases: List<Phrase> = [],
  timeouts: List<Timeout> = [],
  stop_wait: Duration? = none,
  stop_limit: Duration? = none,
}

pub table CellFault | message: Str {
  early_reload      | "a reload is only safe when ready, so hold it"
  disguised_reload  | "that's the service's reload signal, so only `reload` may send it"
  never_released    | "only starting and reloading can hold a signal"
  held_for_nothing  | "the ready column would drop it, so there's nothing to hold it for"
  nothing_to_merge  | "only a reload while reloading, or a stop while stopping, can be merged"
  lost_stop         | "a stop request would be lost, so use `stop` or `hold`"
}

// What's wrong with a cell, given the ready column of its row.
table misplaced(state: State, action: Action, when_ready: Action) -> CellFault? {
  :ready                  | :deliver(:reload(_))        | _                    => none
  _                       | :deliver(:reload(_))        | _                    => :early_reload
  :ready or :stopping     | :hold                       | _                    => :never_released
  _                       | :hold                       | :drop                => :held_for_nothing
  :reloading              | :merge                      | :deliver(:reload(_)) => none
  :stopping               | :merge                      | :deliver(:stop(_))   => none
  _                       | :merge                      | _                    => :nothing_to_merge
  :starting or :reloading | :drop or :deliver(:send(_)) | :deliver(:stop(_))   => :lost_stop
  _                       | _                           | _                    => none
}

fn cell_fault(rows: [Row], row: Row, state: State) -> CellFault? {
  action = row.action(state)
  if action is :deliver(:send(signal) | :stop(signal)) and is_reload_signal(rows, signal) {
    return :disguised_reload
  }

  misplaced(state, action, row.ready)
}

pub type Gap =
  | cell(Signal, State, CellFault)
  | no_row(Signal)
  | no_stop
  | no_ready_phrase(State)
  | hidden_phrase(Phrase)
  | timeout_reloads(State)
  | no_stop_wait
  | no_stop_limit
  | wait_not_below_limit

Gap is Shown {
  fn text(self) -> Text {
    match self {
      :cell(signal, state, fault) => "{signals.name(signal)} when {state}: {fault.message}"
      :no_row(signal) => "{signals.name(signal)} needs a row"
      :no_stop => "no signal stops the service when it's ready"
      :no_ready_phrase(state) => "no phrase leads from {state} to ready"
      :hidden_phrase(phrase) => "\"{phrase.text.replace("\"", "\"\"")}\" "
        + "can't lead from {phrase.from} to {phrase.to}, "
        + "so put it before the phrase that it contains"
      :timeout_reloads(state) => "timeout {state}: {CellFault.disguised_reload.message}"
      :no_stop_wait => "a stop can be held, so stop-wait is needed"
      :no_stop_limit => "stop-limit is needed"
      :wait_not_below_limit => "stop-wait has to be less than stop-limit"
    }
  }
}

// Terminals and service managers send these unasked, so the operator has to say what they mean.
const required_signals: List<Signal> = [:hup, :int, :term]

fn cell_gaps(rows: [Row], row: Row) -> List<Gap> {
  claim if result.is_empty() and rows.has(row) { is_safe(rows, row) }

  State.all.filter_map(
    state => cell_fault(rows, row, state).map(fault => Gap.cell(row.signal, state, fault))
  )
}

fn Draft.row_gaps(self) -> List<Gap> {
  var gaps = List<Gap>()
  for at, row in @rows {
    invariant if gaps.is_empty() {
      every done in @rows[..at] { is_safe(@rows, done) }
    }

    gaps.append(cell_gaps(@rows, row))
  }

  for signal in required_signals {
    if not @rows.any(row => row.signal == signal) { gaps.push(:no_row(signal)) }
  }

  if not @rows.any(row => row.requests_stop(:ready)) { gaps.push(:no_stop) }
  gaps
}

fn Draft.leads_to_ready(self, state: State) -> Bool {
  @phrases.any(phrase => phrase.from == state and phrase.to == :ready)
    or @timeouts.any(timeout => timeout.state == state and timeout.remedy == :ready)
}

// Whether a line that's just this phrase would lead somewhere else, by an earlier one inside it.
fn Draft.is_hidden(self, phrase: Phrase) -> Bool {
  winner =
    @phrases.first_where(other => other.from == phrase.from and phrase.text.contains(other.text))
  winner?.to != phrase.to
}

fn Draft.phrase_gaps(self) -> List<Gap> {
  can_reload = @rows.any(row => row.ready is :deliver(:reload(_)))
    or @phrases.any(phrase => phrase.to == :reloading)

  var gaps = @phrases.filter(phrase => @is_hidden(phrase)).map(phrase => Gap.hidden_phrase(phrase))
  if not @leads_to_ready(:starting) { gaps.push(:no_ready_phrase(:starting)) }
  if can_reload and not @leads_to_ready(:reloading) { gaps.push(:no_ready_phrase(:reloading)) }
  gaps
}

fn Draft.timeout_gaps(self) -> List<Gap> {
  @timeouts
    .filter(timeout => timeout.remedy is :stop(signal) and is_reload_signal(@rows, signal))
    .map(timeout => Gap.timeout_reloads(timeout.state))
}

fn Draft.limit_gaps(self) -> List<Gap> {
  can_hold_stop = @rows.any(row => {
    row.requests_stop(:ready) and (row.starting is :hold or row.reloading is :hold)
  })

  var gaps = List<Gap>()
  if can_hold_stop and @stop_wait is none { gaps.push(:no_stop_wait) }
  if @stop_limit is none { gaps.push(:no_stop_limit) }
  if @stop_limit is some(limit) and (@stop_wait else 0s) >= limit {
    gaps.push(:wait_not_below_limit)
  }

  gaps
}

pub type SignalTable {
  pub readonly rows: List<Row>,
  pub readonly phrases: List<Phrase>,
  pub readonly timeouts: List<Timeout>,
  // How long after the first stop request a held stop is delivered, ready or not.
  pub readonly stop_wait: Duration,
  // How long after the first stop request the service is killed.
  pub readonly stop_limit: Duration,
}
  claim every row in @rows { is_safe(@rows, row) }
  claim every signal in required_signals { @rows.any(row => row.signal == signal) }
  claim @rows.any(row => row.ready is :deliver(:stop(_)))
  claim @phrases.any(phrase => phrase.from is :starting and phrase.to is :ready)
    or @timeouts.any(timeout => timeout.state is :starting and timeout.remedy is :ready)
  claim @stop_wait < @stop_limit

  // Giving up on a service never tells it to reload.
  claim every timeout in @timeouts {
    if timeout.remedy is :stop(signal) { not is_reload_signal(@rows, signal) }
  }

  // A service that can be reloading has a way back, so what's held for it isn't held for good.
  claim if @rows.any(row => row.ready is :deliver(:reload(_)))
      or @phrases.any(phrase => phrase.to is :reloading) {
        @phrases.any(phrase => phrase.from is :reloading and phrase.to is :ready)
          or @timeouts.any(timeout => timeout.state is :reloading and timeout.remedy is :ready)
      }

// What the check has to guarantee of a row, said without the rules that it goes by.
pub spec fn is_safe(rows: [Row], row: Row) -> Bool {
  is_safe_when(rows, row, :starting)
    and is_safe_when(rows, row, :ready)
    and is_safe_when(rows, row, :reloading)
    and is_safe_when(rows, row, :stopping)
}

pub spec fn is_safe_when(rows: [Row], row: Row, state: State) -> Bool {
  action = row.action(state)
  can_become_ready = state is :starting | :reloading

  reloads_safely = if action is :deliver(delivery) and is_reload_signal(rows, delivery.signal()) {
    delivery is :reload(_) and state is :ready
  } else {
    action is not :deliver(:reload(_))
  }

  holds_safely = action is not :hold or (can_become_ready and row.ready is :deliver(_))
  keeps_stop = row.ready is not :deliver(:stop(_))
    or not can_become_ready
    or action is :hold | :deliver(:stop(_))
  reloads_safely and holds_safely and keeps_stop
}

pub data Gaps { all: List<Gap> }

// Fails with every gap that the draft has.
pub fn Draft.checked(self) -> SignalTable {
  // The table is the one that was written.
  claim if succeeds {
    result.rows == @rows
      and result.phrases == @phrases
      and result.timeouts == @timeouts
      and @stop_limit == result.stop_limit
      and (@stop_wait is none or @stop_wait == result.stop_wait)
  }

  // No stop is held for a time that the operator didn't give.
  claim if succeeds and @stop_wait is none {
    every row in @rows {
      if row.ready is :deliver(:stop(_)) {
        row.starting is not :hold and row.reloading is not :hold
      }
    }
  }

  gaps = @row_gaps() + @phrase_gaps() + @timeout_gaps() + @limit_gaps()
  if not gaps.is_empty() { fail Gaps { all: gaps } }

  SignalTable {
    rows: @rows,
    phrases: @phrases,
    timeouts: @timeouts,
    stop_wait: @stop_wait else 0s,  // It's only left out if no stop is ever held.
    stop_limit: @stop_limit else panic("a missing stop-limit is a gap"),
  }
}

pub fn SignalTable.row(self, signal: Signal) -> Row? {
  claim match result {
    some(found) => found.signal == signal and @rows.has(found)
    none => @rows.all(row => row.signal != signal)
  }

  @rows.first_where(row => row.signal == signal)
}

pub fn SignalTable.timeout(self, state: State) -> Timeout? {
  claim match result {
    some(found) => found.state == state and @timeouts.has(found)
    none => @timeouts.all(timeout => timeout.state != state)
  }

  @timeouts.first_where(timeout => timeout.state == state)
}
