// Compares the check and the translator with a plain reading of README.md and NOTES.md, for tables
// of any shape. The model uses none of their logic, so don't have it call theirs.
import random
import ./fake_service { FakeService }
import ./ledger { DropReason, Effect, Firing, Outcome }
import ./phrases { Scanner }
import ./signal_table { Action, Delivery, Draft, Phrase, Remedy, Row, State, Timeout }
import ./signals { Signal }
import ./state_queue { Change, PendingUpdates, StateQueue, Update }
import ./translator { Service, Translator }

const stop_wait = 2s
const stop_limit = 4s

// There are two of each kind of delivery, so that held signals may or may not be for the same
// thing.
const reloads: List<Action> = [:deliver(:reload(:hup)), :deliver(:reload(:rt1))]
const stops: List<Action> = [:deliver(:stop(:winch)), :deliver(:stop(:quit))]
const sends: List<Action> = [:deliver(:send(:alrm)), :deliver(:send(:winch))]
const when_ready: List<Action> = reloads + stops + sends + [:drop]

// The actions that README.md allows in one of the other columns, given the ready column.
fn allowed(ready: Action, state: State) -> List<Action> {
  holds: List<Action> = if ready is :drop or state is :stopping { [] } else { [:hold] }
  if stops.has(ready) and state is not :stopping { return holds + stops }

  can_merge = if state is :stopping {
    stops.has(ready)
  } else {
    state is :reloading and reloads.has(ready)
  }

  merges: List<Action> = if can_merge { [:merge] } else { [] }
  holds + merges + [:drop] + sends + stops
}

// Every change of state that a phrase can mark. The first two are the ones that a table needs.
const changes: List<(State, State)> = [
  (:starting, :ready),
  (:reloading, :ready),
  (:ready, :reloading),
  (:ready, :starting),
  (:reloading, :starting),
  (:starting, :reloading),
  (:starting, :stopping),
  (:ready, :stopping),
  (:reloading, :stopping),
]

fn wording(change: (State, State)) -> Text { "{change.0} to {change.1}" }

fn draft_with(rows: List<Row>) -> Draft {
  phrases = changes.map(((from, to)) => Phrase { from, to, text: wording((from, to)) })
  Draft { rows, phrases, stop_wait, stop_limit }
}

const required_rows: List<Row> = [Signal.hup, :int, :term].map(signal => {
  Row { signal, starting: stops[0], ready: stops[0], reloading: stops[0], stopping: stops[0] }
})

fn is_accepted(draft: Draft) -> Bool {
  _ = draft.checked() catch _ { return false }
  true
}

test "the check accepts just the rows that the README allows" {
  actions = when_ready + [:hold, :merge]
  ready = each(actions)
  for starting in actions {
    for reloading in actions {
      for stopping in actions {
        row = Row { signal: :usr1, starting, ready, reloading, stopping }
        expect is_accepted(draft_with(required_rows + [row]))
          == (when_ready.has(ready)
            and allowed(ready, :starting).has(starting)
            and allowed(ready, :reloading).has(reloading)
            and allowed(ready, :stopping).has(stopping))
      }
    }
  }
}

// With so few letters, phrases often contain each other.
const wordings: List<Text> = ["a", "b", "ab", "ba", "aba", "bab"]

test "the check accepts phrases just when printing each would do what it says" (seed: Int) {
  var rng = random.new(seed), chosen = changes[..2] + changes.filter(_ => rng.below(3) == 0)
  rng.shuffle(edit chosen)
  phrases =
    chosen.map(((from, to)) => Phrase { from, to, text: wordings[rng.below(wordings.size)] })

  works = phrases.all(printed => {
    heard =
      phrases.filter(phrase => phrase.from == printed.from and printed.text.contains(phrase.text))
    heard[0].to == printed.to
  })

  expect is_accepted(Draft { rows: required_rows, phrases, stop_limit }) == works
}

const listed: List<Signal> = [:term, :hup, :int, :usr1, :usr2]

// Favors the early choices, which are those that keep a service going and its signals held.
fn pick<T: Copy>(edit rng: random.Rng, choices: [T]) -> T {
  choices[min(rng.below(choices.size), rng.below(choices.size))]
}

fn random_rows(edit rng: random.Rng) -> List<Row> {
  listed.map(signal => {
    ready = pick(edit rng, if signal is :term { stops } else { reloads + sends + stops + [:drop] })
    Row {
      signal,
      starting: pick(edit rng, allowed(ready, :starting)),
      ready,
      reloading: pick(edit rng, allowed(ready, :reloading)),
      stopping: pick(edit rng, allowed(ready, :stopping)),
    }
  })
}

// Half of the tables have none.
fn random_timeouts(edit rng: random.Rng) -> List<Timeout> {
  if rng.below(2) == 0 { return [] }
  [State.starting, :reloading, :stopping].filter(_ => rng.below(4) > 0).map(state => {
    remedy: Remedy = if state is :stopping or rng.below(3) == 0 { :stop(:pwr) } else { :ready }
    Timeout { state, length: 1s * (1 + rng.below(4)), remedy }
  })
}

// A signal that's still held has no outcome.
type Request { wanted: Delivery? = none, outcome: Outcome? = none }

type Model {
  rows: List<Row>,
  timeouts: List<Timeout>,
  state: State = :starting,
  time_in_state: Duration = 0s,
  firings: List<Firing> = [],
  changes: List<Change> = [Change { state: :starting, at: 0s }],
  now: Duration = 0s,
  first_stop: Duration? = none,
  requests: List<Request> = [],
  sent: List<Signal> = [],
  is_killed: Bool = false,
  has_ended: Bool = false,
  refuses: Bool = false,
  is_behind: Bool = false,
  unfinished: List<Size> = [],
}

fn Model.move_to(edit self, state: State) {
  if state == @state { return }
  @state = state
  @time_in_state = 0s
  @changes.push(Change { state, at: @now })
}

fn Model.send(edit self, delivery: Delivery) -> Outcome {
  if @refuses { return :dropped(:not_sent) }
  (signal, state) = match delivery {
    :send(signal) => (signal, @state)
    :reload(signal) => (signal, State.reloading)
    :stop(signal) => (signal, State.stopping)
  }

  @sent.push(signal)
  @move_to(state)
  :delivered(signal, @now)
}

fn Model.drop_held(edit self, reason: DropReason) {
  for edit request in @requests { request.outcome = request.outcome else :dropped(reason) }
}

fn Model.decide(edit self, signal: Signal) -> Request {
  row = @rows.first_where(row => row.signal == signal)
    else return Request { outcome: :dropped(:unlisted) }
  cell = [row.starting, row.ready, row.reloading, row.stopping][Int(@state)]
  if @first_stop is none and (stops.has(row.ready) or stops.has(cell)) {
    @first_stop = @now
    @drop_held(:canceled_by_stop)
  }

  if @has_ended { return Request { outcome: :dropped(:service_ended) } }
  match cell {
    :drop => Request { outcome: :dropped(:by_table) }
    :merge if @state is :stopping => Request { outcome: :merged(:stop_under_way) }
    :merge => Request { outcome: :merged(:reload_under_way) }
    :deliver(delivery) if not reloads.has(cell) => Request { outcome: @send(delivery) }
    else => @hold(row.ready)
  }
}

fn Model.hold(self, ready: Action) -> Request {
  :deliver(wanted) = ready else panic("only what's delivered is held")
  if @first_stop is not none and not stops.has(ready) {
    return Request { outcome: :dropped(:canceled_by_stop) }
  }

  earlier = @requests.find_where(other => {
    other.outcome is none and (stops.has(ready) or other.wanted == wanted)
  })

  if earlier is some(at) { Request { outcome: :merged(:held(at + 1)) } } else { Request { wanted } }
}

fn Model.winner(self, line: Str) -> (State, State)? {
  changes.first_where(change => change.0 == @state and line.contains(wording(change)))
}

fn Model.hear(edit self, line: Str) {
  change = @winner(line) else return
  @move_to(change.1)
  if change is (:ready, :reloading | :starting) {
    after = line.split_text(wording(change)).last() else panic("a split has at least one part")
    if @winner(after) is some(second) { @move_to(second.1) }
  }
}

fn Model.has_waited(self, limit: Duration) -> Bool {
  @first_stop is some(at) and @now - at >= limit
}

fn Model.time_out(edit self) {
  state = @state
  timeout = @timeouts.first_where(each => each.state == state) else return
  if @has_ended or @is_behind or @time_in_state < timeout.length { return }

  var effect = Effect.taken_as_ready
  if timeout.remedy is :stop(signal) {
    if @first_stop is not none { return }
    @first_stop = @now
    @drop_held(:timed_out)
    _ = @send(:stop(signal))
    effect = if @refuses { :not_sent(signal) } else { :sent(signal) }
  } else {
    @move_to(:ready)
  }

  if @state != state { @changes[@changes.size - 1].by_timeout = true }
  @firings.push(Firing { state, at: @now, effect })
}

fn Model.release(edit self) {
  @time_out()
  is_in_doubt = @is_behind
    or @unfinished.any(
      index => changes[index].0 is :ready or changes[index] == (:reloading, :ready)
    )
  for at in 0..@requests.size {
    Request { wanted: some(wanted), outcome: none } = @requests[at] else continue
    if @state is :stopping {
      @requests[at].outcome = if wanted is :stop(_) {
        :merged(:stop_under_way)
      } else {
        :dropped(:service_stopping)
      }
    } else if @has_waited(stop_wait)
        or (@state is :ready and not (is_in_doubt and wanted is :reload(_))) {
      outcome = @send(wanted)
      @requests[at].outcome = outcome
    } else {
      break
    }
  }

  if @has_waited(stop_limit) and not @has_ended { @is_killed = true }
}

// Ends a round as the real loop does.
fn act(edit wrapper: Translator, model: Model) {
  wrapper.time_out(model.now, model.now, model.is_behind)
  wrapper.advance(model.now, model.is_behind, model.unfinished)
}

// Plays one long history on both, and returns the translator as it ended.
fn play(seed: Int) -> Translator {
  var rng = random.new(seed)
  rows = random_rows(edit rng)
  timeouts = random_timeouts(edit rng)
  var wrapper = Translator.new(Draft { ..draft_with(rows), timeouts }.checked())
  var model = Model { rows, timeouts }
  var service = FakeService {}, scanner = Scanner.new(changes.map(wording))

  with Service = edit service, StateQueue = PendingUpdates.new() {
    var reported = List<Update>()
    for _ in 0..60 {
      match rng.below(100) {
        0..=34 => {
          signal = pick(edit rng, (listed + [:pwr]).filter(kind => kind != :term) + [:term])
          request = model.decide(signal)
          model.requests.push(request)
          wrapper.receive(signal, model.now)
        }
        35..=59 => {
          var said = List<Text>()
          for index, change in changes {
            if rng.below(if index < 2 { 2 } else if index < 6 { 6 } else { 40 }) == 0 {
              said.push(wording(change))
            }
          }

          rng.shuffle(edit said)
          text = said.join(if rng.below(2) == 0 { "" } else { "... " })
          model.hear(text)
          for line in scanner.scan("{text}\n") { wrapper.hear(line, model.now) }
        }
        60..=94 => {
          model.is_behind = rng.below(5) == 0
          model.unfinished = List.filled_by(rng.below(3), _ => rng.below(changes.size))
          model.release()
          act(edit wrapper, model)

          // The model looks at the time every second, and the real loop only at its deadlines.
          for _ in 0..rng.below(3) {
            model.now += 1s
            model.time_in_state += 1s
            model.release()
            deadlines = [wrapper.next_deadline(), wrapper.timeout_time()]
            if deadlines.any(each => each is some(deadline) and deadline <= model.now) {
              act(edit wrapper, model)
            }
          }
        }
        95..=98 => {
          model.refuses = not model.refuses
          Service.refuses = model.refuses
        }
        else => {
          model.drop_held(:service_ended)
          model.has_ended = true
          wrapper.end()
        }
      }

      expect wrapper.state == model.state and Service.got == model.sent
      reported.append(StateQueue.take_all() else [])
      expect reported == model.changes.map(change => Update.entered(change))
      expect wrapper.firings == model.firings
      expect Service.kills == if model.is_killed { 1 } else { 0 }
    }
  }

  wrapper.end()
  model.drop_held(:service_ended)
  expect wrapper.ledger.entries().map(entry => some(entry.outcome))
    == model.requests.map(request => request.outcome)
  wrapper
}

test "any history on any table goes as the model says" (seed: Int) { _ = play(seed) }

test "the histories reach every outcome and effect, and a stop that's sent while stopping" {
  var outcomes = List<Outcome>(), effects = List<Effect>(), has_second_stop = false
  for seed in 0..500 {
    wrapper = play(seed)
    effects.append(wrapper.firings.map(firing => firing.effect))
    for entry in wrapper.ledger.entries() {
      outcomes.push(entry.outcome)
      if entry.arrival.state is :stopping and entry.outcome is :delivered(:quit, _) {
        has_second_stop = true
      }
    }
  }

  expect has_second_stop and DropReason.all.all(reason => outcomes.has(:dropped(reason)))
  expect [Effect.taken_as_ready, :sent(:pwr), :not_sent(:pwr)].all(effect => effects.has(effect))
  expect outcomes.has(:merged(:reload_under_way)) and outcomes.has(:merged(:stop_under_way))
  expect outcomes.any(outcome => outcome is :merged(:held(_)))
  expect [Signal.hup, :rt1].all(
    kind => outcomes.any(outcome => outcome is :delivered(sent, _) and sent == kind)
  )
}
