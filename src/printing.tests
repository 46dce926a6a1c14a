// Runs the real main on a simulated machine, in front of a service that prints its lines in pieces.
import exec { ScriptStep }
import random
import server/scenarios
import ./outlet { Stream }
import ./signal_table { Phrase, State }
import ./signals { Signal }
import ./simulation { Pace, Played, Timeline, example, play }

with scenarios

const old_service: Text = "{example}\nready -> reloading \"rereading\"\n"

type Step = prints(Stream, Text) | is_sent(Signal)

const step_time = 10ms

// Plays one of these steps at each tick. The service exits at the next, which `got` leaves out.
fn play_steps(rules: Str, steps: [Step]) -> Played {
  var script = List<ScriptStep>(), sent: Timeline = []
  for at, step in steps {
    script.push(:sleep(step_time))
    match step {
      :prints(:output, text) => script.push(:stdout(text))
      :prints(:error, text) => script.push(:stderr(text))
      :is_sent(signal) => sent.push((step_time * (at + 1), signal))
    }
  }

  pace = Pace { tick: step_time, ticks: steps.size + 1, slack: step_time / 2 }
  played = play(pace, rules, script + [:sleep(step_time)], sent)
  expect played.exit_code == 0
  Played { ..played, got: played.got[..steps.size] }
}

fn play_when_ready(rules: Str, steps: List<Step>) -> Played {
  played = play_steps(rules, [says("accepting connections\n")] + steps)
  Played { ..played, got: played.got[1..] }
}

// What became of each signal, without the time of a delivery.
fn Played.outcomes(self) -> List<Text> {
  @log.filter_map(line => {
    outcome = try (try line.strip_prefix("#")).cut_text(": ").1
    copy outcome.cut_text(" at ").0
  })
}

fn says(text: Str) -> Step { :prints(:output, text) }

const hup: Step = :is_sent(:hup)

test "reloads wait for an unfinished line that says the service is reloading" {
  stream = each(Stream.all)
  steps: List<Step> = [
    :prints(stream, "rereading... "),
    hup,
    hup,
    :prints(stream, "done\nconfiguration loaded\n"),
  ]
  played = play_when_ready(old_service, steps)
  expect played.got == [[], [], [], [:hup]]
  expect played.outcomes() == ["delivered as HUP", "merged into #1"]
}

test "a reload that waits for an unfinished line is dropped if the service began to stop" {
  played = play_when_ready(old_service, [says("shutting down... "), hup, says("\n")])
  expect played.got == [[], [], []]
  expect played.outcomes() == ["dropped because the service began to stop"]
}

test "an unfinished line holds up no other signal, and a stop cancels the reload" {
  steps: List<Step> = [says("rereading... "), hup, :is_sent(:usr1), :is_sent(:term)]
  played = play_when_ready(old_service, steps)
  expect played.got == [[], [], [:usr2], [:winch]]
  expect played.outcomes()
    == ["dropped because a stop request canceled it", "delivered as USR2", "delivered as WINCH"]
}

test "a reload doesn't wait for an unfinished line that neither leaves ready nor ends a reload" {
  rules = old_service + "reloading -> stopping \"giving up\"\n"
  text = each("working... ", "accepting connections... ", "giving up... ")
  expect play_when_ready(rules, [says(text), hup]).got == [[], [:hup]]
}

test "text that was printed before a reload doesn't end it" {
  stream = each(Stream.all)
  steps: List<Step> = [
    :prints(stream, "configuration loaded"),
    hup,
    hup,
    :prints(stream, "\n"),
    hup,
  ]
  played = play_when_ready(example, steps)
  expect played.got == [[], [], [], [:hup], []]
  expect played.outcomes()
    == ["delivered as HUP", "merged into #1", "dropped because the service wasn't running"]
}

test "a reload that ends on the line that began it is heard to end" {
  expect play_when_ready(old_service, [says("rereading... configuration loaded\n"), hup]).got
    == [[], [:hup]]

  steps = [says("rereading... "), hup, says("configuration loaded"), says("\n")]
  expect play_when_ready(old_service, steps).got == [[], [], [], [:hup]]
}

test "only the text after the last occurrence of the winning phrase can end a reload" {
  rest = "configuration loaded, rereading\n"
  start = each("", "rereading... ")
  expect play_when_ready(old_service, [says(start + rest), hup, says("configuration loaded\n")]).got
    == [[], [], [:hup]]

  steps = [says("rereading... "), hup, says(rest), says("configuration loaded\n")]
  expect play_when_ready(old_service, steps).got == [[], [], [], [:hup]]
}

test "a phrase inside the winning one doesn't end the reload, but one after it does" {
  rules = old_service + "ready -> reloading \"not ready\"\nreloading -> ready \"ready\"\n"
  expect play_when_ready(rules, [says("not ready\n"), hup]).got == [[], []]
  expect play_when_ready(rules, [says("not ready... ready\n"), hup]).got == [[], [:hup]]
}

test "every line of a write that takes several reads is heard, in order" {
  burst = "accepting connections\n" + "{"x".repeat(99)}\n".repeat(1000)
  expect play_steps(old_service, [hup, says(burst + "rereading\n")]).got == [[], []]
  expect play_steps(old_service, [hup, says(burst)]).got == [[], [:hup]]
}

// What follows compares drawn runs with a plain reading of README.md. The model keeps each line
// whole, and uses none of the wrapper's logic.

const phrases: List<Phrase> = [
  Phrase { from: :starting, to: :ready, text: "up" },
  Phrase { from: :starting, to: :reloading, text: "busy" },
  Phrase { from: :reloading, to: :ready, text: "ok" },
  Phrase { from: :reloading, to: :starting, text: "down" },
  Phrase { from: :ready, to: :reloading, text: "not ok" },
  Phrase { from: :ready, to: :stopping, text: "bye" },
  Phrase { from: :ready, to: :starting, text: "down" },
  Phrase { from: :ready, to: :reloading, text: "busy" },
]

fn drawn_table() -> Text {
  lines = phrases.map(phrase => "{phrase.from} -> {phrase.to} \"{phrase.text}\"")
  """
    HUP  | hold       | reload HUP | hold       | drop
    TERM | hold       | stop WINCH | hold       | merge
    INT  | stop WINCH | stop WINCH | stop WINCH | merge
    USR1 | send USR2  | send USR2  | send USR2  | send USR2
    {lines.join("\n")}
    stop-wait 1m
    stop-limit 2m
    """
}

// Stopping is rare, since nothing comes after it.
fn draw_word(edit rng: random.Rng) -> Str {
  if rng.below(100) == 0 { return "bye" }
  words = ["\n", "\n", "up\n", "ok\n", "ok\n", "up", "ok", "not ok", "busy", "down", "... "]
  words[rng.below(words.size)]
}

// Each stream's words are cut into pieces at any byte, and signals come between the pieces.
fn draw_steps(edit rng: random.Rng) -> List<Step> {
  var steps = List<Step>(), unprinted: List<Text> = ["", ""]
  for _ in 0..100 {
    match rng.below(200) {
      0 => steps.push(:is_sent(:term))
      1..=5 => steps.push(:is_sent(:usr1))
      6..=50 => steps.push(hup)
      else => {
        stream: Stream = if rng.below(4) == 0 { :error } else { :output }
        edit text = unprinted[Int(stream)]
        size = 1 + rng.below(12)
        while text.size < size { text.add(draw_word(edit rng)) }
        steps.push(:prints(stream, copy text[..size]))
        text = copy text[size..]
      }
    }
  }

  steps
}

type Model {
  state: State = :starting,
  unfinished: List<Text> = ["", ""],
  is_reload_held: Bool = false,
  is_stop_requested: Bool = false,
  // The steps after which each state is taken as ready, if it has a timeout.
  timeouts: Map<State, Int> = Map(),
  steps_in_state: Int = 0,
}

fn Model.move_to(edit self, state: State) {
  @state = state
  @steps_in_state = 0
}

fn winner(state: State, line: Str) -> Phrase? {
  phrases.first_where(phrase => phrase.from == state and line.contains(phrase.text))
}

fn Model.hear(edit self, line: Str) {
  phrase = winner(@state, line) else return
  @move_to(phrase.to)
  if phrase.from is :ready and phrase.to is :reloading | :starting {
    after = line.split_text(phrase.text).last() else panic("a split has at least one part")
    if winner(@state, after) is some(second) { @move_to(second.to) }
  }
}

// Returns what the service should get in this step.
fn Model.follow(edit self, step: Step) -> List<Signal> {
  @steps_in_state += 1
  got = @take_in(step) + @release()
  if @timeouts.get(@state) is some(limit) and @steps_in_state >= limit { @move_to(:ready) }
  got + @release()
}

fn Model.take_in(edit self, step: Step) -> List<Signal> {
  match step {
    :prints(stream, piece) => {
      text = @unfinished[Int(stream)] + piece
      lines = text.split('\n').list()
      for line in lines[..lines.size - 1] { @hear(line) }
      @unfinished[Int(stream)] = lines[lines.size - 1]
    }
    :is_sent(:hup) => @is_reload_held = true
    :is_sent(:term) => @is_stop_requested = true
    :is_sent(_) => return [:usr2]
  }

  []
}

fn Model.release(edit self) -> List<Signal> {
  if @state is not :ready { return [] }
  if @is_stop_requested {
    @move_to(:stopping)
    return [:winch]
  }

  if not @is_reload_held or @unfinished.any(line => winner(:ready, line) is not none) { return [] }
  if @unfinished.any(line => line.contains("ok")) { return [] }  // That would end the reload.
  @is_reload_held = false
  @move_to(:reloading)
  [:hup]
}

test "each signal is sent just when it's safe, wherever the output is cut" (seed: Int) {
  var rng = random.new(seed), model = Model {}
  steps = draw_steps(edit rng)
  got = play_steps(drawn_table(), steps).got
  for at, step in steps { expect (at, got[at]) == (at, model.follow(step)) }
}

test "timeouts release just the signals that they should, wherever the output is cut" (seed: Int) {
  var rng = random.new(seed), model = Model {}, rules = drawn_table()
  for state in [State.starting, :reloading] {
    count = 1 + rng.below(8)
    model.timeouts[state] = count

    // It's a little longer than its steps, so that it never ties with the last of them.
    rules.add("\ntimeout {state} {(step_time * count + 10us).micros()}us ready")
  }

  steps = draw_steps(edit rng)
  got = play_steps(rules, steps).got
  for at, step in steps { expect (at, got[at]) == (at, model.follow(step)) }
}
