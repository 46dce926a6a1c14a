// Runs the real main on a simulated machine, in front of a service that prints its lines in pieces.
import exec { Script, ScriptStep }
import sim
import tasks
import server/scenarios { start_command }
import ./backlog { Stream }
import ./main
import ./signals { Signal }

with scenarios

const example: Str = embed "../example/old-service.table"
const old_service: Text = "{example}\nready -> reloading \"rereading\"\n"

type Step = prints(Stream, Text) | is_sent(Signal)

// `got` has the signals that the service got in each step, and `outcomes` those in the closing log.
data Played { got: List<List<Signal>>, outcomes: List<Text> }

const step_time = 10ms

fn script_for(steps: [Step]) -> Script {
  var script = Script { ignores_signals: true }
  for step in steps {
    script.steps.push(:sleep(step_time))
    match step {
      :prints(:output, text) => script.steps.push(:stdout(text))
      :prints(:error, text) => script.steps.push(:stderr(text))
      :is_sent(_) => {}
    }
  }

  script.steps.push(:sleep(step_time))
  script
}

// The service takes these steps from its start, and then exits.
fn play(rules: Str, steps: [Step]) -> Played {
  sim.set_max_delay(0ms)
  var played = Played { got: [], outcomes: [] }
  scenarios.run(main.main, autostart: false, files: [("rules", rules.bytes)], () => {
    Exec.register("service", script_for(steps))
    wrapper = start_command("run --table rules service")
    _ = tasks.sleep(step_time / 2)
    for step in steps {
      earlier = Exec.signals.size
      _ = tasks.sleep(step_time / 2)
      if step is :is_sent(signal) { wrapper.signal(signal) }
      _ = tasks.sleep(step_time / 2)
      played.got.push(copy Exec.signals[earlier..])
    }

    expect wrapper.wait_for_exit(1s) == 0
    played.outcomes = wrapper.stderr().lines().filter_map(outcome_in)
  })

  played
}

// Leaves out the time of a delivery.
fn outcome_in(line: Str) -> Text? {
  outcome = try (try line.strip_prefix("sigtrans: #")).cut_text(": ").1
  outcome.cut_text(" at ").0
}

fn play_when_ready(rules: Str, steps: List<Step>) -> Played {
  played = play(rules, [says("accepting connections\n")] + steps)
  Played { ..played, got: played.got[1..] }
}

fn says(text: Str) -> Step { :prints(:output, text) }

const hup: Step = :is_sent(:hup)

test "reloads wait for an unfinished line that says the service is reloading" {
  stream = each(Stream.all)
  steps: List<Step> = [
    :prints(stream, "rereading... "),
    hup,
    hup,
    :prints(stream, "done\nconfiguration loaded\n"),
  ]
  expect play_when_ready(old_service, steps)
    == Played { got: [[], [], [], [:hup]], outcomes: ["delivered as HUP", "merged into #1"] }
}

test "a reload that waits for an unfinished line is dropped if the service began to stop" {
  expect play_when_ready(old_service, [says("shutting down... "), hup, says("\n")])
    == Played { got: [[], [], []], outcomes: ["dropped because the service began to stop"] }
}

test "an unfinished line holds up no other signal, and a stop cancels the reload" {
  steps: List<Step> = [says("rereading... "), hup, :is_sent(:usr1), :is_sent(:term)]
  expect play_when_ready(old_service, steps) == Played {
    got: [[], [], [:usr2], [:winch]],
    outcomes: [
      "dropped because a stop request canceled it",
      "delivered as USR2",
      "delivered as WINCH",
    ],
  }
}

test "a reload doesn't wait for an unfinished line with no phrase that leads out of ready" {
  text = each("working... ", "configuration loaded... ")
  expect play_when_ready(old_service, [says(text), hup]).got == [[], [:hup]]
}
