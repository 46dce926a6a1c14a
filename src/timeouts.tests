// Runs the real main with timeouts on a simulated machine. test/timeouts.py has the cases that need
// a stalled reader or a suspended wrapper.
import exec { Script, ScriptStep }
import sim
import tasks
import server/scenarios { run_command, start_command }
import ./main
import ./signals { Signal }

with scenarios

const example: Str = embed "../example/old-service.table"

const base: Text =
  example.replace("stop-wait  5s", "stop-wait 1s").replace("stop-limit 10s", "stop-limit 2s")

// Signals, each with its time from the start.
type Timeline = List<(Duration, Signal)>

// `log` is the closing log after its heading, without the wrapper's name.
data Played { got: Timeline, exit_code: Int, log: List<Text> }

const tick = 100ms

// Everything has to happen at a tick, to within a millisecond.
fn play(rules: Str, steps: List<ScriptStep>, sent: Timeline, code: Int = 0) -> Played {
  sim.set_max_delay(0ms)
  var played = Played { got: [], exit_code: 0, log: [] }
  scenarios.run(main.main, autostart: false, files: [("rules", rules.bytes)], () => {
    Exec.signals.clear()  // The fake outlasts a scene.
    Exec.register("service", Script { steps, code, ignores_signals: true })
    wrapper = start_command("run --table rules service")
    began = Clock.monotonic()
    for count in 1..=60 {
      time = tick * count
      _ = tasks.sleep(began + time - 1ms - Clock.monotonic())
      expect Exec.signals.size == played.got.size

      _ = tasks.sleep(1ms)
      for (at, signal) in sent {
        if at == time { wrapper.signal(signal) }
      }

      _ = tasks.sleep(1ms)
      played.got.append(Exec.signals[played.got.size..].map(signal => (time, signal)))
    }

    played.exit_code = wrapper.exit_code() else panic("the wrapper is still running")
    played.log = wrapper.stderr()
      .lines()
      .filter_map(line => line.strip_prefix("sigtrans: "))[1..]
      .map(line => copy line)
  })

  played
}

fn Played.timeouts(self) -> List<Text> { @log.filter(line => line.contains(" timed out at ")) }

const accepting: ScriptStep = :stdout("accepting connections\n")
const loaded: ScriptStep = :stdout("configuration loaded\n")
const hangs: ScriptStep = :sleep(1h)

test "a service that prints nothing is reloaded and stopped by timeouts alone" {
  rules = base.lines().filter(line => not line.contains("->")).join("\n")
    + "\ntimeout starting 1s ready\ntimeout reloading 1s ready"
  sent: Timeline = [(200ms, :hup), (400ms, :hup), (1.5s, :hup), (3.5s, :term)]
  expect play(rules, [:sleep(3.51s)], sent) == Played {
    got: [(1s, :hup), (2s, :hup), (3.5s, :winch)],
    exit_code: 0,
    log: [
      "#1 HUP at 0.200s while starting: delivered as HUP at 1.000s",
      "#2 HUP at 0.400s while starting: merged into #1",
      "starting timed out at 1.000s: taken as ready",
      "#3 HUP at 1.500s while reloading: delivered as HUP at 2.000s",
      "reloading timed out at 2.000s: taken as ready",
      "reloading timed out at 3.000s: taken as ready",
      "#4 TERM at 3.500s while ready: delivered as WINCH at 3.500s",
      "4 received: 3 delivered, 1 merged, 0 dropped",
      "the service exited with code 0",
    ],
  }
}

test "a service that never gets ready is given up on, whatever else it prints" {
  rules = base + "timeout starting 1s stop WINCH"
  warming = List.filled(50, 0).flat_map(_ => [ScriptStep.stdout("warming up\n"), :sleep(100ms)])
  expect play(rules, warming, [(500ms, :hup), (2s, :term)]) == Played {
    got: [(1s, :winch), (3s, :kill)],
    exit_code: 124,
    log: [
      "#1 HUP at 0.500s while starting: dropped because the service timed out",
      "starting timed out at 1.000s: sent WINCH",
      "#2 TERM at 2.000s while stopping: merged into the stop under way",
      "2 received: 0 delivered, 1 merged, 1 dropped",
      "the stop limit ran out",
      "the service was ended by KILL",
    ],
  }

  obeyed = play(rules, [:sleep(1.01s)], [(500ms, :hup)])
  expect obeyed.got == [(1s, :winch)] and obeyed.exit_code == 124
  expect obeyed.log.last() == "the service exited with code 0"
}

test "each reload has its own time, even if the service is only ready for an instant" {
  rules = base + "timeout reloading 1s stop WINCH"
  first: List<ScriptStep> = [accepting, :sleep(1.2s), loaded]
  sent: Timeline = [(500ms, :hup), (800ms, :hup)]

  in_time = play(rules, first + [:sleep(700ms), loaded, :sleep(2s)], sent)
  expect in_time.got == [(500ms, :hup), (1.2s, :hup)]
  expect in_time.timeouts() == [] and in_time.exit_code == 0

  expect play(rules, first + [hangs], sent).got
    == [(500ms, :hup), (1.2s, :hup), (2.2s, :winch), (4.2s, :kill)]
}

test "after a stop request, only a ready timeout fires" {
  sent: Timeline = [(200ms, :hup), (500ms, :term)]
  waited = play(base + "timeout starting 1s stop QUIT", [:sleep(1.51s)], sent, code: 3)
  expect waited.got == [(1.5s, :winch)] and waited.timeouts() == [] and waited.exit_code == 3

  released = play(base + "timeout starting 1s ready", [:sleep(1.01s)], sent, code: 3)
  expect released.got == [(1s, :winch)] and released.exit_code == 3
  expect released.timeouts() == ["starting timed out at 1.000s: taken as ready"]
}

test "a later timeout doesn't delay a held stop" {
  rules = base + "timeout starting 5s {each("ready", "stop QUIT")}"
  played = play(rules, [hangs], [(500ms, :term)])
  expect played.got == [(1.5s, :winch), (2.5s, :kill)] and played.timeouts() == []
}

test "a service that hangs in a stop of its own is ended, unless a stop is requested" {
  rules = base + "timeout stopping 1s stop KILL"
  steps: List<ScriptStep> = [accepting, :sleep(500ms), :stdout("shutting down\n"), hangs]
  alone = play(rules, steps, [])
  expect alone.got == [(1.5s, :kill)] and alone.exit_code == 124

  asked = play(rules, steps, [(1s, :term)])
  expect asked.got == [(3s, :kill)] and asked.timeouts() == [] and asked.exit_code == 137
}

test "nothing times out once the service has ended" {
  rules = base + "timeout starting 1s {each("ready", "stop WINCH")}"
  played = play(rules, [:sleep(999ms)], [], code: 3)
  expect played.got == [] and played.timeouts() == [] and played.exit_code == 3
}

test "an unfinished line neither starts nor delays a timeout" {
  rules = base + "timeout starting 1s stop WINCH\ntimeout stopping 1s stop KILL"
  expect play(rules, [:stdout("accepting connections"), :sleep(2s)], []).got == [(1s, :winch)]
  expect play(rules, [accepting, :stdout("shutting down"), :sleep(2s)], []).got == []
}

test "a table with a bad timeout is refused, and starts nothing" {
  rules = each(
    base + "timeout starting 1s",
    base + "timeout ready 1s stop WINCH",
    base + "timeout starting 0s ready",
    base + "timeout stopping 1s ready",
    base + "timeout reloading 1s stop HUP",
    base + "timeout starting 1s ready\ntimeout starting 2s stop WINCH",
    base.replace("starting  ->", "#") + "timeout starting 1s stop WINCH",
  )
  scenarios.run(main.main, autostart: false, files: [("rules", rules.bytes)], () => {
    expect run_command("check rules").exit_code == 2
    expect run_command("run --table rules service").exit_code == 2 and Exec.calls == []
  })
}
