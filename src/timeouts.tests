// Runs the real main with timeouts on a simulated machine. test/timeouts.py has the cases that need
// a suspended wrapper, and test/stalled_hearing.py those with a stalled reader.
import exec { ScriptStep }
import server/scenarios { run_command }
import ./simulation {
  Pace, Played, Timeline, accepting, example_with_limits, hangs, loaded, play, shutting_down,
  with_table,
}

with scenarios

const base: Text = example_with_limits(wait: 1s, limit: 2s)
const pace = Pace { tick: 100ms, ticks: 60, slack: 1ms }

fn Played.timeline(self) -> Timeline {
  var timeline: Timeline = []
  for at, signals in @got {
    timeline.append(signals.map(signal => (pace.tick * (at + 1), signal)))
  }

  timeline
}

fn Played.timeouts(self) -> List<Text> { @log.filter(line => line.contains(" timed out at ")) }

test "a service that prints nothing is reloaded and stopped by timeouts alone" {
  rules = base.lines().filter(line => not line.contains("->")).join("\n")
    + "\ntimeout starting 1s ready\ntimeout reloading 1s ready"
  sent: Timeline = [(200ms, :hup), (400ms, :hup), (1.5s, :hup), (3.5s, :term)]
  played = play(pace, rules, [:sleep(3.51s)], sent)
  expect played.timeline() == [(1s, :hup), (2s, :hup), (3.5s, :winch)] and played.exit_code == 0
  expect played.log == [
    "#1 HUP at 0.200s while starting: delivered as HUP at 1.000s",
    "#2 HUP at 0.400s while starting: merged into #1",
    "starting timed out at 1.000s: taken as ready",
    "#3 HUP at 1.500s while reloading: delivered as HUP at 2.000s",
    "reloading timed out at 2.000s: taken as ready",
    "reloading timed out at 3.000s: taken as ready",
    "#4 TERM at 3.500s while ready: delivered as WINCH at 3.500s",
    "4 received: 3 delivered, 1 merged, 0 dropped",
    "the service exited with code 0",
  ]
}

test "a service that never gets ready is given up on, whatever else it prints" {
  rules = base + "timeout starting 1s stop WINCH"
  warming = List.filled(50, 0).flat_map(_ => [ScriptStep.stdout("warming up\n"), :sleep(100ms)])
  played = play(pace, rules, warming, [(500ms, :hup), (2s, :term)])
  expect played.timeline() == [(1s, :winch), (3s, :kill)] and played.exit_code == 124
  expect played.log == [
    "#1 HUP at 0.500s while starting: dropped because the service timed out",
    "starting timed out at 1.000s: sent WINCH",
    "#2 TERM at 2.000s while stopping: merged into the stop under way",
    "2 received: 0 delivered, 1 merged, 1 dropped",
    "the stop limit ran out",
    "the service was ended by KILL",
  ]

  obeyed = play(pace, rules, [:sleep(1.01s)], [(500ms, :hup)])
  expect obeyed.timeline() == [(1s, :winch)] and obeyed.exit_code == 124
  expect obeyed.log.last() == "the service exited with code 0"
}

test "each reload has its own time, even if the service is only ready for an instant" {
  rules = base + "timeout reloading 1s stop WINCH"
  first: List<ScriptStep> = [accepting, :sleep(1.2s), loaded]
  sent: Timeline = [(500ms, :hup), (800ms, :hup)]

  in_time = play(pace, rules, first + [:sleep(700ms), loaded, :sleep(2s)], sent)
  expect in_time.timeline() == [(500ms, :hup), (1.2s, :hup)]
  expect in_time.timeouts() == [] and in_time.exit_code == 0

  expect play(pace, rules, first + [hangs], sent).timeline()
    == [(500ms, :hup), (1.2s, :hup), (2.2s, :winch), (4.2s, :kill)]
}

test "after a stop request, only a ready timeout fires" {
  sent: Timeline = [(200ms, :hup), (500ms, :term)]
  waited = play(pace, base + "timeout starting 1s stop QUIT", [:sleep(1.51s)], sent, code: 3)
  expect waited.timeline() == [(1.5s, :winch)] and waited.timeouts() == [] and waited.exit_code == 3

  released = play(pace, base + "timeout starting 1s ready", [:sleep(1.01s)], sent, code: 3)
  expect released.timeline() == [(1s, :winch)] and released.exit_code == 3
  expect released.timeouts() == ["starting timed out at 1.000s: taken as ready"]
}

test "a later timeout doesn't delay a held stop" {
  rules = base + "timeout starting 5s {each("ready", "stop QUIT")}"
  played = play(pace, rules, [hangs], [(500ms, :term)])
  expect played.timeline() == [(1.5s, :winch), (2.5s, :kill)] and played.timeouts() == []
}

test "a service that hangs in a stop of its own is ended, unless a stop is requested" {
  rules = base + "timeout stopping 1s stop KILL"
  steps: List<ScriptStep> = [accepting, :sleep(500ms), shutting_down, hangs]
  alone = play(pace, rules, steps, [])
  expect alone.timeline() == [(1.5s, :kill)] and alone.exit_code == 124

  asked = play(pace, rules, steps, [(1s, :term)])
  expect asked.timeline() == [(3s, :kill)] and asked.timeouts() == [] and asked.exit_code == 137
}

test "nothing times out once the service has ended" {
  rules = base + "timeout starting 1s {each("ready", "stop WINCH")}"
  played = play(pace, rules, [:sleep(999ms)], [], code: 3)
  expect played.timeline() == [] and played.timeouts() == [] and played.exit_code == 3
}

test "an unfinished line neither starts nor delays a timeout" {
  rules = base + "timeout starting 1s stop WINCH\ntimeout stopping 1s stop KILL"
  expect play(pace, rules, [:stdout("accepting connections"), :sleep(2s)], []).timeline()
    == [(1s, :winch)]
  expect play(pace, rules, [accepting, :stdout("shutting down"), :sleep(2s)], []).timeline() == []
}

test "a table with a bad timeout is refused, and starts nothing" {
  rules = each(
    base + "timeout starting 1s",
    base + "timeout ready 1s stop WINCH",
    base + "timeout starting 0s ready",
    base + "timeout stopping 1s ready",
    base + "timeout reloading 1s stop HUP",
    base + "timeout starting 1s ready\ntimeout starting 2s stop WINCH",
    base.replace("starting  ->", "#") + "timeout starting 1s stop WINCH",
  )
  with_table(rules, () => {
    expect run_command("check rules").exit_code == 2
    expect run_command("run --table rules service").exit_code == 2 and Exec.calls == []
  })
}
