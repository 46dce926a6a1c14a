// Runs the real main on a simulated machine, for main.tests, printing.tests, states.tests and
// timeouts.tests. The scripts in test/ use real processes.
import exec { Script, ScriptStep }
import sim
import tasks
import server/scenarios { HostProcess, start_command }
import ./main
import ./signals { Signal }

with scenarios

pub const example: Str = embed "../example/old-service.table"

// Steps for a service that's behind the example's table.
pub const accepting: ScriptStep = :stdout("accepting connections\n")
pub const loaded: ScriptStep = :stdout("configuration loaded\n")
pub const shutting_down: ScriptStep = :stdout("shutting down\n")
pub const hangs: ScriptStep = :sleep(forever)

pub fn example_with_limits(wait: Duration, limit: Duration) -> Text {
  example
    .replace("stop-wait  5s", "stop-wait {wait.ms()}ms")
    .replace("stop-limit 10s", "stop-limit {limit.ms()}ms")
}

// Gives the scene a machine that has this table in the file `rules`. Tasks may resume a little late
// there, unless it's punctual.
pub fn with_table(rules: Str, is_punctual: Bool = false, scene: fn()) {
  if is_punctual { sim.set_max_delay(0ms) }
  scenarios.run(main.main, autostart: false, files: [("rules", rules.bytes)], scene)
}

// Its times count from the service's start, as the wrapper's do.
pub data Run { wrapper: HostProcess, began: MonotonicTime }

// Starts the wrapper in front of a service that takes these steps and exits with `code`, and that
// only KILL can interrupt. `command` is the command line after the table.
pub fn start(steps: List<ScriptStep>, code: Int = 0, command: Str = "service") -> Run {
  Exec.signals.clear()  // The fake outlasts a scene.
  Exec.register("service", Script { steps, code, ignores_signals: true })
  earlier = Exec.calls.size
  wrapper = start_command("run --table rules {command}")

  // Checking a file takes the simulated disk a few milliseconds.
  loop {
    for _ in 0..10 { _ = tasks.sleep(0s) }  // Lets the wrapper do all that it can at this tick.
    if Exec.calls.size > earlier or wrapper.exit_code() is not none { break }
    _ = tasks.sleep(1ms)
  }

  Run { wrapper, began: Clock.monotonic() }
}

pub fn Run.wait_until(self, time: Duration) { _ = tasks.sleep(@began + time - Clock.monotonic()) }

pub fn Run.send_at(self, time: Duration, signal: Signal) {
  @wait_until(time)
  @wrapper.signal(signal)
}

// Returns the lines of the closing log in this text, without its heading or the wrapper's name.
pub fn log_in(text: Str) -> List<Text> {
  text.lines().filter_map(line => line.strip_prefix("sigtrans: "))[1..].map(line => copy line)
}

// Signals, each with its time from the start.
pub type Timeline = List<(Duration, Signal)>

// The service may only be signaled within `slack` of a tick, and the run has to end by the last.
pub data Pace { tick: Duration, ticks: Int, slack: Duration }

// `got` has the signals that the service got at each tick.
pub data Played { got: List<List<Signal>>, exit_code: Int, log: List<Text> }

// Plays a whole run, in which the wrapper is sent these signals, each at a tick.
pub fn play(
  pace: Pace,
  rules: Str,
  steps: List<ScriptStep>,
  sent: Timeline,
  code: Int = 0,
) -> Played {
  var played = Played { got: [], exit_code: 0, log: [] }
  with_table(rules, is_punctual: true, () => {
    run = start(steps, code)
    var seen = 0
    for count in 1..=pace.ticks {
      time = pace.tick * count
      run.wait_until(time - pace.slack)
      expect Exec.signals.size == seen

      run.wait_until(time)
      for (at, signal) in sent {
        if at == time { run.wrapper.signal(signal) }
      }

      run.wait_until(time + pace.slack)
      played.got.push(copy Exec.signals[seen..])
      seen = Exec.signals.size
    }

    played.exit_code = run.wrapper.exit_code() else panic("the wrapper is still running")
    played.log = log_in(run.wrapper.stderr())
  })

  played
}
