// These tests run the real main on a simulated machine. The scripts in test/ use real processes.
import exec { Script, ScriptStep }
import random
import sim
import tasks
import unix { SignalKind }
import server/scenarios {
  CommandResult, HostProcess, main_host, read_file, run_command, start_command,
}

const example: Str = embed "../example/old-service.table"

with scenarios

fn with_tables(scene: fn()) {
  gappy = example.replace("\nINT", "\n#INT").replace("reloading ->", "#")
  scenarios.run(
    main,
    autostart: false,
    files: [("good", example.bytes), ("gappy", gappy.bytes)],
    scene,
  )
}

test "check passes a complete table, and lists the gaps in another" {
  with_tables(() => {
    expect run_command("check good") == CommandResult { stdout: "good: no gaps\n" }
    expect run_command("check gappy") == CommandResult {
      exit_code: 2,
      stderr: "sigtrans: gappy: INT needs a row\n"
        + "sigtrans: gappy: no phrase leads from reloading to ready\n",
    }

    expect run_command("check absent")
      == CommandResult { exit_code: 2, stderr: "sigtrans: \"absent\": no such file or folder\n" }
  })
}

// The service is ready after 3 s, says that it has reloaded after 6 s, and exits after a minute.
fn start_service(ready_after: Duration = 3s, options: Str = "") -> HostProcess {
  steps: List<ScriptStep> = [
    :sleep(ready_after),
    :stdout("accepting connections\n"),
    :sleep(3s),
    :stderr("configuration loaded\n"),
    :sleep(1m),
  ]
  Exec.register("service", Script { steps, code: 7, ignores_signals: true })
  wrapper = start_command("run --table good {options} service --port 80")
  _ = tasks.sleep(1s)
  wrapper
}

fn send(wrapper: HostProcess, incoming: [SignalKind]) {
  for signal in incoming {
    wrapper.signal(signal)
    _ = tasks.sleep(100ms)
  }
}

// Returns the closing log's lines after its heading, without their times.
fn account(log: Str) -> List<Text> {
  log.lines().filter_map(line => line.strip_prefix("sigtrans: "))[1..].map(line => {
    line.words().filter(word => word != "at" and not word.has('.')).join(" ")
  })
}

test "reloads during startup become one, and the service's output and code pass through" {
  with_tables(() => {
    wrapper = start_service()
    send(wrapper, [:hup, :hup, :quit, :hup])
    expect wrapper.wait_for_exit(2m) == 7
    expect Exec.calls == [["service", "--port", "80"]] and Exec.signals == [:hup]
    expect wrapper.stdout() == "accepting connections\n"
    expect wrapper.stderr().starts_with("configuration loaded\n")
    expect account(wrapper.stderr()) == [
      "#1 HUP while starting: delivered as HUP",
      "#2 HUP while starting: merged into #1",
      "#3 QUIT while starting: dropped because it isn't in the table",
      "#4 HUP while starting: merged into #1",
      "4 received: 1 delivered, 2 merged, 1 dropped",
      "the service exited with code 7",
    ]
  })
}

test "a service that never gets ready is told to stop, and then killed" {
  with_tables(() => {
    wrapper = start_service(ready_after: 1h)
    send(wrapper, [:hup, :term])
    expect wrapper.wait_for_exit(4.5s) is none and Exec.signals == []
    expect wrapper.wait_for_exit(5s) is none and Exec.signals == [:winch]
    expect wrapper.wait_for_exit(1s) == 137
    expect account(wrapper.stderr()) == [
      "#1 HUP while starting: dropped because a stop request canceled it",
      "#2 TERM while starting: delivered as WINCH",
      "2 received: 1 delivered, 0 merged, 1 dropped",
      "the stop limit ran out",
      "the service was ended by KILL",
    ]
  })
}

// Runs a service that ignores its stop, with these limits.
fn with_limits(wait: Duration, limit: Duration, steps: List<ScriptStep>, scene: fn(HostProcess)) {
  sim.set_max_delay(0ms)
  rules = example
    .replace("stop-wait  5s", "stop-wait {wait.ms()}ms")
    .replace("stop-limit 10s", "stop-limit {limit.ms()}ms")
  scenarios.run(main, autostart: false, files: [("rules", rules.bytes)], () => {
    Exec.register("service", Script { steps: steps + [:sleep(forever)], ignores_signals: true })
    wrapper = start_command("run --table rules service")
    _ = tasks.sleep(1s)
    scene(wrapper)
  })
}

// Expects the service to get this signal at that time, to within a millisecond.
fn expect_signal_at(time: MonotonicTime, signal: SignalKind) {
  _ = tasks.sleep(time - 1ms - Clock.monotonic())
  expect not Exec.signals.has(signal)
  _ = tasks.sleep(2ms)
  expect Exec.signals.last() == signal
}

test "short and long limits are kept, with nothing else to wake the wrapper" {
  (wait, limit) = each((200ms, 500ms), (1h, 2h))
  with_limits(wait, limit, [], wrapper => {
    asked_at = Clock.monotonic()
    wrapper.signal(:term)
    expect_signal_at(asked_at + wait, :winch)
    expect_signal_at(asked_at + limit, :kill)
    expect wrapper.wait_for_exit(1ms) == 137 and Exec.signals == [:winch, :kill]
  })
}

test "the wrapper leaves 2 s after the stop limit, even if the kill has no effect" {
  with_limits(200ms, 500ms, [], wrapper => {
    wrapper.signal(:term)
    _ = tasks.sleep(400ms)
    Exec.signal.answer_next(:done)
    expect wrapper.wait_for_exit(2099ms) is none and wrapper.wait_for_exit(2ms) == 137
    expect wrapper.stderr().contains("wasn't seen to end")
  })
}

// Up to five minutes, with each order of size as likely as another. Hours are slow to simulate.
fn draw_time(edit rng: random.Rng) -> Duration {
  Duration.from_ms(5 + rng.below(3 * Int(10).pow(1 + rng.below(5))))
}

test "a stop keeps limits of any length, whatever wakes the wrapper meanwhile" (seed: Int) {
  var rng = random.new(seed)
  wait = draw_time(edit rng)
  limit = wait + draw_time(edit rng)

  // The output comes just before a limit, so that any wait after it would pass that limit.
  outputs: List<Text> = ["", "working\n", "accepting connections... ", "x".repeat(100_000)]
  output = outputs[rng.below(outputs.size)]
  printed_at = 1s + (if rng.below(2) == 0 { wait } else { limit }) - 2ms
  with_limits(wait, limit, [:sleep(printed_at), :stdout(output)], wrapper => {
    asked_at = Clock.monotonic()
    wrapper.signal(:term)
    _ = tasks.sleep(wait - 3ms)
    if rng.below(2) == 0 { wrapper.signal([SignalKind.term, :hup, :quit][rng.below(3)]) }
    expect_signal_at(asked_at + wait, :winch)
    expect_signal_at(asked_at + limit, :kill)
    expect wrapper.wait_for_exit(1ms) == 137 and Exec.signals == [:winch, :kill]
  })
}

test "a table with a gap starts nothing" {
  with_tables(() => {
    expect run_command("run --table gappy service").exit_code == 2 and Exec.calls == []
  })
}

fn with_line_7(line: Str, scene: fn()) {
  rules = example.replace(`starting  -> ready    "accepting connections"`, line)
  scenarios.run(main, autostart: false, files: [("rules", rules.bytes)], scene)
}

test "anything after a phrase is refused, with how to write a quote" {
  line = each(
    `starting -> ready "accepting connections"  # v1 says "listening"`,
    `starting -> ready "accepting connections" | "listening"`,
    `starting -> ready "state "up" now"`,
    `starting -> ready "accepting connections"  # as of v2`,
  )
  with_line_7(line, () => {
    expect run_command(each("check rules", "run --table rules service")) == CommandResult {
      exit_code: 2,
      stderr: "sigtrans: rules: line 7: nothing may follow a phrase, not even a comment. "
        + "For a quote inside a phrase, write two: \"\"\n",
    }

    expect Exec.calls == []
  })
}

test "two quotes in a phrase stand for one, and a backslash or a # is ordinary text" {
  (line, printed, state) = each(
    (`starting -> ready "state ""up"" now"`, `state "up" now`, "ready"),
    (`starting -> ready "state ""up"" now"`, `state up now`, "starting"),
    (`starting -> ready """msg"":""up"""`, `{"msg":"up"}`, "ready"),
    (`starting -> ready "worker #1 in C:\"`, `worker #1 in C:\app`, "ready"),
  )
  with_line_7(line, () => {
    expect run_command("check rules").exit_code == 0
    Exec.register("service", Script { steps: [:stdout("{printed}\n"), :sleep(2s)] })
    wrapper = start_command("run --table rules service")
    _ = tasks.sleep(1s)
    send(wrapper, [:quit])
    expect wrapper.wait_for_exit(2s) == 0
    expect account(wrapper.stderr())[0].starts_with("#1 QUIT while {state}:")
  })
}

test "a missing service still gets a closing log" {
  with_tables(() => {
    Exec.only_scripts = true
    result = run_command("run --table good absent")
    expect result.exit_code == 127
    expect account(result.stderr) == [
      "0 received: 0 delivered, 0 merged, 0 dropped",
      "the service couldn't be started: no such file or folder",
    ]
  })
}

test "each run adds its log to the file, and leaves standard error to the service" {
  with_tables(() => {
    for _ in 0..2 {
      wrapper = start_service(options: "--log account")
      send(wrapper, [:quit])
      expect wrapper.wait_for_exit(2m) == 7 and wrapper.stderr() == "configuration loaded\n"
    }

    expect (read_file("account") else "").count("#1 QUIT") == 2
  })
}

test "a log that can't be used is refused before the service starts" {
  with_tables(() => {
    expect run_command("run --table good --log {each("good", "absent/account")} service").exit_code
      == 2
    expect Exec.calls == [] and read_file("good") == example
  })
}

test "a log that can't be saved in the end goes to standard error" {
  with_tables(() => {
    wrapper = start_service(options: "--log account")
    send(wrapper, [:quit])
    main_host().edit_disk(disk => { disk.free_bytes = 0 })
    expect wrapper.wait_for_exit(2m) == 125 and wrapper.stderr().contains("#1 QUIT")
  })
}

// Both relays and the loop are busy at once, and the simulation tries them in many orders.
test "phrases on both streams race with signals, and each signal is still accounted for" {
  with_tables(() => {
    var steps: List<ScriptStep> = [:sleep(1s), :stdout("accepting connections\n")]
    for _ in 0..3 {
      steps += [:stderr("configuration loaded\n"), :stdout("configuration loaded\n"), :sleep(100ms)]
    }

    Exec.register("service", Script { steps: steps + [:sleep(1h)], ignores_signals: true })
    wrapper = start_command("run --table good service")
    _ = tasks.sleep(900ms)
    simulate(only: [], () => {
      _ = tasks.all(
        () => send(wrapper, [:hup, :hup, :hup]),
        () => send(wrapper, [:usr1, :quit, :term]),
      )
      expect wrapper.wait_for_exit(1m) == 137
    })

    lines = account(wrapper.stderr())
    expect lines.count(line => line.starts_with("#")) == 6
    expect lines.count(line => line.contains("delivered as")) + 1 == Exec.signals.size
    expect Exec.signals.last_items(2) == [:winch, :kill]
  })
}
