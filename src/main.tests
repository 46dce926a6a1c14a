// Runs the real main on a simulated machine, for its commands, its limits and its log.
import exec { ScriptStep }
import random
import tasks
import server/scenarios { CommandResult, HostProcess, main_host, read_file, run_command }
import ./signals { Signal }
import ./simulation {
  Run, accepting, example, example_with_limits, hangs, loaded, log_in, start, with_table,
}

with scenarios

const gappy: Text = example.replace("\nINT", "\n#INT").replace("reloading ->", "#")

test "check passes a complete table, and lists the gaps in another" {
  with_table(example, () => {
    expect run_command("check rules") == CommandResult { stdout: "rules: no gaps\n" }
    expect run_command("check absent")
      == CommandResult { exit_code: 2, stderr: "sigtrans: \"absent\": no such file or folder\n" }
  })

  with_table(gappy, () => {
    expect run_command("check rules") == CommandResult {
      exit_code: 2,
      stderr: "sigtrans: rules: INT needs a row\n"
        + "sigtrans: rules: no phrase leads from reloading to ready\n",
    }
  })
}

// The service is ready after 3 s, says that it has reloaded after 6 s, and exits after a minute.
// This returns 1 s into that.
fn start_service(ready_after: Duration = 3s, options: Str = "") -> HostProcess {
  steps: List<ScriptStep> = [
    :sleep(ready_after),
    accepting,
    :sleep(3s),
    :stderr("configuration loaded\n"),
    :sleep(1m),
  ]
  run = start(steps, code: 7, command: "{options} service --port 80")
  run.wait_until(1s)
  run.wrapper
}

fn send(wrapper: HostProcess, incoming: [Signal]) {
  for signal in incoming {
    wrapper.signal(signal)
    _ = tasks.sleep(100ms)
  }
}

fn without_times(lines: [Text]) -> List<Text> {
  lines.map(line => line.words().filter(word => word != "at" and not word.has('.')).join(" "))
}

test "reloads during startup become one, and the service's output and code pass through" {
  with_table(example, () => {
    wrapper = start_service()
    send(wrapper, [:hup, :hup, :quit, :hup])
    expect wrapper.wait_for_exit(2m) == 7
    expect Exec.calls == [["service", "--port", "80"]] and Exec.signals == [:hup]
    expect wrapper.stdout() == "accepting connections\n"
    expect wrapper.stderr().starts_with("configuration loaded\n")
    expect without_times(log_in(wrapper.stderr())) == [
      "#1 HUP while starting: delivered as HUP",
      "#2 HUP while starting: merged into #1",
      "#3 QUIT while starting: dropped because it isn't in the table",
      "#4 HUP while starting: merged into #1",
      "4 received: 1 delivered, 2 merged, 1 dropped",
      "the service exited with code 7",
    ]
  })
}

test "a service that never gets ready is told to stop, and then killed" {
  with_table(example, () => {
    wrapper = start_service(ready_after: 1h)
    send(wrapper, [:hup, :term])
    expect wrapper.wait_for_exit(4.5s) is none and Exec.signals == []
    expect wrapper.wait_for_exit(5s) is none and Exec.signals == [:winch]
    expect wrapper.wait_for_exit(1s) == 137
    expect without_times(log_in(wrapper.stderr())) == [
      "#1 HUP while starting: dropped because a stop request canceled it",
      "#2 TERM while starting: delivered as WINCH",
      "2 received: 1 delivered, 0 merged, 1 dropped",
      "the stop limit ran out",
      "the service was ended by KILL",
    ]
  })
}

// Expects the service to get this signal at that time, to within a millisecond.
fn expect_signal_at(run: Run, time: Duration, signal: Signal) {
  run.wait_until(time - 1ms)
  expect not Exec.signals.has(signal)
  run.wait_until(time + 1ms)
  expect Exec.signals.last() == signal
}

test "short and long limits are kept, with nothing else to wake the wrapper" {
  (wait, limit) = each((200ms, 500ms), (1h, 2h))
  with_table(example_with_limits(wait, limit), is_punctual: true, () => {
    run = start([hangs])
    run.send_at(1s, :term)
    expect_signal_at(run, 1s + wait, :winch)
    expect_signal_at(run, 1s + limit, :kill)
    expect run.wrapper.wait_for_exit(1ms) == 137 and Exec.signals == [:winch, :kill]
  })
}

test "the wrapper leaves 2 s after the stop limit, even if the kill has no effect" {
  with_table(example_with_limits(200ms, 500ms), is_punctual: true, () => {
    run = start([hangs])
    run.send_at(1s, :term)
    run.wait_until(1.4s)
    Exec.signal.answer_next(:done)
    expect run.wrapper.wait_for_exit(2099ms) is none and run.wrapper.wait_for_exit(2ms) == 137
    expect run.wrapper.stderr().contains("wasn't seen to end")
  })
}

// Up to five minutes, with each order of size as likely as another. Hours are slow to simulate.
fn draw_time(edit rng: random.Rng) -> Duration {
  Duration.from_ms(5 + rng.below(3 * Int(10).pow(1 + rng.below(5))))
}

test "a stop keeps limits of any length, whatever wakes the wrapper meanwhile" (seed: Int) {
  var rng = random.new(seed)
  wait = draw_time(edit rng)
  limit = wait + draw_time(edit rng)

  // The output comes just before a limit, so that any wait after it would pass that limit.
  outputs: List<Text> = ["", "working\n", "accepting connections... ", "x".repeat(100_000)]
  output = outputs[rng.below(outputs.size)]
  printed_at = 1s + (if rng.below(2) == 0 { wait } else { limit }) - 2ms
  with_table(example_with_limits(wait, limit), is_punctual: true, () => {
    run = start([:sleep(printed_at), :stdout(output), hangs])
    run.send_at(1s, :term)
    if rng.below(2) == 0 {
      run.send_at(1s + wait - 3ms, [Signal.term, :hup, :quit][rng.below(3)])
    }

    expect_signal_at(run, 1s + wait, :winch)
    expect_signal_at(run, 1s + limit, :kill)
    expect run.wrapper.wait_for_exit(1ms) == 137 and Exec.signals == [:winch, :kill]
  })
}

test "a table with a gap starts nothing" {
  with_table(gappy, () => {
    expect run_command("run --table rules service").exit_code == 2 and Exec.calls == []
  })
}

fn example_with_line_7(line: Str) -> Text {
  example.replace(`starting  -> ready    "accepting connections"`, line)
}

test "anything after a phrase is refused, with how to write a quote" {
  line = each(
    `starting -> ready "accepting connections"  # v1 says "listening"`,
    `starting -> ready "accepting connections" | "listening"`,
    `starting -> ready "state "up" now"`,
    `starting -> ready "accepting connections"  # as of v2`,
  )
  with_table(example_with_line_7(line), () => {
    expect run_command(each("check rules", "run --table rules service")) == CommandResult {
      exit_code: 2,
      stderr: "sigtrans: rules: line 7: nothing may follow a phrase, not even a comment. "
        + "For a quote inside a phrase, write two: \"\"\n",
    }

    expect Exec.calls == []
  })
}

test "two quotes in a phrase stand for one, and a backslash or a # is ordinary text" {
  (line, printed, state) = each(
    (`starting -> ready "state ""up"" now"`, `state "up" now`, "ready"),
    (`starting -> ready "state ""up"" now"`, `state up now`, "starting"),
    (`starting -> ready """msg"":""up"""`, `{"msg":"up"}`, "ready"),
    (`starting -> ready "worker #1 in C:\"`, `worker #1 in C:\app`, "ready"),
  )
  with_table(example_with_line_7(line), () => {
    expect run_command("check rules").exit_code == 0
    run = start([:stdout("{printed}\n"), :sleep(2s)])
    run.send_at(1s, :quit)
    expect run.wrapper.wait_for_exit(2s) == 0 and Exec.signals == []
    expect without_times(log_in(run.wrapper.stderr()))[0].starts_with("#1 QUIT while {state}:")
  })
}

test "a missing service still gets a closing log" {
  with_table(example, () => {
    Exec.only_scripts = true
    result = run_command("run --table rules absent")
    expect result.exit_code == 127
    expect log_in(result.stderr) == [
      "0 received: 0 delivered, 0 merged, 0 dropped",
      "the service couldn't be started: no such file or folder",
    ]
  })
}

test "each run adds its log to the file, and leaves standard error to the service" {
  with_table(example, () => {
    for _ in 0..2 {
      wrapper = start_service(options: "--log account")
      send(wrapper, [:quit])
      expect wrapper.wait_for_exit(2m) == 7 and wrapper.stderr() == "configuration loaded\n"
    }

    expect (read_file("account") else "").count("#1 QUIT") == 2
  })
}

test "a log that can't be used is refused before the service starts" {
  with_table(example, () => {
    expect run_command(
      "run --table rules --log {each("rules", "absent/account")} service"
    ).exit_code == 2
    expect Exec.calls == [] and read_file("rules") == example
  })
}

test "a log that can't be saved in the end goes to standard error" {
  with_table(example, () => {
    wrapper = start_service(options: "--log account")
    send(wrapper, [:quit])
    main_host().edit_disk(disk => { disk.free_bytes = 0 })
    expect wrapper.wait_for_exit(2m) == 125 and wrapper.stderr().contains("#1 QUIT")
  })
}

// Both relays and the loop are busy at once, and the simulation tries them in many orders.
test "phrases on both streams race with signals, and each signal is still accounted for" {
  with_table(example, () => {
    var steps: List<ScriptStep> = [:sleep(1s), accepting]
    for _ in 0..3 {
      steps += [:stderr("configuration loaded\n"), loaded, :sleep(100ms)]
    }

    run = start(steps + [hangs])
    run.wait_until(900ms)
    wrapper = run.wrapper
    simulate(only: [], () => {
      _ = tasks.all(
        () => send(wrapper, [:hup, :hup, :hup]),
        () => send(wrapper, [:usr1, :quit, :term]),
      )
      expect wrapper.wait_for_exit(1m) == 137
    })

    lines = log_in(wrapper.stderr())
    expect lines.count(line => line.starts_with("#")) == 6
    expect lines.count(line => line.contains("delivered as")) + 1 == Exec.signals.size
    expect Exec.signals.last_items(2) == [:winch, :kill]
  })
}
