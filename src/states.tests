// Runs the real main with `--states` on a simulated machine. test/states.py has the cases that need
// real pipes, terminals and locks.
import exec { ScriptStep }
import tasks
import server/scenarios { main_host, read_file, run_command }
import ./simulation { accepting, example, hangs, loaded, log_in, shutting_down, start, with_table }

with scenarios

const reporting = "--states states service"

// The file's lines, without the wrapper's name.
fn states() -> List<Text> {
  text = read_file("states") else panic("the file is there")
  text.lines().map(line => copy (line.strip_prefix("sigtrans: ") else panic("it has the name")))
}

const six_lines: List<Text> = [
  "starting at 0.000s",
  "ready at 1.000s",
  "reloading at 1.000s",
  "ready at 2.000s",
  "stopping at 3.000s",
  "ended at 3.010s",
]

// Two reloads are held and merged, and then the service is stopped. Returns its standard error.
fn reload_and_stop(options: Str, midway: fn()) -> Text {
  steps: List<ScriptStep> = [:sleep(1s), accepting, :sleep(1s), loaded, :sleep(1.01s)]
  run = start(steps, command: "{options} service")
  run.send_at(500ms, :hup)
  run.send_at(700ms, :hup)
  run.wait_until(1.5s)
  midway()
  run.send_at(3s, :term)
  expect run.wrapper.wait_for_exit(1s) == 0 and Exec.signals == [:hup, :winch]
  run.wrapper.stderr()
}

test "each state is in the file as soon as it's entered, and the log is as without the option" {
  with_table(example, is_punctual: true, () => {
    log = reload_and_stop("--states states", () => expect states() == six_lines[..3])
    expect states() == six_lines
    expect log_in(log) == log_in(reload_and_stop("", () => {}))
  })
}

test "a closing log in the same file follows the states" {
  with_table(example, is_punctual: true, () => {
    expect reload_and_stop("--states states --log states", () => {}) == ""
    expect states()[..6] == six_lines and states()[6].starts_with("closing log")
    expect states()[7..] == log_in(reload_and_stop("", () => {}))
  })
}

test "a state is reported however brief it is" {
  with_table(example + "ready -> reloading \"rereading\"", is_punctual: true, () => {
    printed = "accepting connections\nrereading... configuration loaded\n"
    run = start([:sleep(500ms), :stdout(printed), :sleep(500ms)], command: reporting)
    expect run.wrapper.wait_for_exit(2s) == 0
    expect states() == [
      "starting at 0.000s",
      "ready at 0.500s",
      "reloading at 0.500s",
      "ready at 0.500s",
      "ended at 1.000s",
    ]
  })
}

test "only a state that a timeout led to directly says so" {
  rules = example + "timeout starting 1s ready\ntimeout reloading 1s stop WINCH"
  with_table(rules, is_punctual: true, () => {
    run = start([:sleep(2.01s)], command: reporting)
    run.send_at(500ms, :hup)
    expect run.wrapper.wait_for_exit(2s) == 124
    expect states() == [
      "starting at 0.000s",
      "ready at 1.000s after a timeout",
      "reloading at 1.000s",
      "stopping at 2.000s after a timeout",
      "ended at 2.010s",
    ]
  })
}

test "a timeout doesn't enter stopping again" {
  with_table(example + "timeout stopping 1s stop KILL", is_punctual: true, () => {
    run = start([accepting, :sleep(500ms), shutting_down, hangs], command: reporting)
    expect run.wrapper.wait_for_exit(2s) == 124
    expect states()
      == ["starting at 0.000s", "ready at 0.000s", "stopping at 0.500s", "ended at 1.500s"]
  })
}

test "neither stop limit is a timeout" {
  with_table(example, is_punctual: true, () => {
    run = start([hangs], command: reporting)
    run.send_at(1s, :term)
    expect run.wrapper.wait_for_exit(11s) == 137
    expect states() == ["starting at 0.000s", "stopping at 6.000s", "ended at 11.000s"]
  })
}

test "each run of a missing service adds starting and ended" {
  with_table(example, is_punctual: true, () => {
    Exec.only_scripts = true
    for _ in 0..2 {
      expect run_command("run --table rules --states states absent").exit_code == 127
    }

    once: List<Text> = ["starting at 0.000s", "ended at 0.000s"]
    expect states() == once + once
  })
}

test "a file that can't be used is refused before the service starts" {
  with_table(example, is_punctual: true, () => {
    result = run_command("run --table rules --states {each("rules", "absent/states")} service")
    expect result.exit_code == 2 and Exec.calls == [] and read_file("rules") == example
  })
}

test "after a line that can't be written there's no other, and the log says so" {
  with_table(example, is_punctual: true, () => {
    log = reload_and_stop("--states states", () => {
      main_host().edit_disk(disk => { disk.free_bytes = 0 })
      _ = tasks.sleep(1s)
      main_host().edit_disk(disk => { disk.free_bytes = 1 << 20 })
    })

    expect states() == six_lines[..3]
    expect log_in(log).last_items(2)
      == ["some states couldn't be reported", "the service exited with code 0"]
  })
}

// The loop and the writer share the lines, and the simulation tries them in many orders.
test "whatever the disk does, the lines are right so far, and all there unless the log says not" {
  with_table(example + "ready -> reloading \"rereading\"", is_punctual: true, () => {
    var steps: List<ScriptStep> = [:sleep(1s), accepting]
    var expected: List<Text> = ["starting", "ready"]
    for _ in 0..3 {
      steps += [:stdout("rereading... configuration loaded\n"), :sleep(1ms)]
      expected += ["reloading", "ready"]
    }

    run = start(steps + [shutting_down], command: reporting)
    expected += ["stopping", "ended"]
    run.wait_until(900ms)
    code = simulate(only: [:error, :disk_full, :slow], () => run.wrapper.wait_for_exit(1m))

    // The fault may instead hit the closing log's own write, or kill the service as it exits.
    log = run.wrapper.stderr()
    is_logged = log.contains("closing log")
    expect code == if not is_logged { 125 } else if log.contains("ended by KILL") { 137 } else { 0 }

    // A disk that fails again as a failed write is taken back leaves part of a line.
    (whole, rest) = (read_file("states") else "").cut_last('\n')
    words = whole.lines().map(line => copy (line.words().get(1) else ""))
    expect expected.starts_with(words)
    if is_logged and (words != expected or rest != "") {
      expect log.contains("some states couldn't be reported")
    }
  })
}
