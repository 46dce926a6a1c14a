import exec { FakeChildren, FakeExec, FakeStreams, Script, Scripts }
import unix { Children, FakeMachine, FakeProcess }

with Exec, Scripts = FakeExec.new(),
  Children = FakeChildren.new(),
  Net = FakeStreams.new(),
  ProcessControl = FakeProcess.new()

test "a service that can't start ends as it would in a shell" {
  expect start("absent", [], joins_streams: false) fails CannotStart {
    ending: :not_started(_, true),
  }

  Exec.register("notes.txt", Script { runnable: false })
  expect start("notes.txt", [], joins_streams: false) fails CannotStart {
    ending: :not_started(_, false),
  }
}

test "a signal only counts as sent while the service is running" {
  Exec.register("service", Script { steps: [:sleep(1m)], code: 3, ignores_signals: true })
  var process = start("service", ["--port", "80"], joins_streams: false)
  expect Exec.calls == [["service", "--port", "80"]]

  with Service = process.target() {
    expect Service.signal(:rt3) and process.collect_exit() is none
    process.wait()
    expect not Service.signal(:hup)
  }

  process.check_all_gone()
  expect process.exit().ending == :exited(3)
}

test "a kill ends a service that ignores signals" {
  Exec.register("service", Script { steps: [:sleep(1h)], ignores_signals: true })
  var process = start("service", [], joins_streams: false)
  with Service = process.target() { Service.kill() }
  process.wait()
  process.check_all_gone()
  expect process.exit().ending == :signaled(9)
}

test "a service that's missing from /proc has exited, unless it's only hidden"
    with unix.Process = FakeProcess.new(), Machine = FakeMachine.new() {
  Exec.register("service", Script { steps: [:sleep(1m)] })
  var process = start("service", [], joins_streams: false)
  process.check_own_process()
  expect process.exit().ending == :not_seen_to_end

  Machine.process.answer_next(:failed(:missing))
  ProcessControl.wait_for_exit.answer_next(:failed(:denied))
  process.check_own_process()
  expect process.exit().ending == :not_seen_to_end

  Machine.process.answer_next(:failed(:missing))
  ProcessControl.wait_for_exit.answer_next(:exited)
  process.check_own_process()
  expect process.exit().ending == :ended_with_unknown_code
}
