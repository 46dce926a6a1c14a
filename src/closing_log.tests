import ./ledger { Arrival, Effect }

test "the log has a line for each signal, the totals and the ending" {
  hup = Arrival { signal: :hup, at: 250ms, state: :starting }
  term = Arrival { signal: :term, at: 61s, state: :stopping }
  report = Report {
    began: Moment.epoch(),
    entries: [
      Entry { number: 1, arrival: hup, outcome: :delivered(:rt2, 1.5s) },
      Entry { number: 2, arrival: hup, outcome: :merged(:held(1)) },
      Entry { number: 3, arrival: term, outcome: :merged(:stop_under_way) },
      Entry { number: 4, arrival: term, outcome: :dropped(:service_ended) },
    ],
    ending: :signaled(9),
    reached_stop_limit: true,
    killed_leftovers: true,
    lost_output: true,
    lost_states: true,
  }

  expect report.text() == """
    sigtrans: closing log of the run that began at 1970-01-01T00:00:00.000Z
    sigtrans: #1 HUP at 0.250s while starting: delivered as RTMIN+2 at 1.500s
    sigtrans: #2 HUP at 0.250s while starting: merged into #1
    sigtrans: #3 TERM at 61.000s while stopping: merged into the stop under way
    sigtrans: #4 TERM at 61.000s while stopping: dropped because the service wasn't running
    sigtrans: 4 received: 1 delivered, 2 merged, 1 dropped
    sigtrans: the stop limit ran out
    sigtrans: processes that the service left behind were killed
    sigtrans: some of the service's output couldn't be passed on
    sigtrans: some states couldn't be reported
    sigtrans: the service was ended by KILL

    """
}

test "timeouts go among the signals by time, and aren't in the totals" {
  hup = Arrival { signal: :hup, at: 2s, state: :reloading }
  report = Report {
    began: Moment.epoch(),
    entries: [
      Entry { number: 1, arrival: hup, outcome: :delivered(:hup, 3s) },
      Entry { number: 2, arrival: Arrival { ..hup, at: 7s }, outcome: :dropped(:timed_out) },
    ],
    firings: [
      Firing { state: :starting, at: 1s, effect: :taken_as_ready },
      Firing { state: :reloading, at: 2s, effect: :taken_as_ready },
      Firing { state: :reloading, at: 6.204s, effect: :taken_as_ready },
      Firing { state: :starting, at: 30.001s, effect: :not_sent(:winch) },
    ],
    ending: :exited(0),
  }

  expect report.text().lines()[1..] == [
    "sigtrans: starting timed out at 1.000s: taken as ready",
    "sigtrans: #1 HUP at 2.000s while reloading: delivered as HUP at 3.000s",
    "sigtrans: reloading timed out at 2.000s: taken as ready",
    "sigtrans: reloading timed out at 6.204s: taken as ready",
    "sigtrans: #2 HUP at 7.000s while reloading: dropped because the service timed out",
    "sigtrans: starting timed out at 30.001s: couldn't send WINCH",
    "sigtrans: 2 received: 1 delivered, 0 merged, 1 dropped",
    "sigtrans: the service exited with code 0",
  ]
}

test "only a timeout that gives up changes the exit code" {
  ending = each(Ending.exited(0), :exited(3), :signaled(9), :not_seen_to_end)
  as_ready = Firing { state: :starting, at: 1s, effect: :taken_as_ready }
  var report = Report { began: Moment.epoch(), entries: [], firings: [as_ready], ending }
  expect report.exit_code() == ending.exit_code()

  effect = each(Effect.sent(:winch), :not_sent(:winch))
  report.firings.push(Firing { state: :reloading, at: 2s, effect })
  expect report.exit_code() == 124
}

expect describe_outcome(:merged(:reload_under_way)) == "merged into the reload under way"
expect describe_ending(:not_seen_to_end) == "was sent KILL, but wasn't seen to end"
expect describe_ending(:signaled(32)) == "was ended by signal 32"
expect Ending.exited(255).exit_code() == 255 and Ending.signaled(15).exit_code() == 143
expect Ending.not_seen_to_end.exit_code() == 137
