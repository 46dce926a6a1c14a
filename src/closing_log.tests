import ./ledger { Arrival }

test "the log has a line for each signal, the totals and the ending" {
  hup = Arrival { signal: :hup, at: 250ms, state: :starting }
  term = Arrival { signal: :term, at: 61s, state: :stopping }
  report = Report {
    began: Moment.epoch(),
    entries: [
      Entry { number: 1, arrival: hup, outcome: :delivered(:rt2, 1.5s) },
      Entry { number: 2, arrival: hup, outcome: :merged(:held(1)) },
      Entry { number: 3, arrival: term, outcome: :merged(:stop_under_way) },
      Entry { number: 4, arrival: term, outcome: :dropped(:service_ended) },
    ],
    ending: :signaled(9),
    reached_stop_limit: true,
    killed_leftovers: true,
    lost_output: true,
  }

  expect report.text() == """
    sigtrans: closing log of the run that began at 1970-01-01T00:00:00.000Z
    sigtrans: #1 HUP at 0.250s while starting: delivered as RTMIN+2 at 1.500s
    sigtrans: #2 HUP at 0.250s while starting: merged into #1
    sigtrans: #3 TERM at 61.000s while stopping: merged into the stop under way
    sigtrans: #4 TERM at 61.000s while stopping: dropped because the service wasn't running
    sigtrans: 4 received: 1 delivered, 2 merged, 1 dropped
    sigtrans: the stop limit ran out
    sigtrans: processes that the service left behind were killed
    sigtrans: some of the service's output couldn't be passed on
    sigtrans: the service was ended by KILL

    """
}

expect describe_outcome(:merged(:reload_under_way)) == "merged into the reload under way"
expect describe_ending(:unconfirmed) == "was sent KILL, but wasn't seen to end"
expect describe_ending(:signaled(32)) == "was ended by signal 32"
expect Ending.exited(255).exit_code() == 255 and Ending.signaled(15).exit_code() == 143
expect Ending.unconfirmed.exit_code() == 137
