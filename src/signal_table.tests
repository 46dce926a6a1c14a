const reload: Action = :deliver(:reload(:usr1))
const stop: Action = :deliver(:stop(:winch))

const hup_row = Row {
  signal: :hup,
  starting: :hold,
  ready: reload,
  reloading: :merge,
  stopping: :drop,
}

const term_row = Row {
  signal: :term,
  starting: :hold,
  ready: stop,
  reloading: stop,
  stopping: :merge,
}

const int_row = Row {
  signal: :int,
  starting: :drop,
  ready: :drop,
  reloading: :drop,
  stopping: :drop,
}

const started = Phrase { from: :starting, to: :ready, text: "listening" }
const reloaded = Phrase { from: :reloading, to: :ready, text: "reloaded" }

const complete = Draft {
  rows: [hup_row, int_row, term_row],
  phrases: [started, reloaded],
  stop_wait: 5s,
  stop_limit: 30s,
}

fn gaps_in(draft: Draft) -> List<Gap> {
  _ = draft.checked() catch e { return e.all }
  []
}

// Returns the gaps in the complete table once this row has replaced the one for its signal.
fn gaps_with(row: Row) -> List<Gap> {
  gaps_in(Draft {
    ..complete,
    rows: complete.rows.filter(each_row => each_row.signal != row.signal) + [row],
  })
}

expect gaps_in(complete) == []

test "every gap of an empty table is reported at once" {
  expect gaps_in(Draft {}) == [
    :no_row(:hup),
    :no_row(:int),
    :no_row(:term),
    :no_stop,
    :no_ready_phrase(:starting),
    :no_stop_limit,
  ]
}

test "a reload can't be sent unless the service is ready, under any name" {
  expect gaps_with(Row { ..hup_row, starting: reload }) == [:cell(:hup, :starting, :early_reload)]
  expect gaps_with(Row { ..hup_row, stopping: reload }) == [:cell(:hup, :stopping, :early_reload)]
  expect gaps_with(Row { ..int_row, starting: :deliver(each(Delivery.send(:usr1), :stop(:usr1))) })
    == [:cell(:int, :starting, :disguised_reload)]
}

test "a held signal has to have a way out" {
  expect gaps_with(Row { ..hup_row, stopping: :hold }) == [:cell(:hup, :stopping, :never_released)]
  expect gaps_with(Row { ..int_row, ready: :hold }) == [:cell(:int, :ready, :never_released)]
  expect gaps_with(Row { ..int_row, starting: :hold })
    == [:cell(:int, :starting, :held_for_nothing)]
}

test "a signal only merges into its own kind" {
  expect gaps_with(Row { ..hup_row, starting: :merge })
    == [:cell(:hup, :starting, :nothing_to_merge)]
  expect gaps_with(Row { ..hup_row, stopping: :merge })
    == [:cell(:hup, :stopping, :nothing_to_merge)]
  expect gaps_with(Row { ..term_row, reloading: :merge })
    == [:cell(:term, :reloading, :nothing_to_merge)]
}

test "a stop request can't be lost" {
  lost = each(Action.drop, :deliver(:send(:usr2)))
  expect gaps_with(Row { ..term_row, starting: lost }) == [:cell(:term, :starting, :lost_stop)]
  expect gaps_with(Row { ..term_row, reloading: lost }) == [:cell(:term, :reloading, :lost_stop)]
  expect gaps_with(Row { ..term_row, stopping: lost }) == []
}

test "a way back from reloading is needed only if there's a way there" {
  expect gaps_in(Draft { ..complete, phrases: [started] }) == [:no_ready_phrase(:reloading)]

  rows: List<Row> = [Row { ..int_row, signal: :hup }, int_row, term_row]
  expect gaps_in(Draft { ..complete, rows, phrases: [started] }) == []

  reloads_itself = Phrase { from: :ready, to: :reloading, text: "reloading" }
  expect gaps_in(Draft { ..complete, rows, phrases: [started, reloads_itself] })
    == [:no_ready_phrase(:reloading)]
}

test "a ready timeout stands in for its own state's phrase, and a stop timeout for none" {
  starts = Timeout { state: :starting, length: 1s, remedy: :ready }
  reloads = Timeout { ..starts, state: :reloading }
  silent = Draft { ..complete, phrases: [] }
  expect gaps_in(Draft { ..silent, timeouts: [starts, reloads] }) == []
  expect gaps_in(Draft { ..silent, timeouts: [starts] }) == [:no_ready_phrase(:reloading)]
  expect gaps_in(Draft {
    ..silent,
    timeouts: [Timeout { ..starts, remedy: :stop(:winch) }, reloads],
  }) == [:no_ready_phrase(:starting)]
}

test "a held stop needs a wait that ends before the kill" {
  expect gaps_in(Draft { ..complete, stop_wait: none }) == [:no_stop_wait]
  expect gaps_in(Draft { ..complete, stop_wait: 30s }) == [:wait_not_below_limit]

  rows: List<Row> = [hup_row, int_row, Row { ..term_row, starting: stop }]
  expect gaps_in(Draft { ..complete, rows, stop_wait: none }) == []
}
