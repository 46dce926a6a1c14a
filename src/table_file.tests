const example: Str = embed "../example/old-service.table"

fn problems_in(text: Str) -> List<Text> {
  _ = parse(text) catch e { return e.problems }
  []
}

// Returns the problem with a line that's added after the example's last.
fn problem_with(line: Str) -> Text {
  problems_in("{example}{line}").join("; ").trim_prefix("line 13: ")
}

test "the example is read as it's written" {
  parsed = parse(example)
  expect parsed.rows.map(row => row.signal) == [:hup, :term, :int, :usr1]
  expect parsed.row(:int) == Row {
    signal: :int,
    starting: :deliver(:stop(:kill)),
    ready: :deliver(:stop(:winch)),
    reloading: :deliver(:stop(:winch)),
    stopping: :deliver(:stop(:kill)),
  }

  expect parsed.phrases[1] == Phrase { from: :reloading, to: :ready, text: "configuration loaded" }
  expect parsed.stop_wait == 5s and parsed.stop_limit == 10s
}

test "tabs and CR LF are only spacing" {
  parsed = parse(example.replace("stop-limit ", "stop-limit\t").replace("\n", "\r\n"))
  expect parsed.stop_limit == 10s and parsed.phrases == parse(example).phrases
}

test "a phrase keeps whatever is between its quotes" {
  parsed = parse(example + `ready->reloading " # a | ""b"" -> c "`)
  expect parsed.phrases[3].text == ` # a | "b" -> c `
}

// The characters that mean something in a table, or might be thought to.
table Piece | text: Str {
  quote     | "\""
  quotes    | "\"\""
  letter    | "a"
  blank     | " "
  hash      | "#"
  bar       | "|"
  backslash | "\\"
  arrow     | "->"
}

fn join(pieces: [Piece]) -> Text { pieces.map(piece => piece.text).join("") }

// The one way to write a phrase.
fn spell(text: Str) -> Text { "\"" + text.replace("\"", "\"\"") + "\"" }

test "any text can be written as a phrase" (first: Piece, others: List<Piece>) {
  text = join([first] + others)
  expect parse("{example}ready -> reloading {spell(text)} \t").phrases[3].text == text
}

test "a line is only accepted if all of it spells the phrase that's read" (inside: List<Piece>) {
  written = "\"{join(inside)}{each("", "\"")}"
  parsed = parse("{example}ready -> reloading {written}") catch BadTable { problems } {
    expect problems is [problem] and problem.starts_with("line 13: ")
    return
  }

  expect spell(parsed.phrases[3].text) == written.trim()
}

test "mistakes in a row" {
  expect problem_with("USR2 | drop | | drop") == "USR2 has no action for ready, stopping"
  expect problem_with("USR2 | drop | drop | drop | drop | drop")
    == "USR2 has more than four actions"
  expect problem_with("sighup | drop | drop | drop | drop") == "HUP has two rows"
  expect problem_with("KILL | drop | drop | drop | drop") == "KILL can't be translated"
  expect problem_with("USR3 | drop | drop | drop | drop") == "'USR3' isn't a signal"
  expect problem_with("USR2 | drop | send 9 | drop | drop") == "'9' isn't a signal"
  expect problem_with("USR2 | drop | stop | drop | drop").starts_with("'stop' isn't send SIGNAL")
}

test "mistakes in a phrase" {
  expect problem_with(`ready -> stopping ""`) == "an empty phrase would match every line"
  expect problem_with(`ready -> ready "x"`) == "a phrase has to change the state"
  expect problem_with(`stopping -> ready "x"`) == "no state comes after stopping"
  expect problem_with(`ready -> gone "x"`) == "'gone' isn't starting, ready, reloading or stopping"
  expect problem_with(`ready -> reloading "shutting down"`)
    == "that phrase already leads out of ready"
  expect problem_with(
    each(`ready "x"`, `ready -> stopping "x`, `ready -> stopping "`, `ready -> stopping "x""`)
  ).starts_with("a phrase is written as")
}

test "a phrase that an earlier one would always win over is a gap" {
  general = example.replace("accepting connections", "ready")
  expect problems_in(general + `starting -> stopping "not ready"`) == [
    `"not ready" can't lead from starting to stopping, so put it before the phrase that it contains`,
  ]

  expect problems_in(`starting -> stopping "not ready"` + "\n" + general) == []
  expect problems_in(`starting -> stopping "connections"` + "\n" + example).size == 1
  expect problem_with(`ready -> starting """shutting down"""`)
    .starts_with(`"""shutting down""" can't lead`)
}

test "mistakes in a limit" {
  expect problem_with("stop-limit 1m") == "stop-limit is set twice"
  expect problems_in(example.replace("10s", each("", "10", "0s", "-1s", "soon")))
    == ["line 12: stop-limit needs a length of time above zero, such as 500ms or 30s"]
}

test "timeouts are read with their times written as for a limit" {
  lines = """
    timeout starting  1min 30s stop WINCH
    timeout\treloading 500ms\tready
    timeout stopping  20s stop sigkill
    """
  expect parse(example + lines).timeouts == [
    Timeout { state: :starting, length: 90s, remedy: :stop(:winch) },
    Timeout { state: :reloading, length: 500ms, remedy: :ready },
    Timeout { state: :stopping, length: 20s, remedy: :stop(:kill) },
  ]
}

test "mistakes in a timeout" {
  malformed = each("", "ready", "starting 1s", "starting 1s stop", "starting 1s send USR2")
  expect problem_with("timeout {malformed}").starts_with("a timeout is written as")
  expect problem_with("timeout starting {each("", "0s", "-1s", "1", "1s ready")} ready")
    == "a timeout needs a length of time above zero, such as 500ms or 30s"
  expect problem_with("timeout ready 1s stop WINCH") == "ready can't have a timeout"
  expect problem_with("timeout stopping 1s ready") == "no state comes after stopping"
  expect problem_with("timeout gone 1s ready")
    == "'gone' isn't starting, ready, reloading or stopping"
  expect problem_with("timeout starting 1s stop 9") == "'9' isn't a signal"
  expect problem_with("timeout starting 1s ready\ntimeout starting 2s stop WINCH")
    == "line 14: starting has two timeouts"
}

test "a timeout can't send the reload signal, even if it comes before that signal's row" {
  expect problems_in("timeout reloading 1s stop HUP\n{example}")
    == ["timeout reloading: that's the service's reload signal, so only `reload` may send it"]
}

test "a gap is named in the operator's words" {
  expect problem_with("USR2 | reload HUP | drop | drop | drop")
    == "USR2 when starting: a reload is only safe when ready, so hold it"
  expect problems_in(example.replace("10s", "5s")) == ["stop-wait has to be less than stop-limit"]
}

test "every bad line is reported, and gaps only once there are none" {
  expect problems_in("what\n\nHUP | drop") == [
    "line 1: expected a row, a phrase in quotes, a timeout, stop-wait or stop-limit",
    "line 3: HUP has no action for ready, reloading, stopping",
  ]
  expect problems_in(example.replace("\nINT", "\n#INT")) == ["INT needs a row"]
}

test "a damaged table is read or refused with a reason" (position: u16, inserted: Text, cut: u8) {
  whole = example + "timeout starting 30s stop WINCH\ntimeout reloading 5s ready\n"
  at = Int(position) % whole.size
  damaged = "{whole[..at]}{inserted}{whole[min(at + Int(cut), whole.size)..]}"
  _ = parse(damaged) catch e {
    expect not e.problems.is_empty()
    return
  }
}
