// Reads the text of a table. README.md describes the format.
import time
import ./signal_table { Action, Draft, Phrase, Remedy, Row, SignalTable, State, Timeout }
import ./signals { Signal }

// Everything that's wrong with a table, in the operator's words.
pub data BadTable { problems: List<Text> }

type BadLine { message: Text }

pub fn parse(text: Str) -> SignalTable {
  var draft = Draft {}, problems = List<Text>()
  for index, line in text.lines() {
    read_line(edit draft, line.trim()) catch e { problems.push("line {index + 1}: {e.message}") }
  }

  // A line that couldn't be read leaves gaps, and reporting those too would only mislead.
  if not problems.is_empty() { fail BadTable { problems } }

  draft.checked() catch gaps { fail BadTable { problems: gaps.all.map(gap => "{gap}") } }
}

fn read_line(edit draft: Draft, line: Str) {
  first_word = line.words().first() else return
  if first_word.starts_with("#") { return }

  if first_word == "stop-wait" {
    read_limit(edit draft.stop_wait, line)
  } else if first_word == "stop-limit" {
    read_limit(edit draft.stop_limit, line)
  } else if first_word == "timeout" {
    read_timeout(edit draft.timeouts, line)
  } else if line.has('"') {
    read_phrase(edit draft.phrases, line)
  } else if line.has('|') {
    read_row(edit draft.rows, line)
  } else {
    fail BadLine {
      message: "expected a row, a phrase in quotes, a timeout, stop-wait or stop-limit",
    }
  }
}

fn read_limit(edit limit: Duration?, line: Str) {
  name = line.words().first() else panic("the line begins with the limit's name")
  if limit is not none { fail BadLine { message: "{name} is set twice" } }

  limit = parse_length(line.trim_prefix(name).trim(), name)
}

// The time may be several words, as in "1min 30s", so the remedy is read from the end.
fn read_timeout(edit timeouts: List<Timeout>, line: Str) {
  words = line.words().list()
  (remedy, time_words) = match words {
    [_, _, .., "ready"] => (Remedy.ready, words[2..words.size - 1])
    [_, _, .., "stop", word] => (Remedy.stop(parse_signal(word)), words[2..words.size - 2])
    else => fail BadLine {
      message: "a timeout is written as: timeout STATE TIME ready, or timeout STATE TIME stop SIGNAL",
    }
  }

  state = parse_state(words[1])
  if state is :ready { fail BadLine { message: "ready can't have a timeout" } }
  length = parse_length(time_words.join(" "), "a timeout")
  if state is :stopping and remedy is :ready {
    fail BadLine { message: "no state comes after stopping" }
  }

  if timeouts.any(other => other.state == state) {
    fail BadLine { message: "{state} has two timeouts" }
  }

  timeouts.push(Timeout { state, length, remedy })
}

const how_to_quote = `For a quote inside a phrase, write two: ""`

fn read_phrase(edit phrases: List<Phrase>, line: Str) {
  malformed = BadLine {
    message: `a phrase is written as: starting -> ready "some text". ` + how_to_quote,
  }

  (states, some(quoted)) = line.cut('"') else fail malformed
  (from_name, some(to_name)) = states.cut_text("->") else fail malformed
  (text, rest) = cut_phrase(quoted) else fail malformed
  if not rest.is_blank() {
    fail BadLine { message: "nothing may follow a phrase, not even a comment. {how_to_quote}" }
  }

  from = parse_state(from_name.trim())
  to = parse_state(to_name.trim())

  if text.is_empty() {
    fail BadLine { message: "an empty phrase would match every line" }
  }

  if from == to { fail BadLine { message: "a phrase has to change the state" } }
  if from is :stopping { fail BadLine { message: "no state comes after stopping" } }
  if phrases.any(other => other.from == from and other.text == text) {
    fail BadLine { message: "that phrase already leads out of {from}" }
  }

  phrases.push(Phrase { from, to, text })
}

// Takes what follows an opening quote. Returns the phrase and what's after it, or none if it has no
// end. Two quotes in a row stand for one, and any other quote ends it.
fn cut_phrase(quoted: Str) -> (Text, Str)? {
  var text = "", rest = quoted
  loop {
    (before, some(after)) = rest.cut('"') else return none
    text.add(before)
    rest = after.strip_prefix("\"") else return (text, after)
    text.push('"')
  }
}

fn read_row(edit rows: List<Row>, line: Str) {
  cells = line.split('|').map(cell => cell.trim())
  signal = parse_signal(cells[0])
  name = signals.name(signal)
  if not signals.is_observed(signal) { fail BadLine { message: "{name} can't be translated" } }
  if rows.any(row => row.signal == signal) { fail BadLine { message: "{name} has two rows" } }

  actions = cells[1..]
  if actions.size > State.all.size {
    fail BadLine { message: "{name} has more than four actions" }
  }

  missing = State.all.filter(state => (actions.get(Int(state)) else "").is_empty())
  if not missing.is_empty() {
    fail BadLine {
      message: "{name} has no action for {missing.map(state => state.name).join(", ")}",
    }
  }

  rows.push(Row {
    signal,
    starting: parse_action(actions[0]),
    ready: parse_action(actions[1]),
    reloading: parse_action(actions[2]),
    stopping: parse_action(actions[3]),
  })
}

fn parse_action(cell: Str) -> Action {
  match cell.words().list() {
    ["send", word] => :deliver(:send(parse_signal(word)))
    ["reload", word] => :deliver(:reload(parse_signal(word)))
    ["stop", word] => :deliver(:stop(parse_signal(word)))
    ["hold"] => :hold
    ["merge"] => :merge
    ["drop"] => :drop
    else => fail BadLine {
      message: "'{cell}' isn't send SIGNAL, reload SIGNAL, stop SIGNAL, hold, merge or drop",
    }
  }
}

fn parse_length(text: Str, name: Str) -> Duration {
  if time.parse_duration(text) is some(length) and length > 0s { return length }
  fail BadLine { message: "{name} needs a length of time above zero, such as 500ms or 30s" }
}

fn parse_signal(word: Str) -> Signal {
  signals.parse(word) else fail BadLine { message: "'{word}' isn't a signal" }
}

fn parse_state(word: Str) -> State {
  State.from_name(word)
    else fail BadLine { message: "'{word}' isn't starting, ready, reloading or stopping" }
}
