// The names of signals, as tables and logs spell them, and which signals the wrapper listens for.
import unix

pub type Signal = unix.SignalKind

// Returns the name that `kill -l` uses, such as HUP or RTMIN+3.
pub fn name(signal: Signal) -> Text {
  if signal is :rt0 { return "RTMIN" }
  if signal.name.strip_prefix("rt") is some(offset) { return "RTMIN+{offset}" }
  signal.name.upper_ascii()
}

// Reads a name in either case, with or without SIG in front.
pub fn parse(word: Str) -> Signal? {
  upper = word.upper_ascii()
  bare = upper.trim_prefix("SIG")
  if bare == "RTMAX" { return :rt30 }
  Signal.all.first_where(signal => name(signal) == bare)
}

// CHLD is left out because it's about the wrapper's own children, and nobody's request.
pub fn is_observed(signal: Signal) -> Bool { signal.can_be_received and signal != :chld }

expect name(:usr1) == "USR1" and name(:rt3) == "RTMIN+3"
expect parse("sigwinch") == :winch and parse("RTMAX") == :rt30
expect parse("") is none and parse("SIG") is none and parse("RTMIN+31") is none
expect is_observed(:hup) and not is_observed(:kill) and not is_observed(:chld)

test "every name reads back as its signal" {
  signal = each(Signal.all)
  expect parse(name(signal)) == signal
}
