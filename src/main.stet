// sigtrans check TABLE
//
// Stands in front of a service, and translates the signals that it's sent according to its state.
import cli
import io
import system
import ./signal_table { SignalTable }
import ./table_file { BadTable }

// Translates, holds, merges or drops a service's signals according to its state.
type Sigtrans =
  | check(file: cli.File)  // check a table for gaps

Sigtrans is cli.Cli

const bad_setup_code: u8 = 2

// Reports all that's wrong with the table, and returns none, unless it's complete.
fn load_table(file: cli.File) -> SignalTable? {
  text = io.read_text(file.path()) catch e {
    Log.line("sigtrans: {e}")
    return none
  }

  table_file.parse(text) catch BadTable { problems } {
    for problem in problems {
      Log.line("sigtrans: {file}: {system.unquoted_line(problem)}")
    }

    return none
  }
}

fn check(file: cli.File) -> u8 {
  if load_table(file) is none { return bad_setup_code }
  Console.print("{file.text()}: no gaps")
  0
}

fn main() -> u8 {
  command = cli.read<Sigtrans>("sigtrans") catch e { return cli.report(e) }
  match command {
    :check(file) => check(file)
  }
}
