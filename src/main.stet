// sigtrans check TABLE
// sigtrans run --table TABLE [--log FILE] [--states FILE] PROGRAM [ARGUMENT...]
//
// Stands in front of a service, and translates the signals that it's sent according to its state.
import cli
import error
import exec
import io
import system
import tasks
import unix { ProcessControl }
import ./descriptors
import ./destination
import ./inbox { Inbox }
import ./log_file
import ./outlet
import ./process
import ./signal_table { SignalTable }
import ./state_file
import ./state_queue { PendingUpdates, StateQueue }
import ./supervisor { Finished }
import ./table_file { BadTable }
import ./translator

// Nothing is started unless a table has passed the check.
claim before descriptors.switch_to_append { signal_table.Draft.checked returned _ }
claim before process.start { signal_table.Draft.checked returned _ }
claim never uses exec.start except [process.start, descriptors.switch_to_append]

// The service is only ever signaled or killed by the translator, whose claims say when.
claim never uses ProcessControl.signal except [process.Target.signal]
claim never uses Exec.signal except [process.Target.kill]
claim never uses translator.Service.signal except [translator.Translator.deliver]
claim never uses translator.Service.kill except [translator.Translator.advance]

// A state is only reported as the translator enters it, and the end as the run closes.
claim never uses StateQueue.add except [translator.Translator.enter]
claim never uses StateQueue.end except [supervisor.Supervisor.close]
claim never uses StateQueue.take_all except [state_file.Writer.write_all]
claim never uses StateQueue.finish except [state_file.write]

// Translates, holds, merges or drops a service's signals according to its state.
type Sigtrans =
  | check(file: cli.File)                                // check a table for gaps
  | run(program: cli.Setting, arguments: cli.Rest, Run)  // run a service behind a table

data Run {
  rules: cli.File,    // what each signal means in each state
  log: cli.File?,     // add the closing log to this file, and not to standard error
  states: cli.File?,  // add a line to this file at each change of state
}

Sigtrans is cli.Cli

Run is cli.Cli {
  rules as "-t --table TABLE", log as "-l --log FILE", states as "--states FILE"
}

const bad_setup_code: u8 = 2
const lost_log_code: u8 = 125

// Reports all that's wrong with the table, and returns none, unless it's complete.
fn load_table(file: cli.File) -> SignalTable? {
  text = io.read_text(file.path()) catch e {
    Log.line("sigtrans: {e}")
    return none
  }

  table_file.parse(text) catch BadTable { problems } {
    for problem in problems {
      Log.line("sigtrans: {file}: {system.unquoted_line(problem)}")
    }

    return none
  }
}

fn check(file: cli.File) -> u8 {
  if load_table(file) is none { return bad_setup_code }
  Console.print("{file.text()}: no gaps")
  0
}

// Finds out now whether the log or the states can go there, and not when the service has run.
fn prepare_destination(file: cli.File, rules: cli.File, name: Literal) {
  if io.is_same_file(file.path(), rules.path()) {
    fail error.other("{name} can't be the table's file")
  }

  destination.prepare(file.path())
}

fn run(program: Setting, arguments: [Text], options: Run) -> u8 {
  // Any signal could end the wrapper until it's caught, so only the table is read before that.
  claim never uses files except [load_table, serve]
  claim never uses exec.start except [serve]

  rules = load_table(options.rules) else return bad_setup_code

  inbox.open((edit signals) => serve(rules, program, arguments, options, edit signals)) catch e {
    io.report(bad_setup_code, "sigtrans: {e}")
  }
}

// There's only an Inbox while signals are being caught. This fails if a destination can't be used.
fn serve(
  rules: SignalTable,
  program: Setting,
  arguments: [Text],
  options: Run,
  edit signals: Inbox,
) -> u8 {
  if options.log is some(file) { prepare_destination(file, options.rules, "the log") }
  if options.states is some(file) { prepare_destination(file, options.rules, "the states' file") }

  outlets = outlet.open()
  queue = if options.states is none { PendingUpdates.unwanted() } else { PendingUpdates.new() }
  (Finished { report, time_for_log }, _open_until_logged) = with StateQueue = take queue {
    tasks.all(
      () => supervisor.run(rules, program, arguments, outlets, edit signals),
      () => if options.states is some(file) {
        state_file.write(file.path(), outlets)
      } else {
        none
      },
    )
  }

  is_logged = log_file.write(report.text(), options.log?.path(), outlets, time_for_log)
  if is_logged { report.exit_code() } else { lost_log_code }
}

fn main() -> u8 {
  if descriptors.is_second_copy() { return descriptors.switch_output() }

  command = cli.read<Sigtrans>("sigtrans") catch e { return cli.report(e) }
  match command {
    :check(file) => check(file)
    :run(program, arguments, options) => run(program.setting(), arguments.texts(), options)
  }
}
