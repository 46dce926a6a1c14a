// sigtrans check TABLE
// sigtrans run --table TABLE [--log FILE] [--states FILE] PROGRAM [ARGUMENT...]
//
// Stands in front of a service, and translates the signals that it's sent according to its state.
import cli
import error
import exec
import io
import system
import tasks
import unix { ProcessControl }
import ./descriptors
import ./inbox { Inbox }
import ./line_file
import ./outlet { Outlet, Outlets }
import ./process
import ./signal_table { SignalTable }
import ./state_file
import ./state_queue { PendingUpdates, StateQueue }
import ./supervisor { Finished }
import ./table_file { BadTable }
import ./translator

// Nothing is started unless a table has passed the check.
claim before descriptors.switch_to_append { signal_table.Draft.checked returned _ }
claim before process.start { signal_table.Draft.checked returned _ }
claim never uses exec.start except [process.start, descriptors.switch_to_append]

// The service is only ever signaled or killed by the translator, whose claims say when.
claim never uses ProcessControl.signal except [process.Target.signal]
claim never uses Exec.signal except [process.Target.kill]
claim never uses translator.Service.signal except [translator.Translator.deliver]
claim never uses translator.Service.kill except [translator.Translator.advance]

// A state is only reported as the translator enters it, and the end as the run closes.
claim never uses StateQueue.add except [translator.Translator.enter]
claim never uses StateQueue.end except [supervisor.Supervisor.close]
claim never uses StateQueue.take_all except [state_file.Writer.write_all]
claim never uses StateQueue.finish except [state_file.write]

// Translates, holds, merges or drops a service's signals according to its state.
type Sigtrans =
  | check(file: cli.File)                                // check a table for gaps
  | run(program: cli.Setting, arguments: cli.Rest, Run)  // run a service behind a table

data Run {
  rules: cli.File,    // what each signal means in each state
  log: cli.File?,     // add the closing log to this file, and not to standard error
  states: cli.File?,  // add a line to this file at each change of state
}

Sigtrans is cli.Cli

Run is cli.Cli {
  rules as "-t --table TABLE", log as "-l --log FILE", states as "--states FILE"
}

const bad_setup_code: u8 = 2
const lost_log_code: u8 = 125

// Reports all that's wrong with the table, and returns none, unless it's complete.
fn load_table(file: cli.File) -> SignalTable? {
  text = io.read_text(file.path()) catch e {
    Log.line("sigtrans: {e}")
    return none
  }

  table_file.parse(text) catch BadTable { problems } {
    for problem in problems {
      Log.line("sigtrans: {file}: {system.unquoted_line(problem)}")
    }

    return none
  }
}

fn check(file: cli.File) -> u8 {
  if load_table(file) is none { return bad_setup_code }
  Console.print("{file.text()}: no gaps")
  0
}

// Finds out now whether a log can be written, and not when the service has already run.
fn check_log(file: cli.File, rules: cli.File, name: Literal) {
  if io.is_same_file(file.path(), rules.path()) {
    fail error.other("{name} can't be the table's file")
  }

  // Waiting here would hold up a stop. So a pipe isn't opened, since it may have no reader yet, and
  // a file that's locked passes.
  if io.stat(file.path())?.kind is some(:pipe) { return }
  _ = line_file.try_add(file.path(), "")
  if io.stat(file.path())?.kind is some(:file) { descriptors.switch_to_append(file.path()) }
}

// Returns whether all of the log was written where it was meant to go. `patience` only limits
// waiting for other programs, so that a long log or a slow disk doesn't lose the account.
fn write_log(text: Str, file: cli.File?, outlets: Outlets, patience: Duration) -> Bool {
  named = file else return write_within(patience, outlets.error, text)

  add_to(named.path(), text, outlets, patience / 2) catch e {
    _ = write_within(patience / 2, outlets.error, "sigtrans: {e}\n{text}")
    return false
  }

  true
}

// line_file would wait for a stream's reader without a limit, so it's only given files.
fn add_to(path: Path, text: Str, outlets: Outlets, patience: Duration) {
  if io.stat(path)?.kind is none | some(:file) {
    deadline = Clock.monotonic() + patience
    while not line_file.try_add(path, text) {
      if Clock.monotonic() >= deadline { fail io.error(path, :busy) }
      _ = tasks.sleep(line_file.retry_time)
    }
  } else if outlets.named(path) is some(own) {
    if not write_within(patience, own, text) { fail error.other("the log's stream didn't take it") }
  } else {
    tasks.limit_waits(patience, () => exec.output_to(path, add => add(text)))
  }
}

fn write_within(patience: Duration, to: Outlet, text: Str) -> Bool {
  lines = "\n{text}"  // This ends any line that the service left unfinished.
  tasks.limit_waits(patience, () => to.write(lines))
}

fn run(program: Setting, arguments: [Text], options: Run) -> u8 {
  // Any signal could end the wrapper until it's caught, so only the table is read before that.
  claim never uses files except [load_table, serve]
  claim never uses exec.start except [serve]

  rules = load_table(options.rules) else return bad_setup_code

  inbox.open((edit signals) => serve(rules, program, arguments, options, edit signals)) catch e {
    io.report(bad_setup_code, "sigtrans: {e}")
  }
}

// There's only an Inbox while signals are being caught. This fails if a log can't be used.
fn serve(
  rules: SignalTable,
  program: Setting,
  arguments: [Text],
  options: Run,
  edit signals: Inbox,
) -> u8 {
  if options.log is some(file) { check_log(file, options.rules, "the log") }
  if options.states is some(file) { check_log(file, options.rules, "the states' file") }

  outlets = outlet.open()
  queue = if options.states is none { PendingUpdates.unwanted() } else { PendingUpdates.new() }
  (Finished { report, time_for_log }, _open_until_logged) = with StateQueue = take queue {
    tasks.all(
      () => supervisor.run(rules, program, arguments, outlets, edit signals),
      () => if options.states is some(file) {
        state_file.write(file.path(), outlets)
      } else {
        none
      },
    )
  }

  is_logged = write_log(report.text(), options.log, outlets, time_for_log)
  if is_logged { report.exit_code() } else { lost_log_code }
}

fn main() -> u8 {
  if descriptors.is_second_copy() { return descriptors.switch_output() }

  command = cli.read<Sigtrans>("sigtrans") catch e { return cli.report(e) }
  match command {
    :check(file) => check(file)
    :run(program, arguments, options) => run(program.setting(), arguments.texts(), options)
  }
}
