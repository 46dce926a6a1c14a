// The event loop. It tells the translator about signals, phrases, the time and the service's end.
// It never writes, so no reader can hold up a signal or a limit.
import queue
import system
import tasks
import ./closing_log { Report }
import ./inbox { Inbox }
import ./outlet { Outlets }
import ./process { CannotStart, Exit, Process }
import ./relay
import ./signal_table { SignalTable }
import ./translator { Service, Translator }

// How long past the stop limit the wrapper waits for the service to go and its output to be read,
// and then again for the closing log to be read.
const grace = 2s

pub data Finished { report: Report, time_for_log: Duration }

// The lines that have phrases, on their way from the relays to the loop.
shared port Heard = queue.Queue<List<Size>> { handle }

fn heard(take request: queue.Request<List<Size>>) -> queue.Response<List<Size>> {
  Heard.handle(request)
}

type Supervisor {
  translator: Translator,
  began: MonotonicTime,
  began_on: Moment,
  exit: Exit? = none,
  has_output_ended: Bool = false,
}

// Runs the service until it has ended, and accounts for the signals that came meanwhile.
pub fn run(
  rules: SignalTable,
  program: Setting,
  arguments: [Text],
  outlets: Outlets,
  edit signals: Inbox,
) -> Finished {
  var supervisor = Supervisor {
    translator: Translator.new(rules),
    began: Clock.monotonic(),
    began_on: Clock.now(),
  }

  service = process.start(program, arguments) catch CannotStart { ending } {
    with Service = process.no_target() {
      return supervisor.close(edit signals, Exit { ending }, lost_output: false)
    }
  }

  phrases = rules.phrases.map(phrase => phrase.text)
  with Service = service.target(), Heard = queue.Queue<List<Size>>.new(64) {
    (_, is_output_complete) = tasks.race(
      () => supervisor.watch(service, edit signals),
      () => relay_output(service, outlets, phrases),
    )

    supervisor.close(
      edit signals,
      supervisor.exit else Exit { ending: :unconfirmed },
      lost_output: not is_output_complete,
    )
  }
}

// Returns, once it's canceled, whether all of the output was passed on.
fn relay_output(service: Process, outlets: Outlets, phrases: [Text]) -> Bool {
  (has_output, has_error) = tasks.all(
    () => relay.run(service.output, outlets.output, phrases, found => {
      _ = queue.put(heard, found)
    }),
    () => relay.run(service.error, outlets.error, phrases, found => {
      _ = queue.put(heard, found)
    }),
  )

  queue.close(heard)
  _ = tasks.sleep(forever)
  has_output and has_error
}

fn Supervisor.now(self) -> Duration { Clock.monotonic() - @began }

fn Supervisor.watch(edit self, service: Process, edit signals: Inbox) {
  while not @is_finished() {
    @wait(service, edit signals)

    // Everything that has happened is taken in before a held signal is released.
    @take_phrases()
    if @exit is none and service.exit() is some(exit) {
      @exit = exit
      @translator.end()
    }

    @take_signals(edit signals)
    @translator.advance(@now())
  }
}

fn Supervisor.leaving_time(self) -> Duration? {
  @translator.kill_time().map(limit => limit + grace)
}

fn Supervisor.is_finished(self) -> Bool {
  (@exit is not none and @has_output_ended) or (@leaving_time() is some(leave) and @now() >= leave)
}

fn Supervisor.wait(self, service: Process, edit signals: Inbox) {
  deadline = @translator.next_deadline() else @leaving_time()
  time_left = if deadline is some(time) { time - @now() } else { forever }

  // A source that has ended would return at once in every round.
  _ = tasks.race(
    () => signals.wait(),
    () => if @has_output_ended { idle() } else { _ = queue.wait_for_item(heard) },
    () => if @exit is not none { idle() } else { service.wait() },
    () => tasks.sleep(time_left),
  )
}

fn idle() { _ = tasks.sleep(forever) }

fn Supervisor.take_phrases(edit self) {
  loop {
    match queue.try_pop(heard) {
      :ok(found) => @translator.hear(found)
      :not_yet => return
      :done => {
        @has_output_ended = true
        return
      }
    }
  }
}

fn Supervisor.take_signals(edit self, edit signals: Inbox) {
  for signal in signals.take_all() { @translator.receive(signal, @now()) }
}

fn Supervisor.close(edit self, edit signals: Inbox, exit: Exit, lost_output: Bool) -> Finished {
  // The report has every signal in the ledger.
  claim @translator.ledger.held.is_empty()
  claim is_permutation(result.report.entries, @translator.ledger.settled)

  @translator.end()
  @take_signals(edit signals)
  report = Report {
    began: @began_on,
    entries: @translator.ledger.entries(),
    ending: exit.ending,
    killed_leftovers: exit.killed_leftovers,
    reached_stop_limit: @translator.was_killed,
    lost_output,
  }

  // No signal is read after this, so act as if a stop had just been requested, if none was.
  now = @now()
  limit = @translator.kill_time() else now + @translator.rules.stop_limit
  Finished { report, time_for_log: max(limit - now, 0s) + grace }
}
