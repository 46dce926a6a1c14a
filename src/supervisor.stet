// The event loop. It tells the translator about signals, phrases, the time and the service's end.
// It never writes, so no reader can hold up a signal or a limit.
import system
import tasks
import ./backlog { Backlog, Backlogs }
import ./closing_log { Report }
import ./inbox { Inbox }
import ./outlet { Outlets }
import ./phrases { Line }
import ./process { CannotStart, Exit, Process }
import ./relay { Relay }
import ./signal_table { SignalTable }
import ./signals { Signal }
import ./state_queue { StateQueue }
import ./translator { Service, Translator }

// How long past the stop limit the wrapper waits for the service to go and its output to be read,
// and then again for the closing log to be read.
const grace = 2s

pub data Finished { report: Report, time_for_log: Duration }

type Supervisor { translator: Translator, began: MonotonicTime, began_on: Moment }

// Runs the service until it has ended, and accounts for the signals that came meanwhile.
pub fn run(
  rules: SignalTable,
  program: Setting,
  arguments: [Text],
  outlets: Outlets,
  edit signals: Inbox,
) -> Finished {
  var supervisor = Supervisor {
    translator: Translator.new(rules),
    began: Clock.monotonic(),
    began_on: Clock.now(),
  }

  var service = process.start(program, arguments, outlets.are_joined) catch CannotStart { ending } {
    with Service = process.no_target() {
      return supervisor.close(edit signals, Exit { ending }, lost_output: false)
    }
  }

  var relay = Relay.new(service.output, service.error, rules.phrases.map(phrase => phrase.text))
  with Service = service.target(), Backlog = Backlogs.new() {
    _ = tasks.race(
      () => supervisor.watch(edit service, edit relay, edit signals),
      () => backlog.pass_on(:output, outlets.output),
      () => backlog.pass_on(:error, outlets.error),
    )

    supervisor.close(edit signals, service.exit(), lost_output: relay.has_lost_output())
  }
}

fn Supervisor.now(self) -> Duration { Clock.monotonic() - @began }

fn Supervisor.watch(edit self, edit service: Process, edit relay: Relay, edit signals: Inbox) {
  proved require service.life is :running

  // Returning kills the service, so that waits until it has ended or its stop limit has run out.
  claim service.life is :all_gone(_)
    or (@translator.stop_requested_at is some(at)
      and last Supervisor.now returned time
      and time >= at + @translator.rules.stop_limit)

  // Signals are only dropped for want of a service once it has really ended.
  claim before Translator.end { has_seen_end() }

  // The ledger gains as many signals as were taken.
  claim @translator.ledger.size() == (old @translator).ledger.size() + count_taken()

  // Nothing is read, taken or decided between rounds.
  claim never uses Relay.listen except [Supervisor.run_round]
  claim never uses Inbox.take_all except [Supervisor.run_round]
  claim never uses Translator.hear except [Supervisor.run_round]
  claim never uses Translator.time_out except [Supervisor.run_round]
  claim never uses Translator.advance except [Supervisor.run_round]

  while not @is_finished(service, relay) {
    @wait(service, relay, edit signals)
    @run_round(edit service, edit relay, edit signals)
  }
}

// Everything that has happened is taken in before a held signal is released. Signals come last, so
// that a stop which was sent before the ready phrase still cancels a held reload.
fn Supervisor.run_round(edit self, edit service: Process, edit relay: Relay, edit signals: Inbox) {
  // The lines are heard just as they were read, and in that order.
  claim never uses Translator.hear except [Supervisor.hear_all]
  claim before Supervisor.hear_all(_, lines) {
    last Relay.listen returned answer and answer == lines
  }

  // The lines come first, then the signals, then the timeout, and then one `advance`.
  claim before Inbox.take_all {
    has_heard_lines() and last Relay.listen(_, is_urgent) returned _ and is_urgent
  }

  claim before Translator.time_out {
    has_heard_lines() and has_taken_signals() and Inbox.take_all called
  }

  claim before Relay.unfinished { has_heard_lines() }
  claim before Translator.advance {
    has_heard_lines()
      and has_taken_signals()
      and Translator.time_out.calls.size == Inbox.take_all.calls.size
  }

  // No round skips or repeats any of that.
  claim Relay.listen.calls.size == 1 and Supervisor.hear_all.calls.size == 1
  claim has_taken_signals() and Translator.advance.calls.size == 1
  claim @translator.ledger.size() == (old @translator).ledger.size() + count_taken()

  // A timeout goes by this time. If the wrapper is suspended further down, a later reading could be
  // past the timeout while a line that came in time is still unread.
  claim before Translator.time_out(_, time) {
    any Supervisor.now returned earlier { time == earlier }
  }

  known_until = @now()

  must_decide = @must_decide(edit signals)
  @hear_all(relay.listen(is_urgent: must_decide))
  service.check_all_gone()

  // Otherwise the output may not have been read, so a signal that has just come waits for a round.
  if must_decide { @decide(edit service, relay, edit signals, known_until) }
  @act(edit service, relay)
}

// Whether this round has read the output, and heard every line of it, and has yet to act.
spec fn has_heard_lines() -> Bool {
  Relay.listen.calls.size == 1
    and last Relay.listen returned lines
    and Translator.hear.calls.size == lines.size
    and Translator.advance never called
}

// Whether this round has asked if there's anything to decide, and taken the signals if there is.
spec fn has_taken_signals() -> Bool {
  Supervisor.must_decide.calls.size == 1
    and Inbox.take_all.calls.size == if Supervisor.must_decide returned true { 1 } else { 0 }
}

// Takes in the signals that have arrived, and then gives the timeout its turn.
fn Supervisor.decide(
  edit self,
  edit service: Process,
  relay: Relay,
  edit signals: Inbox,
  known_until: Duration,
) {
  claim before Translator.time_out(_, _, now, is_behind) { is_up_to_date(now, is_behind) }

  arrived = signals.take_all()
  @look_for_end(edit service, is_about_to_act: true)
  @receive_all(arrived)
  @translator.time_out(known_until, @now(), is_behind: relay.is_behind())
}

// Releases what's held, or kills the service, if that's due.
fn Supervisor.act(edit self, edit service: Process, relay: Relay) {
  claim before Translator.advance(_, now, is_behind, unfinished) {
    is_up_to_date(now, is_behind) and last Relay.unfinished returned answer and answer == unfinished
  }

  // The time is read first, so that a service is only killed if it was still running by then.
  now = @now()
  @look_for_end(edit service, is_about_to_act: @translator.may_act(now))
  @translator.advance(now, is_behind: relay.is_behind(), unfinished: relay.unfinished())
}

// Whether these are the latest answers of the clock and the relay.
spec fn is_up_to_date(now: Duration, is_behind: Bool) -> Bool {
  (last Supervisor.now returned time and now == time)
    and (last Relay.is_behind returned answer and answer == is_behind)
}

// Tells the translator if the service has ended. It's only worth asking the system about the
// service's own process just before that might be acted on.
fn Supervisor.look_for_end(edit self, edit service: Process, is_about_to_act: Bool) {
  claim if is_about_to_act and old service.life is :running { Process.has_own_process_ended called }
  claim (service.life is not :running)
    == (old service.life is not :running or Process.has_own_process_ended returned true)
  claim @translator.has_ended == ((old @translator).has_ended or service.life is not :running)
  claim @translator.ledger.size() == (old @translator).ledger.size()

  if is_about_to_act { service.check_own_process() }
  if service.life is not :running { @translator.end() }
}

spec fn has_seen_end() -> Bool {
  (any Process.collect_exit returned exit { exit is not none })
    or Process.has_own_process_ended returned true
}

spec fn count_taken() -> Int { Inbox.take_all.calls.sum(call => call.result?.size else 0) }

// Whether any signal is held or is waiting to be taken, or a timeout is counting.
fn Supervisor.must_decide(self, edit signals: Inbox) -> Bool {
  claim if not @translator.ledger.held.is_empty() { result }
  claim if @translator.timeout_time() is not none { result }

  @awaits_phrase() or signals.has_any()
}

fn Supervisor.awaits_phrase(self) -> Bool {
  @is_holding() or @translator.timeout_time() is not none
}

fn Supervisor.is_holding(self) -> Bool { not @translator.ledger.held.is_empty() }

fn Supervisor.leaving_time(self) -> Duration? {
  @translator.kill_time().map(limit => limit + grace)
}

fn Supervisor.is_finished(self, service: Process, relay: Relay) -> Bool {
  (service.life is :all_gone(_) and relay.is_finished())
    or (@leaving_time() is some(leave) and @now() >= leave)
}

// How long the loop may sleep if nothing happens.
fn Supervisor.time_left(self, now: Duration, is_behind: Bool) -> Duration {
  // It's never asleep when a held stop or a kill falls due, or when it's time to leave.
  claim if @translator.stop_requested_at is some(at) {
    result <= at + @translator.rules.stop_limit + grace - now
  }

  claim if @translator.stop_requested_at is some(at)
      and not @translator.has_ended
      and not @translator.was_killed {
    result <= at + @translator.rules.stop_limit - now
      and (not @is_holding() or result <= at + @translator.rules.stop_wait - now)
  }

  // Nor is it when a timeout falls due, unless that has to wait for the reader.
  claim if @translator.timeout_time() is some(due) and not is_behind { result <= due - now }

  deadline = @translator.next_deadline() else @leaving_time()
  left = if deadline is some(time) { time - now } else { forever }

  // While output is unread a timeout can't fire, and it's the reader that wakes the loop.
  if not is_behind and @translator.timeout_time() is some(due) {
    min(left, due - now)
  } else {
    left
  }
}

fn Supervisor.wait(self, service: Process, relay: Relay, edit signals: Inbox) {
  // The time that's left is worked out from the clock's latest reading.
  claim before Supervisor.time_left(_, now) { last Supervisor.now returned time and now == time }

  time_left = @time_left(@now(), relay.is_behind())

  _ = tasks.race(
    () => signals.wait(),
    () => relay.wait(is_urgent: @awaits_phrase()),
    () => service.wait(),
    () => tasks.sleep(time_left),
  )
}

fn Supervisor.hear_all(edit self, lines: [Line]) {
  claim before Translator.hear(_, line) { line == lines[Translator.hear.calls.size] }
  claim Translator.hear.calls.size == lines.size

  // The clock is read after the lines were, so a state's time never starts before its line came.
  claim before Translator.hear(_, _, now) { last Supervisor.now returned time and now == time }

  now = @now()
  for line in lines { @translator.hear(line, now) }
}

fn Supervisor.receive_all(edit self, arrived: [Signal]) {
  claim before Translator.receive(_, signal, now) {
    arrived.get(Translator.receive.calls.size) == signal
      and last Supervisor.now returned time
      and now == time
  }

  claim @translator.ledger.size() == (old @translator).ledger.size() + arrived.size
  claim if (old @translator).has_ended { @translator.has_ended and StateQueue.add never called }

  for signal in arrived { @translator.receive(signal, @now()) }
}

fn Supervisor.close(edit self, edit signals: Inbox, exit: Exit, lost_output: Bool) -> Finished {
  // The report has every signal in the ledger, and every timeout that fired.
  claim result.report.firings == (old @translator).firings
  claim @translator.ledger.held.is_empty()
  claim is_permutation(result.report.entries, @translator.ledger.settled)
  claim result.report.entries.size == (old @translator).ledger.size() + count_taken()

  // `ended` is reported once, and last. The log says so unless every line has been written.
  claim StateQueue.end.calls.size == 1 and StateQueue.add never called
  claim last StateQueue.progress returned progress
    and result.report.lost_states == (progress is not :complete)

  // That wait leaves the log at least half of its time.
  claim result.time_for_log >= grace / 2

  @translator.end()
  @receive_all(signals.take_all())

  // The states come first, since the log says whether any were lost. They get up to half its time.
  now = @now()
  patience = @time_for_log(now)
  StateQueue.end(now, deadline: @began + now + patience / 2)
  @wait_for_states(edit signals)
  waited = min(@now() - now, patience / 2)

  report = Report {
    began: @began_on,
    entries: @translator.ledger.entries(),
    firings: @translator.firings,
    ending: exit.ending,
    killed_leftovers: exit.killed_leftovers,
    reached_stop_limit: @translator.was_killed,
    lost_output,
    lost_states: StateQueue.progress() is not :complete,
  }

  Finished { report, time_for_log: patience - waited }
}

// No later signal can shorten this, so act as if a stop had just been requested, if none was.
fn Supervisor.time_for_log(self, now: Duration) -> Duration {
  limit = @translator.kill_time() else now + @translator.rules.stop_limit
  max(limit - now, 0s) + grace
}

fn Supervisor.wait_for_states(edit self, edit signals: Inbox) {
  proved require @translator.has_ended

  claim @translator.ledger.size() == (old @translator).ledger.size() + count_taken()
  claim @translator.has_ended and @translator.firings == (old @translator).firings
  claim StateQueue.add never called

  while StateQueue.progress() is :writing {
    _ = tasks.race(() => signals.wait(), () => state_queue.wait_for_writer())
    @receive_all(signals.take_all())
  }
}
