// Decides what becomes of each signal. It's told what happened and when, and it reaches the service
// only through the port below. It tells the StateQueue of each state that it enters.
import ./ledger { Arrival, Effect, Firing, Ledger, Outcome }
import ./phrases { Found }
import ./signal_table { Delivery, Phrase, Row, SignalTable, State, Timeout, is_reload_signal }
import ./signals { Signal }
import ./state_queue { Change, StateQueue }

pub port Service {
  // Returns false if the signal wasn't sent.
  signal(kind: Signal) -> Bool

  // Kills the service and every process that it started.
  kill()
}

pub type Translator {
  pub readonly rules: SignalTable,
  pub readonly state: State = :starting,
  // When the service last entered that state.
  pub readonly entered_at: Duration = 0s,
  pub readonly ledger: Ledger = Ledger.new(),
  pub readonly firings: List<Firing> = [],  // oldest first
  // When the first stop request came. Later ones don't move the limits.
  pub readonly stop_requested_at: Duration? = none,
  pub readonly was_killed: Bool = false,
  pub readonly has_ended: Bool = false,
}
  // The reload signal is only ever held as a reload.
  claim every held in @ledger.held { is_honest(@rules, held.delivery) }

  // A stop request leaves nothing but a stop held.
  claim every held in @ledger.held {
    (held.delivery is :stop(_)) == (@stop_requested_at is not none)
  }

  // A service only stops once, so there's never a second held stop.
  claim if @stop_requested_at is not none { @ledger.held.size <= 1 }

  // Nothing is left held, and so missing from the closing log, once the service has ended.
  claim if @has_ended { @ledger.held.is_empty() }

  // What's held for a signal, or logged as delivered for it, is what its cell in the table says.
  claim every held in @ledger.held { asked_for(@rules, held.arrival) == held.delivery }
  claim every entry in @ledger.settled {
    if entry.outcome is :delivered(sent, _) {
      asked_for(@rules, entry.arrival) is some(delivery) and delivery.signal() == sent
    }
  }

  // No state comes after stopping, so a service on its way out is never told to reload.
  claim every method {
    if old @state is :stopping { @state is :stopping }
  }

  // The table never changes, and nor does an outcome once it's settled.
  claim every method {
    identical(@rules, old @rules) and @ledger.settled.starts_with(old @ledger.settled)
  }

spec fn is_honest(rules: SignalTable, delivery: Delivery) -> Bool {
  (delivery is :reload(_)) == is_reload_signal(rules.rows, delivery.signal())
}

// What the table has the service sent for a signal, at once or after holding it.
spec fn asked_for(rules: SignalTable, arrival: Arrival) -> Delivery? {
  row = try rules.row(arrival.signal)
  cell = if row.action(arrival.state) is :hold { row.ready } else { row.action(arrival.state) }
  if cell is :deliver(delivery) { delivery } else { none }
}

// How often the ledger says that the service was sent this signal.
spec fn count_logged(account: Ledger, kind: Signal) -> Int {
  account.settled.count(entry => entry.outcome is :delivered(logged, _) and logged == kind)
}

// How often it really was, in the current call.
spec fn count_sent(kind: Signal) -> Int {
  Service.signal.calls.count(call => call.args.kind == kind and call.result == true)
}

spec fn count_reloads(rows: [Row]) -> Int {
  Service.signal.calls.count(call => is_reload_signal(rows, call.args.kind) and call.result == true)
}

// Whether the current call has reported one entry into `to`, or none if the state stayed.
spec fn has_reported(from: State, to: State, at: Duration, by_timeout: Bool) -> Bool {
  StateQueue.add.calls.size == (if to == from { 0 } else { 1 })
    and every StateQueue.add(change) returned _ { change == Change { state: to, at, by_timeout } }
}

pub fn Translator.new(rules: SignalTable) -> Translator {
  claim result.state is :starting and result.ledger.size() == 0 and identical(result.rules, rules)
  claim result.stop_requested_at is none and not result.was_killed and not result.has_ended
  claim result.entered_at == 0s and result.firings.is_empty()

  Translator { rules }
}

// Takes in one signal. Call `advance` once all that has happened so far has been taken in.
pub fn Translator.receive(edit self, signal: Signal, now: Duration) {
  claim before Service.signal(sent) { not is_reload_signal(old @rules.rows, sent) }
  claim Service.kill never called

  // A `send` or `stop` cell is carried out at once, and nothing else is sent.
  spec cell = (old @rules).row(signal).map(own => own.action(old @state))
  claim before Service.signal(sent) { cell is some(:deliver(asked)) and sent == asked.signal() }
  claim Service.signal.calls.size
    == if cell is some(:deliver(:send(_) | :stop(_))) and not @has_ended { 1 } else { 0 }

  // Only a stop that was really sent changes the state.
  claim @state
    == if cell is some(:deliver(:stop(_))) and Service.signal returned true {
      :stopping
    } else {
      old @state
    }

  // The signal is in the ledger as it came, under the next number.
  spec observed = Arrival { signal, at: now, state: old @state }
  claim @ledger.size() == old @ledger.size() + 1
  claim (@ledger.held.last() is some(held)
      and held.number == @ledger.size()
      and held.arrival == observed)
    or (@ledger.settled.last() is some(entry)
      and entry.number == @ledger.size()
      and entry.arrival == observed)

  // The ledger counts as delivered just the signals that were sent.
  claim every kind: Signal {
    count_logged(@ledger, kind) == count_logged(old @ledger, kind) + count_sent(kind)
  }

  // The first stop request starts the limits, and nothing else starts or moves them.
  claim @stop_requested_at
    == if old @stop_requested_at is none
        and @rules.row(signal) is some(own)
        and own.requests_stop(old @state) {
          some(now)
        } else {
          old @stop_requested_at
        }

  // Until a stop is requested, a signal that the table holds leaves its delivery in the queue.
  claim if @rules.row(signal) is some(own)
      and own.action(old @state) is :hold | :deliver(:reload(_))
      and @stop_requested_at is none
      and not @has_ended {
    any held in @ledger.held { own.ready == :deliver(held.delivery) }
  }

  // A stop request is sent or held, unless the service is already stopping or gone.
  claim if @rules.row(signal) is some(own)
      and own.requests_stop(old @state)
      and old @state is not :stopping
      and not @has_ended {
    if own.action(old @state) is :deliver(:stop(kind)) {
      any Service.signal(sent) returned _ { sent == kind }
    } else {
      @ledger.held.first()?.delivery is some(:stop(_))
    }
  }

  // Only the first stop request takes anything out of the queue, so a held stop stays there.
  claim if @stop_requested_at == old @stop_requested_at {
    @ledger.held.starts_with(old @ledger.held)
  }

  claim @was_killed == old @was_killed and @has_ended == old @has_ended
  claim @entered_at == if @state == old @state { old @entered_at } else { now }
  claim @firings == old @firings
  claim has_reported(old @state, @state, now, by_timeout: false)

  arrival = Arrival { signal, at: now, state: @state }
  row = @rules.row(signal) else {
    @ledger.record(arrival, :dropped(:unlisted))
    return
  }

  if row.requests_stop(@state) and @stop_requested_at is none {
    @ledger.drop_held(:canceled_by_stop)
    @stop_requested_at = now
  }

  if @has_ended {
    @ledger.record(arrival, :dropped(:service_ended))
    return
  }

  match row.action(@state) {
    :drop => @ledger.record(arrival, :dropped(:by_table))
    :merge => {
      target: ledger.MergeTarget = if @state is :reloading {
        :reload_under_way
      } else {
        :stop_under_way
      }

      @ledger.record(arrival, :merged(target))
    }
    // A reload always goes through the queue, even when the service is ready. That way it merges
    // with one that's about to be released, and a stop that came at the same moment cancels it.
    :hold | :deliver(:reload(_)) => @hold(arrival, row)
    :deliver(delivery) => {
      outcome = @deliver(delivery, now)
      @ledger.record(arrival, outcome)
    }
  }
}

fn Translator.hold(edit self, arrival: Arrival, row: Row) {
  proved require @rules.rows.has(row) and not @has_ended
  proved require if row.ready is :deliver(:stop(_)) { @stop_requested_at is not none }
  proved require row.ready is :deliver(wanted) and asked_for(@rules, arrival) == wanted

  // A signal only merges into a held one that will do its job.
  claim if @ledger.settled.size > (old @ledger.settled).size
      and @ledger.settled.last()?.outcome is some(:merged(:held(number))) {
    any held in @ledger.held {
      held.number == number
        and (row.ready == :deliver(held.delivery)
          or (held.delivery is :stop(_) and row.ready is :deliver(:stop(_))))
    }
  }

  :deliver(delivery) = row.ready else panic("a table only holds what its ready column delivers")

  if @stop_requested_at is not none and delivery is not :stop(_) {
    @ledger.record(arrival, :dropped(:canceled_by_stop))
  } else if @ledger.held.first_where(held => can_merge(delivery, held.delivery)) is some(earlier) {
    @ledger.record(arrival, :merged(:held(earlier.number)))
  } else {
    @ledger.hold(arrival, delivery)
  }
}

// A service only stops once, so held stops merge even if their signals differ.
fn can_merge(later: Delivery, earlier: Delivery) -> Bool {
  later == earlier or (later is :stop(_) and earlier is :stop(_))
}

fn Translator.deliver(
  edit self,
  delivery: Delivery,
  now: Duration,
  by_timeout: Bool = false,
) -> Outcome {
  // This is as of now, so a reload that was just sent rules out a second one.
  proved require if is_reload_signal(@rules.rows, delivery.signal()) {
    @state is :ready and delivery is :reload(_)
  }

  proved require if delivery is :reload(_) { @state is :ready }

  claim if delivery is :reload(_) and result is :delivered(_, _) { @state is :reloading }

  if not Service.signal(delivery.signal()) { return :dropped(:not_sent) }

  match delivery {
    :send(_) => {}
    :reload(_) => @enter(:reloading, now)
    :stop(_) => if @state is not :stopping { @enter(:stopping, now, by_timeout) }
  }

  :delivered(delivery.signal(), now)
}

fn Translator.enter(edit self, state: State, now: Duration, by_timeout: Bool = false) {
  proved require @state is not :stopping

  @state = state
  @entered_at = now
  StateQueue.add(Change { state, at: now, by_timeout })
}

// Takes in a line of output. This releases nothing, since the next line may already say that it's
// no longer safe.
pub fn Translator.hear(edit self, line: [Found], now: Duration) {
  claim identical(self, Translator { ..old self, state: @state, entered_at: @entered_at })

  // The state changes by the line's winning phrase, and stays if it has none. If that takes a ready
  // service to reloading or starting, the text after the phrase is judged once more.
  claim if line.all(found => not leads_out(@rules, old @state, found, 0)) { @state == old @state }
  claim every at, first in line {
    if wins(@rules, old @state, line, at, 0) {
      phrase = @rules.phrases[first.index]
      end = first.start + phrase.text.size
      if old @state is :ready
          and phrase.to is :reloading | :starting
          and line.any(found => leads_out(@rules, phrase.to, found, end)) {
        every later, second in line {
          if wins(@rules, phrase.to, line, later, end) { @state == @rules.phrases[second.index].to }
        }
      } else {
        @state == phrase.to
      }
    }
  }

  // A line that changes the state restarts its time, and no other line does.
  claim @entered_at
    == if line.any(found => leads_out(@rules, old @state, found, 0)) {
      now
    } else {
      old @entered_at
    }

  // Each state that the line leads to is reported, in order, even if the line then leaves it.
  claim if line.all(found => not leads_out(@rules, old @state, found, 0)) {
    StateQueue.add never called
  }

  claim every at, first in line {
    if wins(@rules, old @state, line, at, 0) {
      through = @rules.phrases[first.index].to
      StateQueue.add.calls.size == (if @state == through { 1 } else { 2 })
        and StateQueue.add.calls[0].args.change.state == through
        and StateQueue.add.calls[StateQueue.add.calls.size - 1].args.change.state == @state
    }
  }

  claim before StateQueue.add(change) { change.at == now and not change.by_timeout }

  // A service that says it's no longer ready only counts as ready if it then says so again.
  claim if old @state is :ready
      and @state is :ready
      and line.any(found => leads_out(@rules, :ready, found, 0)) {
    any left in line {
      leads_out(@rules, :ready, left, 0) and any back in line {
        @rules.phrases.get(back.index)?.to is some(:ready)
          and back.start >= left.start + @rules.phrases[left.index].text.size
      }
    }
  }

  was_ready = @state is :ready
  end = @follow_phrase(line, from_byte: 0, now: now) else return
  if was_ready and @state is :reloading | :starting {
    _ = @follow_phrase(line, from_byte: end, now: now)
  }
}

// Judges the text of a line from that byte on. Returns where the winning phrase ends, if any.
fn Translator.follow_phrase(edit self, line: [Found], from_byte: Int, now: Duration) -> Int? {
  winner = try line.first_where(found => {
    found.start >= from_byte and @rules.phrases[found.index].from == @state
  })

  phrase = @rules.phrases[winner.index]
  @enter(phrase.to, now)
  winner.start + phrase.text.size
}

spec fn leads_out(rules: SignalTable, state: State, found: Found, from_byte: Int) -> Bool {
  found.start >= from_byte and rules.phrases.get(found.index)?.from == state
}

// Whether this is the first of the phrases from that byte on that lead out of the state.
spec fn wins(rules: SignalTable, state: State, line: [Found], at: Int, from_byte: Int) -> Bool {
  every other, found in line {
    other > at or leads_out(rules, state, found, from_byte) == (other == at)
  }
}

// When the state's time is up. There's no such time for a service that has ended, and after a stop
// request there's only one for a `ready` timeout.
spec fn due_time(translator: Translator) -> Duration? {
  timeout = try translator.rules.timeout(translator.state)
  applies = timeout.remedy is :ready or translator.stop_requested_at is none
  if applies and not translator.has_ended { translator.entered_at + timeout.length } else { none }
}

// The timeout that will fire if nothing else happens.
fn Translator.counting(self) -> Timeout? {
  timeout = try @rules.timeout(@state)
  if @has_ended or (timeout.remedy is :stop(_) and @stop_requested_at is not none) { return none }
  timeout
}

// Returns when `time_out` has to be called next, or none if no timeout is counting.
pub fn Translator.timeout_time(self) -> Duration? {
  claim result == due_time(self)

  @counting().map(timeout => @entered_at + timeout.length)
}

// Fires the state's timeout if its time was up by `known_until`. All that happened before then has
// been taken in, unless `is_behind` says that some output is unread. As with `hear`, it's `advance`
// that releases what's held.
pub fn Translator.time_out(edit self, known_until: Duration, now: Duration, is_behind: Bool) {
  spec fires = not is_behind and due_time(old self) is some(due) and known_until >= due
  spec remedy = (old @rules).timeout(old @state)?.remedy

  // Nothing happens unless it's due, and then it's recorded once.
  claim if not fires { identical(self, old self) and Service.signal never called }
  claim if fires {
    @firings.size == (old @firings).size + 1
      and @firings.starts_with(old @firings)
      and @firings.last() is some(firing)
      and firing.state == old @state
      and firing.at == now
  }

  // It can't fire again until the service has entered that state again.
  claim if fires { @state != old @state or due_time(self) is none }

  // `ready` only changes the state, as a phrase would.
  claim if fires and remedy is some(:ready) {
    @state is :ready
      and @firings.last()?.effect is some(:taken_as_ready)
      and identical(@ledger, old @ledger)
      and @stop_requested_at == old @stop_requested_at
      and Service.signal never called
  }

  // `stop` is a stop request that's sent at once, and is only recorded as sent if it really was.
  claim before Service.signal(sent) { remedy is some(:stop(asked)) and sent == asked }
  claim if fires and remedy is some(:stop(asked)) {
    @stop_requested_at == now
      and @ledger.held.is_empty()
      and Service.signal.calls.size == 1
      and if Service.signal returned true {
        @state is :stopping and @firings.last()?.effect == :sent(asked)
      } else {
        @state == old @state and @firings.last()?.effect == :not_sent(asked)
      }
  }

  // No timeout reloads the service, moves a stop's limits or takes a held stop away.
  claim before Service.signal(sent) { not is_reload_signal(old @rules.rows, sent) }
  claim if old @stop_requested_at is not none {
    @stop_requested_at == old @stop_requested_at and identical(@ledger, old @ledger)
  }

  claim @entered_at == if @state == old @state { old @entered_at } else { now }
  claim has_reported(old @state, @state, now, by_timeout: true)
  claim @was_killed == old @was_killed and @has_ended == old @has_ended
  claim @ledger.size() == old @ledger.size()
  claim every kind: Signal {
    count_logged(@ledger, kind) == count_logged(old @ledger, kind)
  }

  timeout = @counting() else return
  if is_behind or known_until < @entered_at + timeout.length { return }

  effect: Effect = match timeout.remedy {
    :ready => {
      @enter(:ready, now, by_timeout: true)
      :taken_as_ready
    }
    :stop(signal) => {
      @ledger.drop_held(:timed_out)
      @stop_requested_at = now
      if @deliver(:stop(signal), now, by_timeout: true) is :delivered(_, _) {
        :sent(signal)
      } else {
        :not_sent(signal)
      }
    }
  }

  @firings.push(Firing { state: timeout.state, at: now, effect })
}

// Releases the held signals that are due, and kills a service that has outlasted its stop limit.
// Output that hasn't been heard may say that it's no longer ready, or seem to end a new reload.
// `is_behind` says that some is unread, and `unfinished` has the positions of the phrases on lines
// that haven't ended.
pub fn Translator.advance(edit self, now: Duration, is_behind: Bool, unfinished: [Size]) {
  require unfinished.all(index => index < @rules.phrases.size)

  spec is_unsafe = is_behind or any index in unfinished {
    phrase = (old @rules).phrases[index]
    phrase.from is :ready or (phrase.from is :reloading and phrase.to is :ready)
  }

  // The service is only told to reload while it's known to be ready, with no earlier text that
  // would end the reload, and never after a stop request.
  claim before Service.signal(sent) {
    if is_reload_signal(old @rules.rows, sent) {
      old @state is :ready and not is_unsafe and old @stop_requested_at is none
    }
  }

  // Nothing is sent but what was held.
  claim before Service.signal(sent) {
    (old @ledger.held).any(held => held.delivery.signal() == sent)
  }

  claim if not (old self).may_act(now) { Service.signal never called and Service.kill never called }
  claim never uses Service.signal except [Translator.deliver]

  // Nothing stays held while the service is known to be ready, or past a stop's wait. If a reload
  // isn't safe, only that waits, with what's behind it.
  claim if @state is :ready and @ledger.held.first() is some(first) {
    is_unsafe and first.delivery is :reload(_)
  }

  claim if @stop_requested_at is some(at) and now >= at + @rules.stop_wait {
    @ledger.held.is_empty()
  }

  // Unless the service is stopping, a held signal only leaves the queue by being sent.
  claim if old @state is not :stopping {
    every held in old @ledger.held {
      @ledger.held.has(held)
        or any Service.signal(sent) returned _ { sent == held.delivery.signal() }
    }
  }

  // The oldest held signal is sent if the service is ready, or if it's a stop whose wait is over.
  spec is_wait_over = old @stop_requested_at is some(since) and now >= since + old @rules.stop_wait
  spec must_wait = is_unsafe and (old @ledger.held).first()?.delivery is some(:reload(_))
  spec must_send =
    (old @state is :ready and not must_wait) or (is_wait_over and old @state is not :stopping)
  claim if must_send and (old @ledger.held).first() is some(first) {
    any Service.signal(sent) returned _ { sent == first.delivery.signal() }
  }

  // Until then, all that's held stays held while the service is starting or reloading.
  claim if old @state is :starting | :reloading and not is_wait_over {
    Service.signal never called and identical(@ledger, old @ledger)
  }

  // A stop or a reload that was really sent changes the state, and nothing else does.
  claim @state
    == if @stop_requested_at is not none and Service.signal returned true {
      :stopping
    } else if count_reloads((old @rules).rows) > 0 {
      :reloading
    } else {
      old @state
    }

  // A reload is the last thing to be sent, so there's never a second one on top of it.
  claim before Service.signal(_) { count_reloads((old @rules).rows) == 0 }

  // A service is killed when it outlasts the stop limit, and never sooner.
  claim (Service.kill called)
    == (@stop_requested_at is some(at)
      and now >= at + @rules.stop_limit
      and not old @was_killed
      and not @has_ended)

  claim @was_killed == (old @was_killed or Service.kill called)
  claim @stop_requested_at == old @stop_requested_at and @has_ended == old @has_ended
  claim @entered_at == if @state == old @state { old @entered_at } else { now }
  claim has_reported(old @state, @state, now, by_timeout: false)
  claim @firings == old @firings
  claim @ledger.size() == old @ledger.size()
  claim every kind: Signal {
    count_logged(@ledger, kind) == count_logged(old @ledger, kind) + count_sent(kind)
  }

  is_in_doubt = is_behind or unfinished.any(index => holds_up_reload(@rules.phrases[index]))
  while @ledger.held.first() is some(oldest) and @is_due(oldest.delivery, now, is_in_doubt) {
    invariant if @stop_requested_at is none {
      @state == old @state or (old @state is :ready and @state is :reloading)
    }

    invariant count_reloads((old @rules).rows) == 0 or @state is :reloading

    // Signals only leave the queue, so all that was true of those in it still is.
    invariant every held in @ledger.held { (old @ledger.held).has(held) }

    // The first round sends the oldest held signal.
    invariant if must_send and (old @ledger.held).first() is some(first) {
      identical(self, old self)
        or any Service.signal(sent) returned _ { sent == first.delivery.signal() }
    }

    outcome: Outcome = if @state is not :stopping {
      @deliver(oldest.delivery, now)
    } else if oldest.delivery is :stop(_) {
      :merged(:stop_under_way)
    } else {
      :dropped(:service_stopping)
    }

    @ledger.settle_oldest(outcome)
  }

  if @is_past_stop_limit(now) and not @was_killed and not @has_ended {
    Service.kill()
    @was_killed = true
  }
}

// Whether `advance` might signal or kill the service at this time.
pub fn Translator.may_act(self, now: Duration) -> Bool {
  not @ledger.held.is_empty() or @is_past_stop_limit(now)
}

fn Translator.is_past_stop_limit(self, now: Duration) -> Bool {
  @kill_time() is some(limit) and now >= limit
}

// Whether a reload has to wait for the end of a line that has this phrase.
fn holds_up_reload(phrase: Phrase) -> Bool {
  (phrase.from, phrase.to) is (:ready, _) | (:reloading, :ready)
}

// Whether a held signal has to be settled now. After a stop request, only a stop can be held.
fn Translator.is_due(self, delivery: Delivery, now: Duration, is_in_doubt: Bool) -> Bool {
  match @state {
    :starting | :reloading => @release_time() is some(release) and now >= release
    :ready => not (is_in_doubt and delivery is :reload(_))
    :stopping => true
  }
}

fn Translator.release_time(self) -> Duration? {
  @stop_requested_at.map(at => at + @rules.stop_wait)
}

pub fn Translator.kill_time(self) -> Duration? {
  @stop_requested_at.map(at => at + @rules.stop_limit)
}

// Returns when `advance` has to be called next, even if nothing happens.
pub fn Translator.next_deadline(self) -> Duration? {
  // A stop that's still pending always has a deadline, and it's never past either of its limits.
  claim if @stop_requested_at is some(at) and not @has_ended and not @was_killed {
    result is some(deadline)
      and deadline <= at + @rules.stop_limit
      and (@ledger.held.is_empty() or deadline == at + @rules.stop_wait)
  }

  if @has_ended or @was_killed { return none }
  if @ledger.held.is_empty() { @kill_time() } else { @release_time() }
}

// Notes that the service is gone. Whatever is held, or arrives later, is dropped.
pub fn Translator.end(edit self) {
  claim @has_ended and @ledger.size() == old @ledger.size()
  claim every kind: Signal {
    count_logged(@ledger, kind) == count_logged(old @ledger, kind)
  }

  claim @stop_requested_at == old @stop_requested_at and @was_killed == old @was_killed
  claim @state == old @state and @firings == old @firings
  claim StateQueue.add never called

  @ledger.drop_held(:service_ended)
  @has_ended = true
}
