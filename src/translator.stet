// Decides what becomes of each signal. It's told what happened and when, and it reaches the service
// only through the port below.
import ./ledger { Arrival, Ledger, Outcome }
import ./signal_table { Delivery, Row, SignalTable, State }
import ./signals { Signal }

pub port Service {
  // Returns false if the signal wasn't sent.
  signal(kind: Signal) -> Bool

  // Kills the service and every process that it started.
  kill()
}

pub type Translator {
  pub readonly rules: SignalTable,
  pub readonly state: State = :starting,
  pub readonly ledger: Ledger = Ledger.new(),
  // When the first stop request came. Later ones don't move the limits.
  pub readonly stop_requested_at: Duration? = none,
  pub readonly was_killed: Bool = false,
  pub readonly has_ended: Bool = false,
}

pub fn Translator.new(rules: SignalTable) -> Translator { Translator { rules } }

// Takes in one signal. Call `advance` once all that has happened so far has been taken in.
pub fn Translator.receive(edit self, signal: Signal, now: Duration) {
  arrival = Arrival { signal, at: now, state: @state }
  row = @rules.row(signal) else {
    @ledger.record(arrival, :dropped(:unlisted))
    return
  }

  if row.requests_stop(@state) and @stop_requested_at is none {
    @ledger.drop_held(:canceled_by_stop)
    @stop_requested_at = now
  }

  if @has_ended {
    @ledger.record(arrival, :dropped(:service_ended))
    return
  }

  match row.action(@state) {
    :drop => @ledger.record(arrival, :dropped(:by_table))
    :merge => {
      target: ledger.MergeTarget = if @state is :reloading {
        :reload_under_way
      } else {
        :stop_under_way
      }

      @ledger.record(arrival, :merged(target))
    }
    // A reload always goes through the queue, even when the service is ready. That way it merges
    // with one that's about to be released, and a stop that came at the same moment cancels it.
    :hold | :deliver(:reload(_)) => @hold(arrival, row)
    :deliver(delivery) => {
      outcome = @deliver(delivery, now)
      @ledger.record(arrival, outcome)
    }
  }
}

fn Translator.hold(edit self, arrival: Arrival, row: Row) {
  :deliver(delivery) = row.ready else panic("a table only holds what its ready column delivers")

  if @stop_requested_at is not none and delivery is not :stop(_) {
    @ledger.record(arrival, :dropped(:canceled_by_stop))
  } else if @ledger.held.first_where(held => can_merge(delivery, held.delivery)) is some(earlier) {
    @ledger.record(arrival, :merged(:held(earlier.number)))
  } else {
    @ledger.hold(arrival, delivery)
  }
}

// A service only stops once, so held stops merge even if their signals differ.
fn can_merge(later: Delivery, earlier: Delivery) -> Bool {
  later == earlier or (later is :stop(_) and earlier is :stop(_))
}

fn Translator.deliver(edit self, delivery: Delivery, now: Duration) -> Outcome {
  if not Service.signal(delivery.signal()) { return :dropped(:not_sent) }

  match delivery {
    :send(_) => {}
    :reload(_) => @state = :reloading
    :stop(_) => @state = :stopping
  }

  :delivered(delivery.signal(), now)
}

// Takes in a line of output, given as the positions in the table of the phrases that it contains,
// in order. This releases nothing, since the next line may already say that it's no longer safe.
pub fn Translator.hear(edit self, found: [Size]) {
  if found.first_where(index => @rules.phrases[index].from == @state) is some(index) {
    @state = @rules.phrases[index].to
  }
}

// Releases the held signals that are due, and kills a service that has outlasted its stop limit.
pub fn Translator.advance(edit self, now: Duration) {
  while @ledger.held.first() is some(oldest) and @is_due(now) {
    outcome: Outcome = if @state is not :stopping {
      @deliver(oldest.delivery, now)
    } else if oldest.delivery is :stop(_) {
      :merged(:stop_under_way)
    } else {
      :dropped(:service_stopping)
    }

    @ledger.settle_oldest(outcome)
  }

  if @kill_time() is some(limit) and now >= limit and not @was_killed and not @has_ended {
    Service.kill()
    @was_killed = true
  }
}

// Whether held signals have to be settled now. After a stop request, only a stop can be held.
fn Translator.is_due(self, now: Duration) -> Bool {
  @state is :ready | :stopping or (@release_time() is some(release) and now >= release)
}

fn Translator.release_time(self) -> Duration? {
  @stop_requested_at.map(at => at + @rules.stop_wait)
}

pub fn Translator.kill_time(self) -> Duration? {
  @stop_requested_at.map(at => at + @rules.stop_limit)
}

// Returns when `advance` has to be called next, even if nothing happens.
pub fn Translator.next_deadline(self) -> Duration? {
  if @has_ended or @was_killed { return none }
  if @ledger.held.is_empty() { @kill_time() } else { @release_time() }
}

// Notes that the service is gone. Whatever is held, or arrives later, is dropped.
pub fn Translator.end(edit self) {
  @ledger.drop_held(:service_ended)
  @has_ended = true
}
