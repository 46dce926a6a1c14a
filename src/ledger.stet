// The account of every signal. Each one is either held, or settled once and for good.
import ./signal_table { Delivery, State }
import ./signals { Signal }

// A signal that the wrapper observed. Here and elsewhere, a time counts from the service's start.
pub data Arrival { signal: Signal, at: Duration, state: State }

pub type Outcome =
  | delivered(signal: Signal, at: Duration)
  | merged(MergeTarget)
  | dropped(DropReason)

pub type MergeTarget = held(number: Int) | reload_under_way | stop_under_way

pub table DropReason | message: Str {
  by_table           | "the table says so"
  unlisted           | "it isn't in the table"
  canceled_by_stop   | "a stop request canceled it"
  service_stopping   | "the service began to stop"
  service_ended      | "the service wasn't running"
  timed_out          | "the service timed out"
  not_sent           | "it couldn't be sent"
}

// Signals are numbered from 1, in the order that they arrived.
pub data Held { number: Int, arrival: Arrival, delivery: Delivery }
pub data Entry { number: Int, arrival: Arrival, outcome: Outcome }

// A timeout that fired. It isn't a signal, so it has no number and no place in a Ledger.
pub data Firing { state: State, at: Duration, effect: Effect }

pub type Effect = taken_as_ready | sent(Signal) | not_sent(Signal)

pub fn Held.settled_as(self, outcome: Outcome) -> Entry {
  Entry { number: @number, arrival: @arrival, outcome }
}

pub type Ledger {
  pub readonly held: List<Held> = [],  // oldest first
  pub readonly settled: List<Entry> = [],
}
  // Every signal so far is in the ledger exactly once, and nothing else is.
  claim every number: Int {
    @held.count(each => each.number == number) + @settled.count(each => each.number == number)
      == if 1 <= number <= @held.size + @settled.size { 1 } else { 0 }
  }

  // However many requests there are for something, it's held once.
  claim every one in @held { @held.count(other => other.delivery == one.delivery) == 1 }

pub fn Ledger.new() -> Ledger { Ledger {} }

pub fn Ledger.size(self) -> Int { @held.size + @settled.size }

// Adds a signal whose outcome is known at once.
pub fn Ledger.record(edit self, arrival: Arrival, outcome: Outcome) {
  @settled.push(Entry { number: @size() + 1, arrival, outcome })
}

pub fn Ledger.hold(edit self, arrival: Arrival, delivery: Delivery) {
  proved require @held.all(other => other.delivery != delivery)

  @held.push(Held { number: @size() + 1, arrival, delivery })
}

pub fn Ledger.settle_oldest(edit self, outcome: Outcome) {
  require not @held.is_empty()

  @settled.push(@held.remove(0).settled_as(outcome))
}

pub fn Ledger.drop_held(edit self, reason: DropReason) {
  while not @held.is_empty() { @settle_oldest(:dropped(reason)) }
}

// Returns the settled signals, in the order that they arrived.
pub fn Ledger.entries(self) -> List<Entry> {
  claim is_permutation(result, @settled)

  @settled.sorted_by(entry => entry.number)
}

test "a held signal keeps its place, however late it's settled" {
  arrival = Arrival { signal: :hup, at: 1s, state: :starting }
  var ledger = Ledger {}
  ledger.hold(arrival, :reload(:hup))
  ledger.record(arrival, :merged(:held(1)))
  ledger.hold(arrival, :send(:usr1))
  ledger.settle_oldest(:delivered(:hup, 2s))
  ledger.drop_held(:service_ended)

  expect ledger.entries() == [
    Entry { number: 1, arrival, outcome: :delivered(:hup, 2s) },
    Entry { number: 2, arrival, outcome: :merged(:held(1)) },
    Entry { number: 3, arrival, outcome: :dropped(:service_ended) },
  ]
}
