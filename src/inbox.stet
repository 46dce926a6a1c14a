// Catches the signals that are sent to the wrapper.
import net { Reload }
import sockets { SignalQueue }
import tasks
import ./signals { Signal }

// HUP is counted through Reload, because a SignalQueue never gets it under nohup.
const queued_signals: List<Signal> =
  Signal.all.filter(each => signals.is_observed(each) and each != :hup)

pub type Inbox { queue: read SignalQueue, hangups_taken: Int = 0, unread: List<Signal> = [] }

// While `body` runs, no signal that can be caught ends or suspends the wrapper.
pub fn open<R: Owned, E>(body: fn(edit Inbox) -> R fails E) -> R {
  _ = Reload.wait(-1)  // The first call begins to catch HUP.
  sockets.receive_signals(queued_signals, queue => {
    var inbox = Inbox { queue }
    body(edit inbox)
  })
}

// Waits until there's a signal to take, or the task is canceled. A cancel loses nothing.
pub fn Inbox.wait(edit self) {
  taken = @hangups_taken
  (first, _) = tasks.race(() => @queue.next(), () => Reload.wait(taken))
  if first is some(signal) { @unread.push(signal) }
}

// Returns whether there's a signal to take, without waiting.
pub fn Inbox.has_any(edit self) -> Bool {
  claim @unread.starts_with(old @unread) and result == not @unread.is_empty()

  @collect()
  not @unread.is_empty()
}

// Returns the signals that have arrived, without waiting.
pub fn Inbox.take_all(edit self) -> List<Signal> {
  claim result.starts_with(old @unread) and @unread.is_empty()

  @collect()
  replace(edit @unread, [])
}

fn Inbox.collect(edit self) {
  // The queue has each kind at most once, so this many reads reach all that were waiting. Reading
  // until it's empty would let a flood of signals hold up a stop.
  for _ in queued_signals { @unread.push(@queue.next(wait: 0s) else break) }

  if Reload.wait(-1) is :again(total) {
    for _ in @hangups_taken..total { @unread.push(:hup) }
    @hangups_taken = total
  }
}
