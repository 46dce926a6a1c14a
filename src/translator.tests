import ./fake_service { FakeService }
import ./state_queue { PendingUpdates }
import ./table_file

const example: Str = embed "../example/old-service.table"

// The example's phrases, each at a place in the line that's clear of the others.
const accepting = Found { index: 0, start: 0 }
const loaded = Found { index: 1, start: 30 }
const shutting_down = Found { index: 2, start: 60 }

with Service = FakeService {}, StateQueue = PendingUpdates.new()

fn starting() -> Translator { Translator.new(table_file.parse(example)) }

fn Translator.gets(edit self, incoming: [Signal], now: Duration) {
  for signal in incoming {
    @receive(signal, now)
    @advance(now, is_behind: false, unfinished: [])
  }
}

fn Translator.prints(edit self, phrase: Found, now: Duration) {
  @hear([phrase], now)
  @advance(now, is_behind: false, unfinished: [])
}

fn Translator.outcomes(self) -> List<Outcome> { @ledger.entries().map(entry => entry.outcome) }

test "a held reload is delivered once, however many were merged into it" {
  var translator = starting()
  translator.gets([:hup, :hup, :hup], 1s)
  expect Service.got == []

  translator.prints(accepting, 2s)
  expect Service.got == [:hup] and translator.state == :reloading

  translator.prints(loaded, 3s)
  expect Service.got == [:hup] and translator.state == :ready
  expect translator.outcomes() == [:delivered(:hup, 2s), :merged(:held(1)), :merged(:held(1))]
}

test "a reload that comes during a reload gets a turn of its own" {
  var translator = starting()
  translator.prints(accepting, 1s)
  translator.gets([:hup, :hup, :hup], 2s)
  translator.prints(loaded, 3s)
  expect translator.outcomes() == [:delivered(:hup, 2s), :delivered(:hup, 3s), :merged(:held(2))]
}

test "held signals leave in order, and those behind a reload wait for it" {
  var translator = starting()
  translator.gets([:hup, :usr1], 1s)
  translator.prints(accepting, 2s)
  translator.prints(loaded, 3s)
  expect translator.outcomes() == [:delivered(:hup, 2s), :delivered(:usr2, 3s)]
}

test "while some output is unheard, a reload waits, but a signal ahead of it or a stop doesn't" {
  var translator = starting()
  translator.gets([:usr1, :hup], 1s)
  translator.hear([accepting], 2s)
  translator.advance(2s, is_behind: true, unfinished: [])
  expect Service.got == [:usr2]

  translator.advance(3s, is_behind: false, unfinished: [])
  translator.gets([:term], 4s)
  translator.hear([loaded], 5s)
  translator.advance(5s, is_behind: true, unfinished: [])
  expect Service.got == [:usr2, :hup, :winch]
}

test "a stop request cancels held reloads and later ones, even while it's held itself" {
  var translator = starting()
  translator.gets([:hup, :term, :hup, :term], 1s)
  translator.prints(accepting, 2s)
  expect Service.got == [:winch] and translator.state == :stopping
  expect translator.outcomes() == [
    :dropped(:canceled_by_stop),
    :delivered(:winch, 2s),
    :dropped(:canceled_by_stop),
    :merged(:held(2)),
  ]
}

test "a stop that comes at the same moment as the ready phrase still cancels the reload" {
  var translator = starting()
  translator.gets([:hup], 1s)
  translator.hear([accepting], 2s)
  translator.gets([:term], 2s)
  expect Service.got == [:winch]
}

test "a stop is delivered at stop-wait and enforced at stop-limit, both from the first request" {
  var translator = starting()
  translator.gets([:term], 1s)
  translator.gets([:term], 6s - 1us)
  expect Service.got == [] and translator.next_deadline() == 6s

  translator.advance(6s, is_behind: false, unfinished: [])
  expect Service.got == [:winch] and translator.next_deadline() == 11s

  translator.gets([:term], 11s - 1us)
  expect Service.kills == 0

  translator.advance(11s, is_behind: false, unfinished: [])
  translator.advance(12s, is_behind: false, unfinished: [])
  expect Service.kills == 1 and translator.next_deadline() is none
}

test "a stop that isn't held overtakes one that is" {
  var translator = starting()
  translator.gets([:term, :int], 1s)
  expect translator.outcomes() == [:merged(:stop_under_way), :delivered(:kill, 1s)]
}

test "a service that stops by itself has no limit until a stop is requested" {
  var translator = starting()
  translator.gets([:hup], 1s)
  translator.hear([accepting], 2s)
  translator.prints(shutting_down, 2s)
  expect translator.next_deadline() is none

  translator.gets([:term], 60s)
  expect translator.next_deadline() == 70s
  expect translator.outcomes() == [:dropped(:service_stopping), :merged(:stop_under_way)]
}

test "a line changes a starting service once, and only by a phrase for that state" {
  var translator = starting()
  translator.prints(loaded, 1s)
  expect translator.state == :starting

  translator.hear([accepting, loaded, shutting_down], 2s)
  expect translator.state == :ready
}

test "a signal that couldn't be sent is dropped, and a stop keeps its limit" {
  var translator = starting()
  translator.prints(accepting, 1s)
  Service.refuses = true
  translator.gets([:hup, :term], 2s)
  expect translator.outcomes() == [:dropped(:not_sent), :dropped(:not_sent)]
  expect translator.state == :ready and translator.next_deadline() == 12s
}

test "nothing is held or sent once the service has ended" {
  var translator = starting()
  translator.gets([:hup, :quit], 1s)
  translator.end()
  translator.gets([:int], 2s)
  translator.advance(1h, is_behind: false, unfinished: [])
  expect translator.outcomes()
    == [:dropped(:service_ended), :dropped(:unlisted), :dropped(:service_ended)]
  expect Service.got == [] and Service.kills == 0
}

fn starting_with(timeouts: Str) -> Translator {
  Translator.new(table_file.parse(example + timeouts))
}

fn Translator.wakes(edit self, now: Duration) {
  @time_out(now, now, is_behind: false)
  @advance(now, is_behind: false, unfinished: [])
}

test "a timeout fires once, when its time is known to be up and all the output has been read" {
  var translator = starting_with("timeout starting 3s stop QUIT")
  translator.gets([:hup], 1s)
  translator.time_out(known_until: 3s - 1us, now: 4s, is_behind: false)
  translator.time_out(known_until: 4s, now: 4s, is_behind: true)
  expect Service.got == [] and translator.timeout_time() == 3s

  translator.time_out(known_until: 3s, now: 5s, is_behind: false)
  translator.wakes(9s)
  expect Service.got == [:quit] and translator.kill_time() == 15s
  expect translator.firings == [Firing { state: :starting, at: 5s, effect: :sent(:quit) }]
  expect translator.outcomes() == [:dropped(:timed_out)]
}

test "a timeout counts from each entry into its state, and nothing else restarts it" {
  var translator = starting_with("timeout reloading 3s ready\nready -> reloading \"rereading\"")
  translator.prints(accepting, 1s)
  expect translator.timeout_time() is none

  rereading = Found { index: 3, start: 0 }
  translator.prints(rereading, 2s)
  translator.prints(rereading, 3s)
  translator.gets([:usr1], 3s)
  expect translator.timeout_time() == 5s

  translator.hear([loaded], 4s)
  translator.prints(rereading, 4s)
  expect translator.timeout_time() == 7s
}

test "a timeout whose signal couldn't be sent is still a stop request" {
  var translator = starting_with("timeout starting 3s stop QUIT")
  Service.refuses = true
  translator.wakes(3s)
  Service.refuses = false
  translator.gets([:hup], 4s)
  translator.wakes(7s)
  translator.prints(accepting, 8s)
  translator.wakes(13s)
  expect translator.firings == [Firing { state: :starting, at: 3s, effect: :not_sent(:quit) }]
  expect Service.got == [] and Service.kills == 1
}
