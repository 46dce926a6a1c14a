// No task writes the backlog in these tests, so the reader has stalled until a test takes a piece.
import exec { FakeChildren, FakeExec, FakeStreams, Script, ScriptStep, Scripts }
import random
import unix { Children }
import ./backlog { Backlogs }
import ./phrases { Found }
import ./process { Process }

with Exec, Scripts = FakeExec.new(),
  Children = FakeChildren.new(),
  Net = FakeStreams.new(),
  Backlog = Backlogs.new()

const ready: Line = [Found { index: 0, start: 0 }]
const rereading: Line = [Found { index: 1, start: 0 }]

// Returns a service that has already printed all of this.
fn service_after(steps: List<ScriptStep>) -> Process {
  Exec.register("service", Script { steps })
  service = process.start("service", [], joins_streams: false)
  _ = tasks.sleep(1s)
  service
}

fn relay_for(service: Process) -> Relay {
  Relay.new(service.output, service.error, ["ready", "rereading"])
}

fn fill_backlog(size: Size) { Backlog.add(:output, List.filled(size, u8('x'))) }

fn take_piece() -> List<u8> {
  piece = Backlog.next_piece(:output) else panic("the test left a backlog")
  Backlog.finish_piece(:output, piece.size, true)
  piece
}

test "a slow reader holds up a stream, but not once a signal depends on its phrases" {
  service = service_after([:stdout("rereading\n")])
  var relay = relay_for(service)
  fill_backlog(usual_backlog)
  expect relay.listen(is_urgent: false).is_empty() and relay.is_behind()
  expect relay.listen(is_urgent: true) == [rereading] and not relay.is_behind()
}

test "a phrase that was held up comes before a new one on the other stream" {
  service = service_after([:stdout("ready\n"), :stderr("rereading\n")])
  var relay = relay_for(service)
  fill_backlog(usual_backlog)
  expect relay.listen(is_urgent: each(false, true)) == [ready, rereading]
}

test "a full backlog leaves the relay behind, until the reader makes room" {
  service = service_after([:sleep(1h)])
  var relay = relay_for(service)
  fill_backlog(max_backlog)
  expect relay.listen(is_urgent: true).is_empty() and relay.is_behind()
  expect tasks.within(1s, () => relay.wait(is_urgent: true)) is :cut_short(_)

  // Nothing more has been printed, and a held reload still has to get its turn.
  _ = take_piece()
  expect tasks.within(1s, () => relay.wait(is_urgent: true)) is :whole(_)
  expect relay.listen(is_urgent: true).is_empty() and not relay.is_behind()
}

test "output counts as lost until the last of it is written" {
  service = service_after([:stdout("goodbye\n")])
  var relay = relay_for(service)
  for _ in 0..3 { _ = relay.listen(is_urgent: false) }
  expect relay.has_lost_output() and not relay.is_finished()

  expect take_piece() == "goodbye\n".bytes
  _ = relay.listen(is_urgent: false)
  expect relay.is_finished() and not relay.has_lost_output()
}

test "a line is unfinished until its stream closes, and nothing is added to the output" {
  service = service_after([:stdout("ready"), :stderr("rereading"), :sleep(2s)])
  var relay = relay_for(service)
  expect relay.listen(is_urgent: false).is_empty() and relay.unfinished() == [0, 1]

  _ = tasks.sleep(2s)
  expect relay.listen(is_urgent: false) == [ready, rereading] and relay.unfinished().is_empty()
  expect relay.listen(is_urgent: false).is_empty()
  expect take_piece() == "ready".bytes and Backlog.size(:output) == 0
}

test "a last line is heard as soon as it's read, if its stream has already closed" {
  start = each(0, chunk_bytes - 5)  // The fake's pipe holds no more. test/timeouts.py has 1 MiB.
  var relay = relay_for(service_after([:stdout(" ".repeat(start) + "ready")]))
  expect relay.listen(is_urgent: true) == [[Found { index: 0, start }]]
}

test "streams that are joined are heard and passed on as one" {
  Exec.register("service", Script { steps: [:stderr("ready\n"), :stdout("rereading\n")] })
  service = process.start("service", [], joins_streams: true)
  var relay = relay_for(service)
  _ = tasks.sleep(1s)
  expect tasks.within(1s, () => relay.wait(is_urgent: false)) is :whole(_)
  expect relay.listen(is_urgent: false) == [ready, rereading]
  expect take_piece() == "ready\nrereading\n".bytes

  for _ in 0..2 { _ = relay.listen(is_urgent: false) }
  expect relay.is_finished() and not relay.has_lost_output()
}

// A line's padding shows in where its phrase starts, so no two lines of a stream look alike.
fn draw_lines(edit rng: random.Rng, index: Size) -> List<Line> {
  var start = 0
  List.filled_by(1 + rng.below(12), _ => {
    start += 1 + rng.below(if rng.below(2) == 0 { 10 } else { chunk_bytes })
    [Found { index, start }]
  })
}

fn printed(lines: [Line], phrase: Str) -> Text {
  lines.map(line => "{" ".repeat(line[0].start)}{phrase}\n").join("")
}

test "each stream's lines are heard once and in order, however many reads they take" (seed: Int) {
  var rng = random.new(seed)
  output = draw_lines(edit rng, 0)
  errors = draw_lines(edit rng, 1)
  service =
    service_after([:stdout(printed(output, "ready")), :stderr(printed(errors, "rereading"))])

  var relay = relay_for(service), heard = List<Line>()
  if rng.below(2) == 0 { fill_backlog(usual_backlog) }
  for _ in 0..10 { heard.append(relay.listen(is_urgent: rng.below(2) == 0)) }
  for _ in 0..10 { heard.append(relay.listen(is_urgent: true)) }
  expect heard.filter(line => line[0].index == 0) == output
  expect heard.filter(line => line[0].index == 1) == errors
}
