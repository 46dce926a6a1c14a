// A service for tests of the translator alone. It only records what it's sent.
import ./signals { Signal }
import ./translator { Service }

pub data FakeService { got: List<Signal> = [], kills: Int = 0, refuses: Bool = false }

pub FakeService is Service {
  fn signal(edit self, kind: Signal) -> Bool {
    if not @refuses { @got.push(kind) }
    not @refuses
  }

  fn kill(edit self) { @kills += 1 }
}
