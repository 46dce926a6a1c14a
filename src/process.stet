// The service as a real process: starting it, signaling it and seeing it end.
import exec
import net
import system
import tasks
import unix { Machine, ProcessControl, Terminal }
import ./closing_log { Ending }
import ./signals { Signal }
import ./translator { Service }

pub data CannotStart { ending: Ending }
pub data Exit { ending: Ending, killed_leftovers: Bool = false }

// How much of the service has been seen to end. The system only gives its exit code, and only stops
// taking signals for it, once the workers that it left behind have gone too.
pub type Life = running | own_process_ended | all_gone(Exit)

// Dropping a Process kills the service.
pub type Process {
  child: exec.Child,
  pub readonly output: net.ConnId,
  pub readonly error: net.ConnId?,  // none if its errors share the pipe for its output
  pub readonly life: Life = :running,
}

// With `joins_streams`, the output and errors share one pipe, which keeps their lines in order.
pub fn start(program: Setting, arguments: [Text], joins_streams: Bool) -> Process {
  options = exec.Start {
    // A background group that read from the terminal would be suspended.
    input: if Terminal.is_terminal(:input) { :discard } else { :inherit },
    output: :pipe,
    error: if joins_streams { :same_as_output } else { :pipe },
    passes_inherited_fds: true,
    // In a group of its own, the service doesn't get a terminal's signals behind the table's back.
    // As a tree, it leaves no process behind, even if the wrapper is killed.
    group: :tree(0s),
  }

  child = match exec.start(exec.any_program(program, arguments), options) {
    :started(started) => started
    :not_runnable => fail CannotStart { ending: :not_started("it isn't a program", false) }
    :failed(cause) => fail CannotStart { ending: :not_started("{cause}", cause is :missing) }
  }

  output = Exec.stream(child, :output) else panic("the output is a pipe")
  error = Exec.stream(child, :error)
  if error is none and not joins_streams { panic("the error stream is a pipe") }
  Process { child, output, error }
}

// Waits until `check_all_gone` has something to learn, or the task is canceled.
pub fn Process.wait(self) {
  if @life is :all_gone(_) {
    _ = tasks.sleep(forever)
  } else {
    _ = Exec.wait_without_reaping(@child)
  }
}

// Learns whether the service and its workers have all gone. This is cheap.
pub fn Process.check_all_gone(edit self) {
  if @life is not :all_gone(_) and @collect_exit() is some(exit) { @life = :all_gone(exit) }
}

// Learns whether the service's own process has ended, though its workers may take a while longer to
// die. This takes several system calls.
pub fn Process.check_own_process(edit self) {
  if @life is :running and @has_own_process_ended() { @life = :own_process_ended }
}

// What to report of the service if the wrapper leaves now.
pub fn Process.exit(self) -> Exit {
  match @life {
    :running => Exit { ending: :not_seen_to_end }
    :own_process_ended => Exit { ending: :ended_with_unknown_code }
    :all_gone(exit) => exit
  }
}

fn Process.has_own_process_ended(self) -> Bool {
  pid = Exec.pid(@child)
  if pid <= 0 or Machine.process(pid) is not :failed(:missing) { return false }

  // A process that /proc hides is missing too. This tells them apart, and since it asks about one
  // that started at time 0, it never waits.
  ProcessControl.wait_for_exit(pid, start_time: 0) is :exited
}

// Returns none until the service and its workers have gone.
fn Process.collect_exit(self) -> Exit? {
  if not Exec.has_ended(@child) { return none }

  killed_leftovers = Exec.killed_leftovers(@child)
  ending: Ending = match exec.wait_for_end(@child) {
    :exited(code) => :exited(code)
    :killed(number) => :signaled(number)
    :timed_out => return none
    :gone => panic("the service's status is only collected once")
  }

  Exit { ending, killed_leftovers }
}

// The way that the translator reaches a service. `child` is none for one that didn't start.
pub type Target { child: exec.ChildId? }

pub fn Process.target(self) -> Target { Target { child: @child.id() } }

pub fn no_target() -> Target { Target { child: none } }

pub Target is Service {
  // This doesn't use Exec.signal, which reaches a tree through the process that tracks it. That
  // turns a real-time signal into another one (RTMIN+3 arrives as TRAP).
  fn signal(self, kind: Signal) -> Bool {
    // It's sent as it is, once, to the service's process, and only counts if the system took it.
    claim before ProcessControl.signal(target, sent) {
      sent == kind and last Exec.pid returned pid and target == pid
    }

    claim ProcessControl.signal.calls.size <= 1
    claim result == (ProcessControl.signal returned :done)

    // The system is always asked, unless the service has gone.
    claim @child is none
      or ProcessControl.signal called
      or Exec.has_ended returned true
      or (last Exec.pid returned pid and pid <= 1)

    child = @child else return false
    pid = Exec.pid(child)
    pid > 1 and not Exec.has_ended(child) and ProcessControl.signal(pid, kind) is :done
  }

  // If this fails, the service isn't seen to end, and the closing log says so.
  fn kill(self) {
    claim if @child is not none {
      any Exec.signal(_, sent, to_all) returned _ { sent is :kill and to_all }
    }

    if @child is some(child) { _ = Exec.signal(child, :kill, true) }
  }
}
