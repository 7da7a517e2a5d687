// The optimizer's process, and all that it starts.
import exec
import net
import system
import unix

pub table StopSignal | kind: unix.SignalKind {
  term               | :term
  int                | :int
  hup                | :hup
  usr1               | :usr1
  usr2               | :usr2
}

pub data Plan { program: Text, arguments: List<Text>, signal: StopSignal, grace: Duration }

pub type Optimizer { plan: Plan, child: exec.Child, pub readonly output: net.Conn }

pub data CannotStart { program: Text, reason: Text }

pub CannotStart is Shown {
  fn text(self) -> LogLine { "can't run {@program}: {system.unquoted_line(@reason)}" }
}

pub fn Plan.require_exists(self) {
  exec.check_exists(exec.any_program(@program, @arguments)) catch e { fail @cannot_start("{e}") }
}

pub fn Plan.start(self) -> Optimizer {
  (output, child_side) = open_output() catch e { fail @cannot_start("{e}") }
  options = exec.Start {
    output: :conn(child_side.id()),
    error: :inherit,
    // A launching script dies at the signal, and what it launched still needs the grace period.
    group: :tree(@grace),
    input_permit: exec.any_input(),
  }

  started = exec.start(exec.any_program(@program, @arguments), options)
  Net.close(child_side)  // Otherwise the output would never end.
  match take started {
    :started(child) => Optimizer { plan: self, child, output }
    :not_runnable => fail @cannot_start("it isn't a program")
    :failed(e) => fail @cannot_start("{e}")
  }
}

// Returns this program's end of the optimizer's output, and the optimizer's end.
//
// C and Python hold back what they print to a pipe, often until they exit, but they send each line
// to a terminal at once. It isn't the child's controlling terminal, since that would hang up on the
// real optimizer as soon as a script that launched it had exited.
fn open_output() -> (net.Conn, net.Conn) {
  if take Exec.open_terminal(24, 80) is :ok(ours, theirs) {
    var modes = exec.TerminalModes {}
    modes.set([:opost], false)  // Otherwise each newline would gain a carriage return.
    if Exec.set_modes(theirs, modes) is :done { return (ours, theirs) }
  }

  Log.line("no terminal is available, so the optimizer has to flush each announcement")
  match Exec.pipe() {
    :ok(ours, theirs) => (ours, theirs)
    :failed(e) => fail e
  }
}

fn Plan.cannot_start(self, reason: Str) -> CannotStart { CannotStart { program: @program, reason } }

// Whether its own process has exited. What it started may still be running.
pub fn Optimizer.has_exited(self) -> Bool {
  pid = Exec.pid(@child)
  pid == 0 or Machine.process(pid) is :failed(:missing)
}

// Waits until all that it started has gone too, and returns how its own process ended.
pub fn Optimizer.wait_for_end(self) -> exec.StopResult {
  if exec.wait_and_kill_leftovers(@child) == true {
    Log.line("what the optimizer left running was killed")
  }

  exec.wait_for_end(@child)
}

// Sends the stop signal, and kills whatever is left after the grace period. Returns how its own
// process ended.
pub fn Optimizer.stop(self) -> exec.StopResult {
  claim before exec.stop(_, signal, grace) { signal == @plan.signal.kind and grace == @plan.grace }
  claim exec.stop returned _

  // Go by the time, since the status may only be that of a script that died at the signal.
  asked_at = Clock.monotonic()
  status = exec.stop(@child, @plan.signal.kind, @plan.grace)
  if Clock.monotonic() - asked_at >= @plan.grace {
    Log.line("the optimizer didn't stop in time, and was killed")
  }

  // A worker that can't be killed holds the status back, until it's given up on within 10s.
  if status is :timed_out and @has_exited() { exec.wait_for_end(@child) } else { status }
}
