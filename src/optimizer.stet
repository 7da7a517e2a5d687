// The optimizer's process, and all that it starts.
import exec
import net
import system
import tasks
import unix
import ./processes { Member, Tree }
import ./waker { Waker }

// Each goes to the optimizer's process group. The runtime also sends some to the rest of its tree.
pub table StopSignal | kind: unix.SignalKind | reaches_tree: Bool {
  term               | :term                 | true
  int                | :int                  | true
  hup                | :hup                  | true
  usr1               | :usr1                 | false
  usr2               | :usr2                 | false
}

// Says what went wrong, unless that's an ordinary way to end after this signal.
fn StopSignal.complaint(self, status: exec.StopResult) -> LogLine? {
  claim if status is :exited(code) {
    (result is none) == (code == 0 or code == 128 + @kind.number)
  }

  claim if status is :killed(signal) { (result is none) == (signal == @kind.number) }

  match status {
    :exited(code) if code != 0 and code != @kind.exit_code() =>
      "while stopping, the optimizer exited with code {code}"
    :killed(signal) if signal != @kind.number =>
      "while stopping, the optimizer was killed by signal {signal}"
    else => none
  }
}

pub data Plan { program: Text, arguments: List<Text>, signal: StopSignal, grace: Duration }

pub type Optimizer { pub readonly plan: Plan, child: exec.Child, pub readonly output: net.Conn }

pub data CannotStart { program: Text, reason: Text }

pub CannotStart is Shown {
  fn text(self) -> LogLine { "can't run {@program}: {system.unquoted_line(@reason)}" }
}

pub fn Plan.require_exists(self) {
  exec.check_exists(exec.any_program(@program, @arguments)) catch e { fail @cannot_start("{e}") }
}

pub fn Plan.start(self) -> Optimizer {
  (output, child_side) = open_output() catch e { fail @cannot_start("{e}") }
  options = exec.Start {
    output: :conn(child_side.id()),
    error: :inherit,
    // A launching script dies at the signal, and what it launched still needs the grace period.
    group: :tree(@grace),
    input_permit: exec.any_input(),
  }

  started = exec.start(exec.any_program(@program, @arguments), options)
  Net.close(child_side)  // Otherwise the output would never end.
  match take started {
    :started(child) => Optimizer { plan: self, child, output }
    :not_runnable => fail @cannot_start("it isn't a program")
    :failed(e) => fail @cannot_start("{e}")
  }
}

// Returns this program's end of the optimizer's output, and the optimizer's end.
//
// C and Python hold back what they print to a pipe, often until they exit, but they send each line
// to a terminal at once. It isn't the child's controlling terminal, since that would hang up on the
// real optimizer as soon as a script that launched it had exited.
fn open_output() -> (net.Conn, net.Conn) {
  if take Exec.open_terminal(24, 80) is :ok(ours, theirs) {
    var modes = exec.TerminalModes {}
    modes.set([:opost], false)  // Otherwise each newline would gain a carriage return.
    if Exec.set_modes(theirs, modes) is :done { return (ours, theirs) }
  }

  Log.line("no terminal is available, so the optimizer has to flush each announcement")
  match Exec.pipe() {
    :ok(ours, theirs) => (ours, theirs)
    :failed(e) => fail e
  }
}

fn Plan.cannot_start(self, reason: Str) -> CannotStart { CannotStart { program: @program, reason } }

// How the optimizer's own process ended: before it was asked to stop, or after.
pub type Ending = by_itself(exec.StopResult) | stopped

pub fn Ending.problem(self) -> LogLine? {
  match self {
    :stopped | :by_itself(:exited(0)) => none
    :by_itself(:exited(code)) => "the optimizer failed with exit code {code}"
    :by_itself(:killed(signal)) => "the optimizer was killed by signal {signal}"
    :by_itself(:gone | :timed_out) => panic("only the session waits for the optimizer")
  }
}

// Whether its own process has exited. What it started may still be running.
pub fn Optimizer.has_exited(self) -> Bool { processes.is_gone(Exec.pid(@child)) }

// Waits for its own process to exit. Returns false after a cancel or a time limit.
pub fn Optimizer.wait_for_exit(self) -> Bool {
  // If Linux hides the process, only the end of the whole tree can be seen.
  (saw_exit, tree) = tasks.race(
    () => processes.wait_until_gone(Exec.pid(@child)),
    () => Exec.wait_without_reaping(@child),
  )

  saw_exit or tree is :exited | :closed
}

// Waits until all that it started has gone too, and returns how its own process ended.
pub fn Optimizer.wait_for_end(self) -> exec.StopResult {
  if exec.wait_and_kill_leftovers(@child) == true {
    Log.line("what the optimizer left running was killed")
  }

  exec.wait_for_end(@child)
}

// Pauses the processes that the stop signal would go to, for as long as `wait` takes.
pub fn Optimizer.pause_during(self, wait: fn()) {
  tree = Tree.of(Exec.pid(@child))
  Waker.begin_pause()
  _ = Exec.signal(@child, :stop, group: true)
  paused: List<Member> = if @plan.signal.reaches_tree { tree.pause() } else { [] }

  wait()

  // A process that was leaving the group is stopped outside it, so the whole tree is woken.
  found = tasks.uncanceled(forever, () => tree.members())
  paused_pids = Set.of(paused.map(member => member.pid))
  members = paused + found.filter(member => not paused_pids.has(member.pid))

  // Children go first, so that a shell with job control never finds its job stopped.
  for member in reverse members { member.resume() }
  _ = Exec.signal(@child, :cont, group: true)

  parents = Set.of(members.map(member => member.parent))
  Waker.end_pause(members.filter(member => parents.has(member.pid)))
}

// Sends the stop signal, and kills whatever is left after the grace period.
pub fn Optimizer.stop(self) -> Ending {
  claim before exec.stop(_, signal, grace) { signal == @plan.signal.kind and grace == @plan.grace }
  claim exec.stop returned _

  // One that had already exited ended by itself, even if its workers had to be stopped.
  claim if result is :stopped { Optimizer.has_exited returned false }

  had_exited = @has_exited()
  asked_at = Clock.monotonic()
  (status, exited_in_time) = tasks.all(
    () => exec.stop(@child, @plan.signal.kind, @plan.grace),
    () => tasks.uncanceled(@plan.grace, () => @wait_for_exit()),
  )

  // Go by the time, since the status may only be that of a script that died at the signal.
  is_overdue = Clock.monotonic() - asked_at >= @plan.grace
  is_our_kill = status is :killed(9) and is_overdue and not exited_in_time
  if not had_exited and not is_our_kill and @plan.signal.complaint(status) is some(complaint) {
    Log.line(complaint)
  }

  if is_overdue {
    Log.line("the optimizer didn't stop in time, and was killed")
  }

  if not had_exited { return :stopped }

  // A worker that can't be killed holds the status back, until it's given up on within 10s.
  :by_itself(if status is :timed_out { exec.wait_for_end(@child) } else { status })
}
