// Single processes of the optimizer's tree, which the standard library only handles as a whole.
import io
import tasks
import unix

// Returns true once that process is seen to have exited, and otherwise waits to be canceled.
pub fn wait_until_gone(pid: Int) -> Bool {
  if pid > 0 and Machine.process(pid) is :ok(info) and info.start_time is some(start_time) {
    outcome = ProcessControl.wait_for_exit(pid, start_time)
    if outcome is not :failed(_) { return outcome is :exited }
  }

  if is_gone(pid) { return true }
  _ = tasks.sleep(forever)
  false
}

// A child that has been waited for has the pid 0.
pub fn is_gone(pid: Int) -> Bool { pid == 0 or Machine.process(pid) is :failed(:missing) }

// With its start time, a pid names one process even after it has been reused.
pub data Member { pid: Int, start_time: Int, parent: Int } where pid > 1

pub fn Member.resume(self) { _ = ProcessControl.signal_exact(@pid, @start_time, :cont) }

// `has_news` means that a SIGCHLD is waiting for it.
pub data State { is_stopped: Bool = false, has_news: Bool = false }

pub fn Member.state(self) -> State {
  status = io.read("/proc/{@pid}/status") catch _ { return State {} }  // It has ended.
  waiting = field(status.utf8_lossy(), "ShdPnd:").last_bytes(8).parse_digits(16)
  State {
    is_stopped: field(status.utf8_lossy(), "State:").starts_with("T"),
    has_news: waiting is some(bits) and (bits >> (unix.SignalKind.chld.number - 1)) & 1 == 1,
  }
}

fn field(status: Str, label: Str) -> Text {
  for line in status.lines() {
    if line.strip_prefix(label) is some(value) { return value.trim() }
  }

  ""
}

// A child and all that it started. The runtime puts a process between this program and a tree,
// which adopts the tree's orphans.
pub type Tree { tracker: Int? }

// Call this while the child is still there.
pub fn Tree.of(child: Int) -> Tree {
  // If the tracker was killed, the child has some other parent, whose processes aren't ours.
  if parent_of(child) is some(tracker) and parent_of(tracker) == Process.pid() {
    return Tree { tracker }
  }

  Tree { tracker: none }
}

// Returns the processes that are in the tree now, with parents first.
pub fn Tree.members(self) -> List<Member> {
  var members = List<Member>()
  @visit(member => members.push(member))
  members
}

// Pauses all that it can, and returns those processes, with parents first.
pub fn Tree.pause(self) -> List<Member> {
  var paused = List<Member>(), pids = Set<Int>()
  loop {
    count = paused.size
    @visit(member => {
      if pids.has(member.pid) { return }
      if ProcessControl.signal_exact(member.pid, member.start_time, :stop) is not :done { return }
      pids.add(member.pid)
      paused.push(member)
    })

    // One that was still running may have started another, so look until there's nothing new.
    if paused.size == count { return paused }
  }
}

fn Tree.visit(self, f: fn(Member)) {
  var parents: List<Int> = [@tracker else return]
  while parents.pop() is some(parent) {
    for pid in children_of(parent) {
      parents.push(pid)
      if child_of(parent, pid) is some(member) { f(member) }
    }
  }
}

fn parent_of(pid: Int) -> Int? {
  if pid > 0 and Machine.process(pid) is :ok(info) { info.parent } else { none }
}

// Linux lists them by thread. A process or a thread that has ended, or is hidden, shows none.
fn children_of(pid: Int) -> List<Int> {
  var children = List<Int>()
  threads = io.list_names("/proc/{pid}/task") catch _ { return [] }
  for thread in threads {
    listed = io.read_text("/proc/{pid}/task/{thread}/children") catch _ { continue }
    children += listed.words().filter_map(word => word.to_int())
  }

  children
}

fn child_of(parent: Int, pid: Int) -> Member? {
  if pid <= 1 { return none }
  :ok(info) = Machine.process(pid) else return none
  if info.parent != parent { return none }  // The pid may have been reused since it was listed.
  Member { pid, start_time: try info.start_time, parent }
}
