// Single processes of the optimizer's tree, which the standard library only handles as a whole.
import io
import tasks
import unix

// Returns true once that process is seen to have exited, and otherwise waits to be canceled.
pub fn wait_until_gone(pid: Int) -> Bool {
  if pid > 0 and Machine.process(pid) is :ok(info) and info.start_time is some(start_time) {
    outcome = ProcessControl.wait_for_exit(pid, start_time)
    if outcome is not :failed(_) { return outcome is :exited }
  }

  if is_gone(pid) { return true }
  _ = tasks.sleep(forever)
  false
}

// A child that has been waited for has the pid 0.
pub fn is_gone(pid: Int) -> Bool { pid == 0 or Machine.process(pid) is :failed(:missing) }

// With its start time, a pid names one process even after it has been reused.
pub type Paused { pid: Int, start_time: Int } where pid > 1

pub fn Paused.resume(self) { _ = ProcessControl.signal_exact(@pid, @start_time, :cont) }

// Pauses all that it can of a child's tree, and returns those processes, with parents first.
pub fn pause_tree(child: Int) -> List<Paused> {
  root = tracker_of(child) else return []
  var paused = List<Paused>(), pids = Set<Int>()
  loop {
    count = paused.size
    var parents: List<Int> = [root]
    while parents.pop() is some(parent) {
      for pid in children_of(parent) {
        parents.push(pid)
        if not pids.has(pid) and pause(pid, parent) is some(process) {
          pids.add(pid)
          paused.push(process)
        }
      }
    }

    // One that was still running may have started another, so look until there's nothing new.
    if paused.size == count { return paused }
  }
}

// The runtime puts a process between this program and a tree, which adopts the tree's orphans.
fn tracker_of(child: Int) -> Int? {
  tracker = try parent_of(child)

  // If it was killed, the child has some other parent, whose processes aren't ours to pause.
  if parent_of(tracker) == Process.pid() { tracker } else { none }
}

fn parent_of(pid: Int) -> Int? {
  if pid > 0 and Machine.process(pid) is :ok(info) { info.parent } else { none }
}

// Linux lists them by thread. A process or a thread that has ended, or is hidden, shows none.
fn children_of(pid: Int) -> List<Int> {
  var children = List<Int>()
  threads = io.list_names("/proc/{pid}/task") catch _ { return [] }
  for thread in threads {
    listed = io.read_text("/proc/{pid}/task/{thread}/children") catch _ { continue }
    children += listed.words().filter_map(word => word.to_int())
  }

  children
}

fn pause(pid: Int, parent: Int) -> Paused? {
  if pid <= 1 { return none }
  :ok(info) = Machine.process(pid) else return none
  if info.parent != parent { return none }  // The pid may have been reused since it was listed.
  start_time = try info.start_time
  if ProcessControl.signal_exact(pid, start_time, :stop) is not :done { return none }
  Paused { pid, start_time }
}
