// Counts the announcements that are waiting for the checker, so that a task can wait on the count.
import tasks

const max_waiting = 10
const changed = tasks.Notify.new()

pub shared port Workload = Tally { add, remove, waiting, has_had_any, set_stalled, is_stalled }

pub type Tally { unjudged: Int, has_had_any: Bool = false, is_stalled: Bool = false }

pub fn Tally.new() -> Tally { Tally { unjudged: 0 } }

pub fn Tally.add(edit self) {
  @unjudged += 1
  @has_had_any = true
  changed.wake_all()
}

// Call this once an announcement has been judged.
pub fn Tally.remove(edit self) {
  @unjudged -= 1
  changed.wake_all()
}

// The oldest is being checked, or is just about to be.
pub fn Tally.waiting(self) -> Int { max(@unjudged - 1, 0) }

pub fn Tally.has_had_any(self) -> Bool { @has_had_any }

// The checker is stalled while it waits for a file to be closed. That may take the optimizer, so
// there's no pause meanwhile, however many are waiting.
pub fn Tally.set_stalled(edit self, is_stalled: Bool) {
  @is_stalled = is_stalled
  changed.wake_all()
}

pub fn Tally.is_stalled(self) -> Bool { @is_stalled }

// Returns false if the task is canceled.
pub fn wait_until_behind() -> Bool {
  changed.wait_until(test: () => Workload.waiting() >= max_waiting and not Workload.is_stalled())
    and not tasks.is_canceled()
}

pub fn wait_until_caught_up() {
  _ = changed.wait_until(test: () => Workload.waiting() == 0 or Workload.is_stalled())
}
