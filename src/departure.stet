// Tells the other tasks when the optimizer and all that it started are gone.
import tasks

const changed = tasks.Notify.new()

pub shared port Departure = DepartureRecord { record, grace_end }

pub type DepartureRecord = still_there | gone(grace_end: MonotonicTime)

pub fn DepartureRecord.new() -> DepartureRecord { :still_there }

// Takes the time that the grace period ends, which may still be ahead.
pub fn DepartureRecord.record(edit self, grace_end: MonotonicTime) {
  self = :gone(grace_end)
  changed.wake_all()
}

// Returns none until the optimizer has gone.
pub fn DepartureRecord.grace_end(self) -> MonotonicTime? {
  if self is :gone(time) { time } else { none }
}

pub fn is_optimizer_gone() -> Bool {
  claim result == (Departure.grace_end returned some(_))

  Departure.grace_end() is not none
}

pub fn wait_until_optimizer_gone() { _ = changed.wait_until(test: () => is_optimizer_gone()) }
