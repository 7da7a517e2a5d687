// Measures how long the wrapper has been listening to the optimizer.
//
// While the wrapper is paused, as by Ctrl-Z, announcements lie unread, and the optimizer may be
// held up by its output. That time says nothing about its gains, so it's left out. So is the time
// that the optimizer is paused for the checker, when the stopwatch isn't running.
import tasks

// Read a stopwatch at least this often, since a much longer gap is taken for a pause.
const tick = 250ms

// Dates the announcements and the stop for the price.
pub shared port RunTime = Stopwatch { read, set_running }

pub fn elapsed() -> Duration { RunTime.read(Clock.monotonic()) }

pub fn keep_time() {
  while tasks.sleep(tick) is :woke { _ = elapsed() }
}

pub type Stopwatch {
  pub readonly read_at: MonotonicTime,
  pub readonly total: Duration = 0s,
  pub readonly is_running: Bool = true,
}

pub fn Stopwatch.new(now: MonotonicTime) -> Stopwatch { Stopwatch { read_at: now } }

pub fn Stopwatch.read(edit self, now: MonotonicTime) -> Duration {
  claim result == @total and @read_at == now and @is_running == old @is_running

  // Time spent listening counts in full, and the wrapper's pause counts for half a second at most.
  claim if @is_running and now - old @read_at <= tick {
    result == old @total + (now - old @read_at)
  }

  claim if @is_running {
    old @total + min(now - old @read_at, tick) <= result <= old @total + 500ms
  }

  // The optimizer's pause doesn't count at all, and nothing more is taken off if the two overlap.
  claim if not @is_running { result == old @total }

  if @is_running { @total += min(now - @read_at, tick * 2) }
  @read_at = now
  @total
}

pub fn Stopwatch.set_running(edit self, is_running: Bool, now: MonotonicTime) {
  claim @is_running == is_running and @read_at == now
  claim if not old @is_running { @total == old @total }

  _ = @read(now)
  @is_running = is_running
}
