// Measures how long the wrapper has been listening to the optimizer.
//
// While the wrapper is paused, as by Ctrl-Z, announcements lie unread, and the optimizer may be
// held up by its output. That time says nothing about its gains, so it's left out.

// Read a stopwatch at least this often, since a much longer gap is taken for a pause.
pub const tick = 250ms

pub type Stopwatch { pub readonly read_at: MonotonicTime, pub readonly total: Duration = 0s }

pub fn Stopwatch.new(now: MonotonicTime) -> Stopwatch { Stopwatch { read_at: now } }

pub fn Stopwatch.read(edit self, now: MonotonicTime) -> Duration {
  claim result == @total and @read_at == now

  // Time spent listening counts in full, and a pause counts for half a second at most.
  claim if now - old @read_at <= tick { result == old @total + (now - old @read_at) }
  claim old @total + min(now - old @read_at, tick) <= result <= old @total + 500ms

  @total += min(now - @read_at, tick * 2)
  @read_at = now
  @total
}
