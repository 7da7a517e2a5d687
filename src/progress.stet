// Keeps the log from holding up a run. Log.line blocks every task while standard error is full, as
// under a pager or after Ctrl-S, so during a run one task writes the lines for all the others.
import exec
import queue

const max_waiting_lines = 10_000

pub shared port Progress = queue.Queue<LogLine> { handle }

fn waiting_lines(take request: queue.Request<LogLine>) -> queue.Response<LogLine> {
  Progress.handle(request)
}

pub fn new_queue() -> queue.Queue<LogLine> { queue.Queue<LogLine>.new(max_waiting_lines) }

// A log that never waits. It drops a line if the queue is full.
pub data QueuedLog {}

pub QueuedLog is Log {
  fn line(self, text: LogLine) { _ = queue.try_put(waiting_lines, text) }
  forward record, is_enabled
}

// Writes the queued lines. Once it's canceled, it hands what's left to the real log.
pub fn show_lines() {
  stream = Exec.standard_stream(:error)
  while queue.pop(waiting_lines) is :ok(line) {
    is_sent = stream is :ok(conn) and Net.write(conn, "{line}\n") is :sent
    if not is_sent { Log.line(line) }
  }

  for line in queue.drain(waiting_lines) { Log.line(line) }
}
