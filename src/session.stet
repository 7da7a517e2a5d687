// One run of the optimizer. Layouts are copied in one task and checked in another, so that a slow
// checker doesn't give the optimizer time to overwrite a file before it's copied.
import exec
import queue
import tasks
import ./announcements { Listener }
import ./judge { Announcement, Judge, Snapshot }
import ./optimizer { Optimizer }
import ./results { Results }

// The announcements that are waiting for the checker. Their layouts wait on the disk.
shared port Backlog = queue.Queue<Announcement> { handle }

fn backlog(take request: queue.Request<Announcement>) -> queue.Response<Announcement> {
  Backlog.handle(request)
}

pub data Session { optimizer: Optimizer, results: Results, prefix: Text, began: MonotonicTime }

// Returns how the optimizer ended, once everything that it announced has been judged.
pub fn Session.run(self, edit judge: Judge) -> exec.StopResult {
  with Backlog = queue.Queue<Announcement>.new(Size.largest()) {
    (_, ending) = tasks.all(
      () => @judge_backlog(edit judge),
      () => {
        (_, status) = tasks.all(() => @collect(), () => @optimizer.wait_for_end())
        queue.close(backlog)
        status
      },
    )

    ending
  }
}

fn Session.elapsed(self) -> Duration { Clock.monotonic() - @began }

// Copies each layout as soon as it's announced, until the optimizer's output ends.
fn Session.collect(self) {
  var listener = Listener.new(@prefix), number = 0
  loop {
    chunk = @optimizer.output.next()
    for name in listener.hear(chunk else [], is_last: chunk is none) {
      number += 1
      snapshot = @take_snapshot(number, name)
      announcement = Announcement { number, at: @elapsed(), name, snapshot }
      if not queue.put(backlog, announcement) { fail NoAnswer {} }
    }

    @results.add_output(chunk else return)
  }
}

fn Session.take_snapshot(self, number: Int, name: Str) -> Snapshot {
  layout = announcements.read_finished(name) catch e {
    return :refused(if e.reason is :changed { "it was still being written" } else { e.unquoted() })
  }

  :copied(@results.save_copy(number, name, layout))
}

fn Session.judge_backlog(self, edit judge: Judge) {
  while queue.pop(backlog) is :ok(announcement) { judge.consider(announcement, @results) }
}
