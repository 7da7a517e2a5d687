// One run of the optimizer. Layouts are copied in one task and checked in another, so that a slow
// checker doesn't give the optimizer time to overwrite a file before it's copied.
import exec
import queue
import tasks
import ./announcements { Listener }
import ./judge { Announcement, Judge, Snapshot }
import ./optimizer { Optimizer }
import ./results { Results }

// The announcements that are waiting for the checker. Their layouts wait on the disk.
shared port Backlog = queue.Queue<Announcement> { handle }

fn backlog(take request: queue.Request<Announcement>) -> queue.Response<Announcement> {
  Backlog.handle(request)
}

pub table StopReason | message: LogLine {
  not_worth_it       | "its recent gains aren't worth the wait"
  out_of_time        | "its time is up"
  interrupted        | "the run was interrupted"
  trouble            | "the run can't go on"
}

// It holds one request to stop the optimizer, and any others are dropped.
shared port StopRequests = queue.Queue<StopReason> { handle }

fn stop_requests(take request: queue.Request<StopReason>) -> queue.Response<StopReason> {
  StopRequests.handle(request)
}

fn ask_to_stop(reason: StopReason) { _ = queue.try_put(stop_requests, reason) }

// How the optimizer ended.
pub type Ending = by_itself(exec.StopResult) | stopped

pub fn Ending.problem(self) -> LogLine? {
  match self {
    :stopped | :by_itself(:exited(0)) => none
    :by_itself(:exited(code)) => "the optimizer failed with exit code {code}"
    :by_itself(:killed(signal)) => "the optimizer was killed by signal {signal}"
    :by_itself(:gone | :timed_out) => panic("only the session waits for the optimizer")
  }
}

pub data Session {
  optimizer: Optimizer,
  results: Results,
  prefix: Text,
  max_time: Duration,
  began: MonotonicTime,
}

// Returns once the optimizer has ended and everything that it announced has been judged. A cancel
// only asks the optimizer to stop, and the rest goes on as usual.
pub fn Session.run(self, edit judge: Judge) -> Ending {
  with Backlog = queue.Queue<Announcement>.new(Size.largest()),
      StopRequests = queue.Queue<StopReason>.new(1) {
    tasks.cancel_when(
      () => tasks.uncanceled(forever, () => @run_to_end(edit judge)),
      () => {
        _ = tasks.sleep(forever)
        ask_to_stop(:interrupted)
      },
    )
  }
}

fn Session.run_to_end(self, edit judge: Judge) -> Ending {
  (_, ending) = tasks.all(() => @judge_backlog(edit judge), () => @run_optimizer())
  @results.finish()
  ending
}

// The output is read to its end, however the optimizer is stopped, so a layout that's announced
// during the grace period joins the backlog like any other.
fn Session.run_optimizer(self) -> Ending {
  (_, ending) = tasks.all(() => @collect(), () => @supervise())
  queue.close(backlog)
  ending
}

fn Session.supervise(self) -> Ending {
  (status, request, alarm) = tasks.race(
    () => @optimizer.wait_for_end(),
    () => queue.pop(stop_requests),
    () => tasks.sleep(@max_time),
  )

  if status is not :timed_out { return :by_itself(status) }

  // With no request and no alarm, another task has failed and canceled this one.
  reason: StopReason = if request is :ok(asked) {
    asked
  } else if alarm is :woke {
    :out_of_time
  } else {
    :trouble
  }

  Log.line("asking the optimizer to stop, since {reason.message}")
  if @optimizer.stop() is :killed(9) {
    Log.line("the optimizer didn't stop in time, and was killed")
  }

  :stopped
}

fn Session.elapsed(self) -> Duration { Clock.monotonic() - @began }

// Copies each layout as soon as it's announced, until the optimizer's output ends.
fn Session.collect(self) {
  var listener = Listener.new(@prefix), number = 0
  loop {
    chunk = @optimizer.output.next()
    for name in listener.hear(chunk else [], is_last: chunk is none) {
      number += 1
      snapshot = @take_snapshot(number, name)
      announcement = Announcement(number, @elapsed(), name, snapshot)
      if not queue.put(backlog, announcement) { fail NoAnswer {} }
    }

    @results.add_output(chunk else return)
  }
}

fn Session.take_snapshot(self, number: Int, name: Str) -> Snapshot {
  // A copy is made only of what was just read from the announced file, so a refused one gets none.
  claim before Results.save_copy(_, copy_number, _, bytes) {
    last announcements.read_finished(announced) returned layout
      and announced == name
      and bytes == layout
      and copy_number == number
  }

  // A file that could be read is never refused.
  claim if succeeds {
    match result {
      :copied(copy_name) => last Results.save_copy returned saved and saved == copy_name
      :refused(_) => announcements.read_finished never returned _
    }
  }

  layout = announcements.read_finished(name) catch e {
    return :refused(if e.reason is :changed { "it was still being written" } else { e.unquoted() })
  }

  :copied(@results.save_copy(number, name, layout))
}

fn Session.judge_backlog(self, edit judge: Judge) {
  while not tasks.is_canceled() {
    next = queue.try_pop(backlog)

    // Nothing is known from the oldest unchecked announcement on, so the rule looks no further.
    // That way a slow checker delays the decision, but can't make a busy optimizer look idle.
    judged_until = if next is :ok(oldest) { oldest.at } else { @elapsed() }
    time_left = judge.patience.stop_time().map(time => time - judged_until) else forever
    if time_left <= 0s { ask_to_stop(:not_worth_it) }

    match next {
      :ok(announcement) => judge.consider(announcement, @results)
      :not_yet => {
        limit = if time_left > 0s { time_left } else { forever }
        _ = tasks.limit_waits(limit, () => queue.wait_for_item(backlog))
      }
      :done => return
    }
  }
}
