// Keeps the optimizer to the checker's pace, and stops it when any task asks for that.
import queue
import tasks
import ./departure { Departure }
import ./optimizer { Ending, Optimizer }
import ./stopwatch { RunTime }
import ./workload

pub table StopReason | message: LogLine {
  not_worth_it       | "its recent gains aren't worth the wait"
  out_of_time        | "its time is up"
  interrupted        | "the run was interrupted"
  trouble            | "the run can't go on"
}

// It holds one request to stop the optimizer, and any others are dropped.
pub shared port StopRequests = queue.Queue<StopReason> { handle }

fn stop_requests(take request: queue.Request<StopReason>) -> queue.Response<StopReason> {
  StopRequests.handle(request)
}

pub fn new_queue() -> queue.Queue<StopReason> { queue.Queue<StopReason>.new(1) }

pub fn ask_to_stop(reason: StopReason) { _ = queue.try_put(stop_requests, reason) }

pub fn stop_when_canceled() {
  claim before ask_to_stop(reason) { reason is :interrupted }

  _ = tasks.sleep(forever)
  ask_to_stop(:interrupted)
}

pub fn supervise(optimizer: Optimizer, max_time: Duration) -> Ending {
  // It returns only once the optimizer has ended by itself or has been stopped.
  claim if last Optimizer.stop returned ending {
    result == ending
  } else {
    result is :by_itself(status)
      and status is not :timed_out
      and last Optimizer.wait_for_end returned status
  }

  // The other tasks are only told that it's gone after that, with the true end of its grace period.
  claim before Departure.record(grace_end) {
    (Optimizer.stop returned _
        or (last Optimizer.wait_for_end returned status and status is not :timed_out))
      and last pace_until_grace returned began
      and grace_end == began + optimizer.plan.grace
  }

  claim Departure.record called

  (status, request, alarm, grace_began) = tasks.race(
    () => optimizer.wait_for_end(),
    () => queue.pop(stop_requests),
    () => tasks.sleep(max_time),
    () => pace_until_grace(optimizer),
  )

  grace_end = grace_began + optimizer.plan.grace
  if status is not :timed_out {
    Departure.record(grace_end)
    return :by_itself(status)
  }

  // With no request and no alarm, another task has failed and canceled this one.
  reason: StopReason = if request is :ok(asked) {
    asked
  } else if alarm is :woke {
    :out_of_time
  } else {
    :trouble
  }

  Log.line("asking the optimizer to stop, since {reason.message}")
  ending = optimizer.stop()
  Departure.record(grace_end)
  ending
}

// Keeps the optimizer to the checker's pace until a grace period begins, which is at its own exit
// or at a cancel. It returns when that was, but only after the cancel, and leaves nothing paused.
fn pace_until_grace(optimizer: Optimizer) -> MonotonicTime {
  _ = tasks.race(() => pace(optimizer), () => optimizer.wait_for_exit())
  began = Clock.monotonic()
  _ = tasks.sleep(forever)
  began
}

fn pace(optimizer: Optimizer) {
  var is_first = true
  while workload.wait_until_behind() and not optimizer.has_exited() {
    if is_first {
      Log.line("the optimizer is paused while the checker catches up")
    }

    is_first = false

    RunTime.set_running(false, Clock.monotonic())
    optimizer.pause_during(() => workload.wait_until_caught_up())
    RunTime.set_running(true, Clock.monotonic())
  }
}
