// One run of the optimizer. Layouts are copied in one task and checked in another, so that a slow
// checker doesn't give the optimizer time to overwrite a file before it's copied.
import system
import tasks
import ./backlog { Backlog }
import ./copied { Copied, Fingerprints }
import ./departure { Departure, DepartureRecord }
import ./intake { Source }
import ./judge { Judge }
import ./open_files { Ledger, OpenFiles }
import ./optimizer { Ending, Optimizer }
import ./progress { Progress, QueuedLog }
import ./results { Results }
import ./stopwatch { RunTime, Stopwatch, elapsed }
import ./supervisor { StopRequests }
import ./waker { Parents, Waker }
import ./workload { Tally, Workload }

pub data Session {
  optimizer: Optimizer,
  results: Results,
  source: Source,
  max_time: Duration,
  max_silence: Duration,  // The user is told if the first announcement takes longer.
}

// Returns once the optimizer has ended and everything that it announced has been judged. A cancel
// only asks the optimizer to stop, and the rest goes on as usual.
pub fn Session.run(self, edit judge: Judge) -> Ending {
  with Backlog = backlog.new_queue(),
      StopRequests = supervisor.new_queue(),
      Workload = Tally.new(),
      Copied = Fingerprints.new(),
      Departure = DepartureRecord.new(),
      OpenFiles = Ledger.new(),
      Waker = Parents.new(),
      RunTime = Stopwatch.new(Clock.monotonic()) {
    tasks.cancel_when(
      () => tasks.uncanceled(forever, () => @run_with_helpers(edit judge)),
      () => supervisor.stop_when_canceled(),
    ) catch e {
      @results.require_own()  // If the folder was lost, that's the failure to report.
      fail e
    }
  }
}

// Other tasks keep the time, look at open files, wake launchers, write the log and report a
// silence, for as long as the run lasts.
fn Session.run_with_helpers(self, edit judge: Judge) -> Ending {
  with Progress = progress.new_queue() {
    tasks.cancel_when(
      () => with Log = QueuedLog {} { @run_to_end(edit judge) },
      () => {
        _ = tasks.all(
          () => stopwatch.keep_time(),
          () => open_files.keep_looking(),
          () => waker.keep_awake(),
          () => progress.show_lines(),
          () => with Log = QueuedLog {} { @report_silence() },
        )
      },
    )
  }
}

fn Session.report_silence(self) {
  // A sleep goes on during Ctrl-Z, when announcements lie unread, so the stopwatch decides.
  while not Workload.has_had_any() {
    time_left = @max_silence - elapsed()
    if time_left <= 0s {
      awaited = @source.awaited()
      Log.line(system.unquoted_line("no layout has been announced yet: waiting for {awaited}"))
      return
    }

    if tasks.sleep(time_left) is not :woke { return }
  }
}

fn Session.run_to_end(self, edit judge: Judge) -> Ending {
  // The judge was given as many announcements as were heard.
  claim if succeeds {
    last intake.collect returned count and last backlog.judge_all returned count
  }

  claim if succeeds { Results.finish returned _ }
  claim before Results.finish(_) {
    backlog.judge_all returned _ and Session.run_optimizer returned _
  }

  // Once all is judged, the results are made to hold the best layout, and never another.
  claim before Results.restore(_, layout) {
    last backlog.judge_all(final, _) returned _
      and final.contest.best is some(best)
      and layout == best.layout
  }

  claim if succeeds and judge.contest.best is not none { Results.restore returned _ }

  (judged, (heard, ending)) =
    tasks.all(() => backlog.judge_all(edit judge, @results), () => @run_optimizer())
  if judged != heard { panic("the backlog lost an announcement") }
  if judge.contest.best is some(best) { @results.restore(best.layout) }
  @results.finish()
  ending
}

// The output is read on, however the optimizer is stopped, so a layout that's announced during the
// grace period joins the backlog like any other. Returns the number of announcements.
fn Session.run_optimizer(self) -> (Int, Ending) {
  claim before backlog.close() {
    intake.collect returned _ and supervisor.supervise returned _
  }

  claim if succeeds {
    last intake.collect returned heard and heard == result.0 and intake.collect.calls.size == 1
  }

  (count, ending) = tasks.all(
    () => intake.collect(@source, @optimizer.output, @results),
    () => supervisor.supervise(@optimizer, @max_time),
  )

  backlog.close()
  (count, ending)
}
