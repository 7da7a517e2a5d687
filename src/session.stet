// One run of the optimizer. Layouts are copied in one task and checked in another, so that a slow
// checker doesn't give the optimizer time to overwrite a file before it's copied.
import queue
import system
import tasks
import ./announcements { Listener, OpenForWriting }
import ./backlog { Backlog }
import ./copied { Copied, Fingerprint, Fingerprints }
import ./folders { Folders }
import ./held { Held, HeldFiles }
import ./judge { Announcement, Judge, Snapshot, still_being_written }
import ./optimizer { Ending, Optimizer }
import ./output { Cutoff, Deadline }
import ./progress { Progress, QueuedLog }
import ./results { Results }
import ./saves { Contents, Save, Saves }
import ./stopwatch { RunTime, Stopwatch, elapsed }
import ./supervisor { StopRequests }
import ./waker { Waker, Watchlist }
import ./workload { Tally, Workload }

// How the optimizer announces a layout: by printing its file's name, or just by saving it.
pub type Source = printed(prefix: Text) | saved(Folders)

fn Source.prefix(self) -> Text? {
  if self is :printed(prefix) { prefix } else { none }
}

fn Source.awaited(self) -> Text {
  match self {
    :printed(prefix) => "a line that begins with \"{prefix}\""
    :saved(folders) => "a file to be saved as {folders.patterns()}"
  }
}

pub data Session {
  optimizer: Optimizer,
  results: Results,
  source: Source,
  max_time: Duration,
  max_silence: Duration,  // The user is told if the first announcement takes longer.
}

// Returns once the optimizer has ended and everything that it announced has been judged. A cancel
// only asks the optimizer to stop, and the rest goes on as usual.
pub fn Session.run(self, edit judge: Judge) -> Ending {
  with Backlog = backlog.new_queue(),
      StopRequests = supervisor.new_queue(),
      Workload = Tally.new(),
      Copied = Fingerprints.new(),
      Cutoff = Deadline.new(),
      Held = HeldFiles.new(),
      Waker = Watchlist.new(),
      RunTime = Stopwatch.new(Clock.monotonic()) {
    tasks.cancel_when(
      () => tasks.uncanceled(forever, () => @run_with_helpers(edit judge)),
      () => supervisor.stop_when_canceled(),
    ) catch e {
      @results.own.require_own()  // If the folder was lost, that's the failure to report.
      fail e
    }
  }
}

// Other tasks keep the time, look at held files, wake launchers, write the log and report a
// silence, for as long as the run lasts.
fn Session.run_with_helpers(self, edit judge: Judge) -> Ending {
  with Progress = progress.new_queue() {
    tasks.cancel_when(
      () => with Log = QueuedLog {} { @run_to_end(edit judge) },
      () => {
        _ = tasks.all(
          () => stopwatch.keep_time(),
          () => held.keep_looking(),
          () => waker.keep_awake(),
          () => progress.show_lines(),
          () => with Log = QueuedLog {} { @report_silence() },
        )
      },
    )
  }
}

fn Session.report_silence(self) {
  // A sleep goes on during Ctrl-Z, when announcements lie unread, so the stopwatch decides.
  while not Workload.has_had_any() {
    time_left = @max_silence - elapsed()
    if time_left <= 0s {
      awaited = @source.awaited()
      Log.line(system.unquoted_line("no layout has been announced yet: waiting for {awaited}"))
      return
    }

    if tasks.sleep(time_left) is not :woke { return }
  }
}

fn Session.run_to_end(self, edit judge: Judge) -> Ending {
  // The judge was given as many announcements as were heard.
  claim if succeeds {
    last Session.collect returned printed
      and last Session.collect_saves returned saved
      and last backlog.judge_all returned count
      and count == printed + saved
  }

  claim if succeeds { Results.finish returned _ }
  claim before Results.finish(_) {
    backlog.judge_all returned _ and Session.run_optimizer returned _
  }

  // Once all is judged, the results are made to hold the best layout, and never another.
  claim before Results.restore(_, layout) {
    last backlog.judge_all(final, _) returned _
      and final.contest.best is some(best)
      and layout == best.layout
  }

  claim if succeeds and judge.contest.best is not none { Results.restore returned _ }

  (judged, (heard, ending)) =
    tasks.all(() => backlog.judge_all(edit judge, @results), () => @run_optimizer())
  if judged != heard { panic("the backlog lost an announcement") }
  if judge.contest.best is some(best) { @results.restore(best.layout) }
  @results.finish()
  ending
}

// The output is read on, however the optimizer is stopped, so a layout that's announced during the
// grace period joins the backlog like any other. Returns the number of announcements.
fn Session.run_optimizer(self) -> (Int, Ending) {
  claim before backlog.close() {
    Session.collect returned _
      and Session.collect_saves returned _
      and supervisor.supervise returned _
  }

  claim if succeeds {
    last Session.collect returned printed
      and last Session.collect_saves returned saved
      and printed + saved == result.0
      and Session.collect.calls.size == 1
      and Session.collect_saves.calls.size == 1
  }

  (printed, saved, ending) = tasks.all(
    () => @collect(),
    () => @collect_saves(),
    () => supervisor.supervise(@optimizer, @max_time),
  )
  backlog.close()
  (printed + saved, ending)
}

// Copies each layout as soon as it's announced, until the optimizer's output ends or is cut off.
// Returns the number of announcements.
fn Session.collect(self) -> Int {
  // The listener is given each piece of output.
  claim before Listener.hear(_, bytes, is_last) {
    last output.read_piece returned piece
      and bytes == piece.bytes
      and is_last == piece.is_last
      and output.read_piece.calls.size == Listener.hear.calls.size + 1
  }

  // The nth announcement that's passed on has the number n, and is the nth that was heard.
  claim before Session.pass_on(_, number, name) {
    number == Session.pass_on.calls.size + 1
      and last Listener.hear(listener, _, _) returned _
      and listener.heard.get(number - 1) == name
  }

  // With `--watch`, printed lines announce nothing.
  claim if @source is :saved(_) { Session.pass_on never called }

  // It returns only after the last piece, once all that was heard has been passed on.
  claim if succeeds {
    last output.read_piece returned piece
      and piece.is_last
      and Listener.hear.calls.size == output.read_piece.calls.size
      and last Listener.hear(listener, _, _) returned _
      and result == listener.heard.size
      and result == Session.pass_on.calls.size
      and Session.pass_on never failed
  }

  var listener = Listener.new(@source.prefix()), count = 0
  loop {
    invariant count == listener.heard.size and count == Session.pass_on.calls.size

    piece = output.read_piece(@optimizer.output)
    names = listener.hear(piece.bytes, piece.is_last)
    for name in names {
      count += 1
      @pass_on(count, name)
    }

    if not piece.bytes.is_empty() { @results.add_output(piece.bytes) }
    if piece.is_last { return count }
  }
}

fn Session.pass_on(self, number: Int, name: Str) {
  // The announcement joins the backlog once, with its own snapshot, or else the run fails.
  claim before queue.put<Announcement>(_, announcement) {
    announcement.number == number
      and announcement.name == name
      and last Session.take_snapshot(_, number, name) returned snapshot
      and announcement.snapshot == snapshot
      and last elapsed returned announcement.at
  }

  claim if succeeds {
    queue.put<Announcement>.calls.size == 1 and queue.put<Announcement> returned true
  }

  backlog.add(number, name, @take_snapshot(number, name))
}

fn Session.take_snapshot(self, number: Int, name: Str) -> Snapshot {
  // A copy is made only of what was just read from the announced file, so a refused one gets none.
  claim before Results.save_copy(_, copy_number, _, bytes) {
    copy_number == number
      and ((last announcements.read_finished(announced) returned layout
          and announced == name
          and bytes == layout)
        or (last announcements.read_unfinished(announced) returned layout
          and announced == name
          and bytes == layout))
  }

  // A file that could be read is never refused. It's held unless it was finished.
  claim if succeeds {
    match result {
      :copied(copy_name) => last Results.save_copy returned saved
        and saved == copy_name
        and announcements.read_unfinished never called
      :held(copy_name) => last Results.save_copy(_, _, _, layout) returned saved
        and saved == copy_name
        and last held.start_waiting(waiting, file, bytes) returned _
        and waiting == number
        and file == name
        and bytes == layout
      :refused(_) => announcements.read_finished never returned _
        and announcements.read_unfinished never returned _
    }
  }

  // Being open for writing isn't enough to be refused at once.
  claim after announcements.read_finished(_) failed OpenForWriting {} {
    announcements.read_unfinished called
  }

  var is_open = false
  layout = {
    announcements.read_finished(name) catch OpenForWriting(_) {
      is_open = true
      announcements.read_unfinished(name)
    }
  } catch e {
    return :refused(if e.reason is :changed { still_being_written } else { e.unquoted() })
  }

  if is_open {
    held.start_waiting(number, name, layout)
    return :held(@results.save_copy(number, name, layout))
  }

  if @results.save_as is not none { Copied.add(Fingerprint.of(layout)) }
  :copied(@results.save_copy(number, name, layout))
}

// Copies each layout as soon as it's saved, until the optimizer and all that it started are gone.
// Returns the number of announcements.
fn Session.collect_saves(self) -> Int {
  // The nth save is passed on with the number n, before the next is taken.
  claim before Session.pass_on_save(_, number, save) {
    number == Session.pass_on_save.calls.size + 1
      and number == Saves.next.calls.size
      and last Saves.next returned some(taken)
      and identical(taken, save)
  }

  // It returns only when there will be no more, and all of them have been passed on.
  claim if succeeds {
    result == Session.pass_on_save.calls.size
      and Session.pass_on_save never failed
      and if @source is :saved(_) {
        last Saves.next returned none and Saves.next.calls.size == result + 1
      }
  }

  :saved(folders) = @source else return 0
  var saves = Saves.new(folders, @results), count = 0
  loop {
    invariant count == Session.pass_on_save.calls.size and count == Saves.next.calls.size

    save = saves.next() else return count
    count += 1
    @pass_on_save(count, save)
  }
}

fn Session.pass_on_save(self, number: Int, save: Save) {
  claim before Results.save_copy(_, copy_number, _, bytes) {
    copy_number == number and save.contents is :layout(layout) and bytes == layout
  }

  // The save joins the backlog once, with its own copy if it could be read, or else the run fails.
  claim before queue.put<Announcement>(_, announcement) {
    announcement.number == number
      and announcement.name == save.name
      and last elapsed returned announcement.at
      and match announcement.snapshot {
        :copied(copy_name) => last Results.save_copy returned saved and saved == copy_name
        :held(_) => false
        :refused(_) => save.contents is :unreadable(_)
      }
  }

  claim if succeeds {
    queue.put<Announcement>.calls.size == 1 and queue.put<Announcement> returned true
  }

  snapshot: Snapshot = match save.contents {
    :layout(layout) => :copied(@results.save_copy(number, save.name, layout))
    :unreadable(reason) => :refused(reason)
  }

  backlog.add(number, save.name, snapshot)
}
