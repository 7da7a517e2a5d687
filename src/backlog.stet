// The announcements that are waiting for the checker, whose layouts wait on the disk. The price is
// weighed as they're judged, since it can only go by the verdicts so far.
import queue
import tasks
import ./judge { Announcement, Judge }
import ./patience { Patience }
import ./results { Results, is_copy_of }
import ./snapshots { Snapshot }
import ./stopwatch { elapsed }
import ./supervisor { ask_to_stop }
import ./workload { Workload }

pub shared port Backlog = queue.Queue<Announcement> { handle }

pub fn new_queue() -> queue.Queue<Announcement> { queue.Queue<Announcement>.new(Size.largest()) }

fn waiting(take request: queue.Request<Announcement>) -> queue.Response<Announcement> {
  Backlog.handle(request)
}

pub fn add(number: Int, name: Str, snapshot: Snapshot<Text>) {
  proved require if snapshot is :taken(copy_name, _) { is_copy_of(copy_name.bytes, number) }

  if not queue.put(waiting, Announcement(number, elapsed(), name, snapshot)) { fail NoAnswer {} }
  Workload.add()
}

pub fn close() { queue.close(waiting) }

// Claims can't name these calls, so they have functions of their own.
fn take_oldest() -> tasks.Next<Announcement> { queue.try_pop(waiting) }

fn wait_for_one(limit: Duration) {
  _ = tasks.limit_waits(limit, () => queue.wait_for_item(waiting))
}

// Judges each announcement until the backlog is closed and empty, and returns how many there were.
pub fn judge_all(edit judge: Judge, results: Results) -> Int {
  // The judge is given just what was taken from the backlog, and the nth has the number n.
  claim before Judge.consider(_, announcement, _) {
    last take_oldest returned :ok(oldest)
      and identical(announcement, oldest)
      and announcement.number == Judge.consider.calls.size + 1
  }

  // Each one that's taken is judged before the next is taken.
  claim before take_oldest() {
    if last take_oldest returned :ok(oldest) {
      last Judge.consider(_, judged, _) returned _ and identical(judged, oldest)
    }
  }

  // The price is weighed with every verdict so far.
  claim before stop_if_due(patience, _) {
    if Judge.consider called {
      last Judge.consider(latest, _, _) returned _ and identical(patience, latest.patience)
    } else {
      identical(patience, (old judge).patience)
    }
  }

  // It's weighed at the oldest unchecked announcement's time, or the clock's if there's none.
  claim before stop_if_due(_, judged_until) {
    if last take_oldest returned :ok(oldest) {
      judged_until == oldest.at
    } else {
      last elapsed returned judged_until and after take_oldest() returned _ { elapsed called }
    }
  }

  // It's weighed after each look at the backlog, and no wait goes past the time to stop.
  claim before take_oldest() { stop_if_due.calls.size == take_oldest.calls.size }
  claim before wait_for_one(limit) {
    stop_if_due.calls.size == take_oldest.calls.size
      and last stop_if_due returned time_left
      and limit == (time_left else forever)
  }

  // It returns only once the backlog is closed and empty.
  claim if succeeds {
    last take_oldest returned :done
      and result == Judge.consider.calls.size
      and Judge.consider never failed
  }

  var count = 0
  while not tasks.is_canceled() {
    next = take_oldest()

    // Nothing is known from the oldest unchecked announcement on, so the rule looks no further.
    // That way a slow checker delays the decision, but can't make a busy optimizer look idle.
    judged_until = if next is :ok(oldest) { oldest.at } else { elapsed() }
    time_left = stop_if_due(judge.patience, judged_until)

    match next {
      :ok(announcement) => {
        count += 1
        if announcement.number != count { panic("the backlog is out of order") }
        judge.consider(announcement, results)
        Workload.remove()
      }
      :not_yet => wait_for_one(time_left else forever)
      :done => return count
    }
  }

  fail NoAnswer {}
}

// Asks to stop the optimizer if its time has come. Returns how long is left, if that's still ahead.
fn stop_if_due(patience: Patience, judged_until: Duration) -> Duration? {
  // The stop for the price is asked for only when the stopping time has come, and always then.
  claim before ask_to_stop(reason) {
    reason is :not_worth_it and patience.stop_time() is some(stop) and stop <= judged_until
  }

  claim if patience.stop_time() is some(stop) {
    if stop <= judged_until { ask_to_stop called } else { result == stop - judged_until }
  }

  // Nobody is stopped before they've had a whole window since their first valid layout.
  claim before ask_to_stop(_) {
    patience.milestones.first() is some(first) and first.at + patience.terms.window <= judged_until
  }

  // Nor until a score that they've had for a whole window is within the price of their best.
  claim before ask_to_stop(_) {
    patience.milestones.last() is some(best) and any then in patience.milestones {
      then.at + patience.terms.window <= judged_until
        and not patience.terms.pays(then.score, best.score)
    }
  }

  stop_time = try patience.stop_time()
  if judged_until < stop_time { return stop_time - judged_until }
  ask_to_stop(:not_worth_it)
  none
}
