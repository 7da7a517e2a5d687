// Takes the announced layouts through the checker, in order, and delivers each new best.
import system
import ./checker { Checker, Verdict }
import ./contest { Candidate, Contest }
import ./history { Outcome }
import ./open_files
import ./patience { Milestone, Patience, Terms }
import ./results { Results, is_copy_of }
import ./save_as { SaveAs }
import ./snapshots { Snapshot, StillBeingWritten }

// `number` counts from 1, `at` is the time since the run began, and `name` is the optimizer's file.
pub type Announcement {
  pub readonly number: Int,
  pub readonly at: Duration,
  pub readonly name: Text,
  pub readonly snapshot: Snapshot<Text>,
}
  // The copy is this announcement's own.
  claim if @snapshot is :taken(copy_name, _) { is_copy_of(copy_name.bytes, @number) }

pub fn Announcement.new(
  number: Int,
  at: Duration,
  name: Str,
  snapshot: Snapshot<Text>,
) -> Announcement {
  proved require if snapshot is :taken(copy_name, _) { is_copy_of(copy_name.bytes, number) }

  Announcement { number, at, name, snapshot }
}

pub type Judge { checker: Checker, pub readonly contest: Contest, pub readonly patience: Patience }
  // The stopping rule goes by the same best score as the delivery does.
  claim @contest.goal == @patience.terms.goal
  claim (@contest.best is none) == @patience.milestones.is_empty()
  claim if @contest.best is some(best) and @patience.milestones.last() is some(latest) {
    best.score == latest.score
  }

pub fn Judge.new(checker: Checker, terms: Terms) -> Judge {
  Judge { checker, contest: Contest.new(terms.goal), patience: Patience.new(terms) }
}

pub fn Judge.consider(edit self, announcement: Announcement, results: Results) {
  // The checker is given this announcement's copy, once. A refused file is never checked.
  claim before Checker.check(used, file) {
    identical(used, old @checker)
      and announcement.snapshot is :taken(copy_name, _)
      and file.bytes == results.copy_path(copy_name).bytes
      and Checker.check never called
  }

  // An open file's copy is checked if that file was found to be finished, and only then.
  claim if succeeds and announcement.snapshot is :taken(_, true) {
    last open_files.is_finished(number) returned is_finished
      and number == announcement.number
      and is_finished == (Checker.check returned _)
  }

  claim before Checker.check(_, _) {
    if announcement.snapshot is :taken(_, true) { last open_files.is_finished returned true }
  }

  // No other copy is removed, and this one stays until it's in the history.
  claim before Results.remove_copy(_, removed) {
    announcement.snapshot is :taken(copy_name, _)
      and removed == copy_name
      and Results.add_history returned _
  }

  // Only a layout that has just passed the checker is delivered, and only as the new best.
  claim before Results.deliver(_, layout) {
    last Checker.check returned :passed(_, checked)
      and checked == layout
      and last Contest.enter returned true
  }

  // Each new best is delivered.
  claim if succeeds {
    after Contest.enter(_, _) returned true { Results.deliver returned _ }
  }

  // The `--save-as` file gets each new best too, and nothing else.
  claim if succeeds and results.save_as is not none {
    (SaveAs.save returned _) == (Results.deliver returned _)
  }

  // It comes after best.layout and the history, and the first one replaces nothing.
  claim before SaveAs.save(used, _, layout, is_first) {
    results.save_as is some(named)
      and identical(used, named)
      and last Results.deliver(_, delivered) returned _
      and layout == delivered
      and Results.add_history returned _
      and is_first == (old @contest.best is none)
  }

  // Each announcement gets one row in the history, which calls it a best only once it's delivered.
  claim if succeeds {
    Results.add_history.calls.size == 1 and Results.add_history returned _
  }

  claim before Results.add_history(_, number, at, name, row) {
    number == announcement.number
      and at == announcement.at
      and name == announcement.name
      and (row is :best(_, _)) == (Results.deliver returned _)
      and match row {
        :best(score, _) | :no_gain(score) =>
          last Checker.check returned :passed(given, _) and given == score
        :rejected(_) => Checker.check never returned :passed(_, _)
      }
  }

  // Each copy is checked. If it passes it enters the contest, and otherwise nothing changes.
  claim if succeeds and announcement.snapshot is :taken(_, false) { Checker.check returned _ }
  claim if succeeds and last Checker.check returned :passed(score, layout) {
    identical(
      @contest.entered,
      old @contest.entered + [Candidate { number: announcement.number, score, layout }],
    )
  }

  claim if not Checker.check returned :passed(_, _) { identical(self, old self) }

  // Only a new best moves the time to stop, and it counts from when it was announced.
  claim if Contest.enter returned true {
    @patience.milestones.last() is some(latest)
      and latest.at == announcement.at
      and identical(@patience.milestones, old @patience.milestones + [latest])
  } else {
    identical(@patience, old @patience)
  }

  // The user's checker, goal and price never change.
  claim identical(@checker, old @checker) and identical(@patience.terms, old @patience.terms)

  is_first = @contest.best is none  // No layout has passed before this one.
  verdict: Verdict = match announcement.snapshot {
    :taken(_, true) if not open_files.is_finished(announcement.number) =>
      :rejected("{StillBeingWritten.open}")
    :taken(copy_name, _) => {
      results.require_own()  // The checker goes by the folder's name.
      @checker.check(results.copy_path(copy_name))
    }
    :refused(reason) => :rejected(reason)
  }

  outcome: Outcome = match verdict {
    :passed(score, layout) => {
      @enter(Candidate { number: announcement.number, score, layout }, announcement.at)
    }
    :rejected(reason) => :rejected(reason)
  }

  // The layout is saved first, so the history never names a best that wasn't delivered.
  if outcome is :best(_, _) and @contest.best is some(best) { results.deliver(best.layout) }
  results.add_history(announcement.number, announcement.at, announcement.name, outcome)
  if announcement.snapshot is :taken(copy_name, _) { results.remove_copy(copy_name) }

  // This comes last, so the results folder is up to date even if the user's file can't be.
  if outcome is :best(_, _) and @contest.best is some(best) and results.save_as is some(file) {
    file.save(results, best.layout, is_first)
  }

  report(announcement.number, outcome)
}

fn Judge.enter(edit self, candidate: Candidate, at: Duration) -> Outcome {
  if not @contest.enter(candidate) { return :no_gain(candidate.score) }
  :best(candidate.score, @patience.reach(Milestone { at, score: candidate.score }))
}

fn report(number: Int, outcome: Outcome) {
  line = match outcome {
    :best(score, some(gain)) => "layout {number} scores {score}, a gain of {gain}"
    :best(score, none) => "layout {number} scores {score}"
    :rejected(reason) => "layout {number} is rejected: {reason}"
    :no_gain(_) => return
  }

  Log.line(system.unquoted_line(line))
}
