// Decides when more waiting is no longer worth its price.
//
// The rule looks back over a window of time. The optimizer should stop once the best score has
// gained no more in that window than the window cost. Times count from the start of the run.
import time
import ./score { Goal, Points }

pub type Period = Duration where it > 0s, "has to be longer than 0s"

// Waiting for `period` has to bring more than `points`.
pub data Price { points: Points, period: Period } where not points.is_negative()

pub Price is Shown {
  fn text(self) -> Text { "{@points}/{time.format_duration(@period)}" }
}

pub Price is FromText {
  misfit = "must be points per length of time, such as 0.5/10m or 3/h"

  fn read(text: Str) -> Price? {
    (amount, some(length)) = text.cut('/') else return none
    points = try Points.read(amount)
    if points.is_negative() { return none }
    period = try (time.parse_duration(length) else time.parse_duration("1{length}"))
    Price { points, period: try Period.of(period) }
  }
}

// A new best score, and when its layout was announced.
pub data Milestone { at: Duration, score: Points }

pub data Terms { goal: Goal, price: Price, window: Period }

fn Terms.is_progress(self, earlier: Milestone, later: Milestone) -> Bool {
  earlier.at <= later.at and @goal.prefers(later.score, earlier.score)
}

// Whether getting from one score to the other in a window is a faster rate than the price.
pub spec fn Terms.pays(self, from: Points, to: Points) -> Bool {
  (@goal.merit(to) - @goal.merit(from)) * @price.period.micros()
    > @price.points.value() * @window.micros()
}

fn Terms.is_worth_a_window(self, from: Points, to: Points) -> Bool {
  claim result == @pays(from, to)

  gain = @goal.gain(from, to)
  gain.times(@price.period.micros()).exceeds(@price.points.times(@window.micros()))
}

pub type Patience { pub readonly terms: Terms, pub readonly milestones: List<Milestone> = [] }
  claim every later in 0..@milestones.size {
    every earlier in 0..later { @terms.is_progress(@milestones[earlier], @milestones[later]) }
  }

pub fn Patience.new(terms: Terms) -> Patience { Patience { terms } }

// Records a new best score, and returns its gain, which the first one doesn't have.
pub fn Patience.reach(edit self, milestone: Milestone) -> Points? {
  require if @milestones.last() is some(previous) { previous.at <= milestone.at }
  proved require if @milestones.last() is some(previous) {
    @terms.goal.prefers(milestone.score, previous.score)
  }

  claim identical(@milestones, old @milestones + [milestone])

  gain = @milestones.last().map(previous => @terms.goal.gain(previous.score, milestone.score))
  @milestones.push(milestone)
  gain
}

// Returns when to stop, unless a better layout is announced first. There's no such time until a
// layout has passed.
pub fn Patience.stop_time(self) -> Duration? {
  claim (result is none) == @milestones.is_empty()

  // It's the first time at which the window starts from a score that's too close to the best.
  claim if result is some(stop) and @milestones.last() is some(best) {
    any start in @milestones {
      stop == start.at + @terms.window and not @terms.pays(start.score, best.score)
    }
  }

  claim if result is some(stop) and @milestones.last() is some(best) {
    every start in @milestones {
      if start.at + @terms.window < stop { @terms.pays(start.score, best.score) }
    }
  }

  // Every optimizer gets a full window, and nobody waits longer than one for nothing.
  claim if result is some(stop) and @milestones.last() is some(best) {
    @milestones[0].at + @terms.window <= stop <= best.at + @terms.window
  }

  best = try @milestones.last()
  var low = 0, high = @milestones.size - 1
  while low < high {
    invariant 0 <= low <= high < @milestones.size

    // The window pays from every milestone before low, and from none at high or after it.
    invariant low == 0 or @terms.pays(@milestones[low - 1].score, best.score)
    invariant not @terms.pays(@milestones[high].score, best.score)

    middle = (low + high) / 2
    if @terms.is_worth_a_window(@milestones[middle].score, best.score) {
      low = middle + 1
    } else {
      high = middle
    }
  }

  @milestones[low].at + @terms.window
}
