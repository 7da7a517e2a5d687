// Picks the best of the layouts that passed the checker.
import ./score { Goal, Points }

// A layout that passed the checker. `number` counts the optimizer's announcements from 1.
pub data Candidate { number: Int, score: Points, layout: List<u8> }

spec data Place { index: Int }

pub type Contest {
  pub readonly goal: Goal,
  pub readonly best: Candidate? = none,
  // Every candidate so far, in order, and where the best one is among them.
  pub readonly entered: ProofOnly<List<Candidate>> = proof_only([]),
  best_place: ProofOnly<Place> = proof_only(Place { index: 0 }),
}
  claim (@best is none) == (@entered.size == 0)
  // The best is one of the candidates. It beats every earlier one, and no later one beats it.
  claim if @best is some(winner) {
    0 <= @best_place.index < @entered.size and identical(@entered[@best_place.index], winner)
  }
  claim if @best is some(winner) {
    every index, other in @entered {
      if index < @best_place.index {
        @goal.merit(other.score) < @goal.merit(winner.score)
      } else {
        @goal.merit(other.score) <= @goal.merit(winner.score)
      }
    }
  }

pub fn Contest.new(goal: Goal) -> Contest {
  claim result.goal == goal and result.best is none

  Contest { goal }
}

// Returns whether the candidate is the new best.
pub fn Contest.enter(edit self, candidate: Candidate) -> Bool {
  claim identical(@entered, old @entered + [candidate]) and @goal == old @goal
  claim identical(@best, if result { some(candidate) } else { old @best })

  // Nobody ends up with a worse layout for having waited, and a tie isn't progress.
  claim if old @best is some(before) {
    result == (@goal.merit(candidate.score) > @goal.merit(before.score))
  } else {
    result
  }

  is_best = if @best is some(best) { @goal.prefers(candidate.score, best.score) } else { true }
  if is_best {
    @best = candidate
    @best_place = proof_only(Place { index: @entered.size })
  }

  @entered = proof_only(@entered + [candidate])
  is_best
}
