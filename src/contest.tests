import ./helpers { points }

fn winner(goal: Goal, scores: [Str]) -> Int? {
  var contest = Contest.new(goal)
  for index, score in scores {
    _ = contest.enter(Candidate { number: index + 1, score: points(score), layout: [] })
  }

  contest.best?.number
}

expect winner(:maximize, []) is none
expect winner(:maximize, ["-7"]) == 1
expect winner(:maximize, ["2", "10", "9"]) == 2
expect winner(:minimize, ["2", "10", "-9"]) == 3

test "a tie goes to the earliest" {
  expect winner(:maximize, ["1", "5", "3", "5.0", "5e0"]) == 2
  expect winner(:minimize, ["1", "0", "-0"]) == 2
}
