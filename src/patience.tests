import ./helpers { points }

fn price(text: Str) -> Price { Price.read(text) else panic("that's not a price") }

fn stop_time(terms: Terms, milestones: [(Duration, Str)]) -> Duration? {
  var patience = Patience.new(terms)
  for (at, score) in milestones { _ = patience.reach(Milestone { at, score: points(score) }) }
  patience.stop_time()
}

fn ten_minutes_at(text: Str, goal: Goal = :maximize) -> Terms {
  Terms { goal, price: price(text), window: 10m }
}

test "a price is points per length of time" {
  expect price("0.5/10m") == Price { points: points("0.5"), period: 10m }
  expect price("3/h") == Price { points: points("3"), period: 1h }
  expect Price.read(each("", "3", "3/", "/h", "-1/h", "1/0s", "1/-1s", "1/5", "nan/h")) is none
}

test "there's no reason to stop until a layout has passed" {
  expect stop_time(ten_minutes_at("1/m"), []) is none
  expect stop_time(ten_minutes_at("1/m"), [(2h, "5")]) == 2h + 10m
}

test "a gain buys more time only if it's more than the price" {
  expect stop_time(ten_minutes_at("1/m"), [(0s, "0"), (4m, "10")]) == 10m
  expect stop_time(ten_minutes_at("1/m"), [(0s, "0"), (4m, "10.001")]) == 14m
  expect stop_time(ten_minutes_at("1/m", :minimize), [(0s, "0"), (4m, "-11")]) == 14m
}

test "small gains add up" {
  expect stop_time(ten_minutes_at("60/h"), [(0s, "0"), (3m, "4"), (6m, "8"), (9m, "12")]) == 13m
}

test "when waiting is free, any gain buys another window" {
  expect stop_time(ten_minutes_at("0/h"), [(0s, "1"), (9m, "1.000000001")]) == 19m
}

// The model looks at the clock every second, as a person might.
test "matches watching the score" (steps: List<(u8, u8)>, cost: u8, window: u8) {
  seconds = Int(window) + 1
  var bests: List<(Int, Int)> = [(0, 0)]
  for (delay, gain) in steps {
    (at, score) = bests[bests.size - 1]
    bests.push((at + Int(delay) % 20, score + Int(gain) + 1))
  }

  (_, best) = bests[bests.size - 1]
  var now = seconds
  while bests.last_where(((at, _)) => at <= now - seconds) is some((_, then))
      and best - then > Int(cost) * seconds {
    now += 1
  }

  period = Period.of(1s * seconds) else panic("it's at least a second")
  var patience = Patience.new(Terms { goal: :maximize, price: price("{cost}/s"), window: period })
  for (at, score) in bests {
    _ = patience.reach(Milestone { at: 1s * at, score: points("{score}") })
  }

  expect patience.stop_time() == 1s * now
}
