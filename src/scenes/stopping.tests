// When the optimizer is asked to stop, and how.
import unix { SignalKind }
import server/scenarios { read_file, run_command, start_command, wait }
import ../main { command, seconds_to_run, with_tool }
import ./readers { history, lines_with }

with scenarios

test "it stops a window after the last gain that was worth the wait" {
  with_tool(() => {
    expect seconds_to_run("", "a:1 49s b:5 49s c:9 29s d:9.5 1h e:99") == 160
    expect read_file("out/best.layout") == "d:9.5"
  })
}

test "the window can be longer than the price's time" {
  with_tool(() => expect seconds_to_run("--window 3m", "a:1 119s b:5 1h") == 300)
}

test "invalid layouts and ties buy no time" {
  with_tool(() => expect seconds_to_run("", "a:1 20s half 20s b:1 10s c:nan 1h") == 60)
}

test "the clock starts at the first valid layout" {
  with_tool(() => expect seconds_to_run("", "half 119s a:1 1h") == 180)
}

test "a slow checker doesn't make a busy optimizer look idle" {
  with_tool(() => {
    _ = seconds_to_run("--check-arg 2m", "a:1 50s b:5 50s c:9 50s d:13 50s e:17 1h")
    expect read_file("out/best.layout") == "e:17"
  })
}

test "a gain that's announced after the time to stop counts, but doesn't call the stop off" {
  with_tool(() => {
    // The stop is due at 60s, but that isn't known until the first check ends at 120s.
    _ = seconds_to_run("", "2m:1 69s b:100 59s c:200 1h")
    expect history() == ["best 1", "best 100 99"]
  })
}

// Offers come at multiples of 7 seconds, so none falls on a time to stop, which is 60 after one.
type Ticks = Int where 1 <= it <= 10
type Change = Int where -1 <= it <= 3  // From the last offer, in half points.
type Timeline = List<(Ticks, Change?)> where it.size <= 8

// The best score, in half points, of those that were offered by this time.
fn best_by(offers: [(Int, Int)], now: Int) -> Int {
  offers.filter(((at, _)) => at <= now).map(((_, score)) => score).max() else panic("one is at 0")
}

test "stops when someone who watched the scores would" (timeline: Timeline, minimize: Bool) {
  sign = if minimize { -1 } else { 1 }
  var steps: List<Text> = ["n:0e-1"], offers: List<(Int, Int)> = [(0, 0)], at = 0, score = 0
  for (ticks, change) in timeline {
    at += 7 * ticks
    steps.push("{7 * ticks - 1}s")  // An announcement takes the other second.
    if change is some(step) {
      score += step
      offers.push((at, score))
      steps.push("n:{sign * score * 5}e-1")
    } else {
      steps.push("half")
    }
  }

  var now = 60
  while best_by(offers, now) - best_by(offers, now - 60) > 2 { now += 1 }

  with_tool(() => {
    expect seconds_to_run(if minimize { "--minimize" } else { "" }, "{steps.join(" ")} 1h") == now
    expect read_file("out/best.layout") == "n:{sign * best_by(offers, now) * 5}e-1"
  })
}

test "an optimizer that went on gaining during Ctrl-Z isn't stopped afterward" {
  with_tool(() => {
    process = start_command(command("", "new-names a:0 39s b:9 39s c:18 39s d:27 39s e:36"))
    wait(10s)
    process.signal(:stop)
    wait(2m)
    process.signal(:cont)
    expect process.wait_for_exit(1m) == 0
    expect read_file("out/best.layout") == "e:36"
  })
}

type Seconds = Int where 1 <= it <= 150
type Pauses = List<(Seconds, Seconds)> where it.size <= 3  // How long until each, and its length.

test "no pause stops an optimizer that's gaining, or spares one that isn't" (
  pauses: Pauses,
  is_slow: Bool,
) {
  // It gains nine times its price every 20 seconds, until 200s, and then no more.
  steps = List.filled_by(11, n => "n:{3 * n} 19s").join(" ")
  with_tool(() => {
    began = Clock.monotonic()
    process =
      start_command(command(if is_slow { "--check-arg 15s" } else { "" }, "new-names {steps} 1h"))

    var paused = 0s
    for (delay, length) in pauses {
      if process.wait_for_exit(1s * delay) is not none { break }
      process.signal(:stop)
      wait(1s * length)
      process.signal(:cont)
      paused += 1s * length
    }

    expect process.wait_for_exit(1h) == 0
    expect read_file("out/best.layout") == "n:30"
    expect 260s <= Clock.monotonic() - began <= 261s + paused
  })
}

test "a time limit stops an optimizer that's still gaining" {
  with_tool(() => {
    expect seconds_to_run("--max-time 90s", "a:1 39s b:5 39s c:9 39s d:13 1h") == 90
    expect read_file("out/best.layout") == "c:9"
  })
}

test "with no valid layout, only a time limit stops the optimizer" {
  with_tool(() => {
    process = start_command(command("--max-time 10m", "half signal"))
    expect process.wait_for_exit(9m) is none
    expect process.wait_for_exit(2m) == 1
  })
}

test "a layout from the grace period is checked, even if that takes longer than the period" {
  set_time_limit(120s)  // A damaged time can be very long, and the stopwatch ticks all through it.
  with_tool(() => {
    _ = seconds_to_run("--check-arg 45s", "a:1 signal 25s b:2 half c:2")
    expect history() == ["best 1", "best 2 1", "rejected", "no gain 2"]
    expect read_file("out/best.layout") == "b:2"
  })
}

test "--signal chooses how the optimizer is asked to stop" {
  with_tool(() => {
    name = each("term", "int", "hup", "usr1", "usr2")
    expect seconds_to_run("--signal {name}", "a:1 signal={name} 5s b:2") == 66
    expect read_file("out/best.layout") == "b:2"
  })
}

test "any answer to the stop signal is mentioned, except 0 and that signal's own code" {
  set_time_limit(120s)  // It has 35 cases, and each is also run with damaged inputs.
  (name, number) = each(("hup", 1), ("int", 2), ("usr1", 10), ("usr2", 12), ("term", 15))
  code = each(0, number, 127 + number, 128 + number, 137, 143, 255)
  with_tool(() => {
    run = run_command(command("--signal {name} --window 2s", "a:1 signal={name} exit={code}"))
    expect run.exit_code == 0
    said = lines_with(run.stderr, "while stopping")
    if code == 0 or code == 128 + number {
      expect said.is_empty()
    } else {
      expect said == ["while stopping, the optimizer exited with code {code}"]
    }
  })
}

test "an optimizer that dies of the stop signal isn't mentioned" {
  with_tool(() => {
    run = run_command(command("--signal {each("term", "int", "hup", "usr1", "usr2")}", "a:1 1h"))
    expect run.exit_code == 0 and not run.stderr.contains("while stopping")
  })
}

test "the grace period is 30 seconds by default" {
  with_tool(() => expect seconds_to_run("", "a:1 signal 1h") == 90)
}

test "an optimizer that outstays its grace period is killed" {
  with_tool(() => {
    expect seconds_to_run("--grace 10s", "a:1 signal 5s b:2 10s c:3") == 70
    expect read_file("out/best.layout") == "b:2"
  })
}

test "a signal ends the run in good order, with the backlog and the last answer checked" {
  with_tool(() => {
    process = start_command(command("--check-arg 20s", "a:1 b:2 signal 5s c:3"))
    wait(10s)
    signal = each(SignalKind.int, SignalKind.term, SignalKind.hup)
    process.signal(signal)
    expect process.wait_for_exit(2m) == Int(signal.exit_code())
    expect process.stdout() == "out/best.layout: layout 3, which scores 3\n"
    expect history() == ["best 1", "best 2 1", "best 3 1"]
  })
}

test "a second Ctrl-C ends it at once, and leaves the best so far" {
  with_tool(() => {
    process = start_command(command("", "a:1 signal 20s b:2"))
    for _ in 0..2 {
      wait(5s)
      process.signal(:int)
    }

    expect process.wait_for_exit(1s) == 130
    expect read_file("out/best.layout") == "a:1"
  })
}
