// Pausing an optimizer that's ahead of its checker.
import server/scenarios { read_file, run_command, start_command, wait }
import ../main { command, with_tool }
import ./readers { announced, history, history_times, lines_with }

with scenarios

const pause_line = "the optimizer is paused while the checker catches up"

// The steps that offer the scores from `first` to `last`, a second apart.
fn gains(first: Int, last: Int) -> Text {
  "new-names {List.filled_by(last - first + 1, n => "n:{first + n}").join(" ")}"
}

test "it's paused when ten are waiting, and goes on when none is" {
  with_tool(() => {
    process = start_command(command("--check-arg 20s", "{gains(1, 30)} 1h"))
    wait(199s)
    expect announced() == 11
    wait(1500ms)  // The 11th check began at 200s.
    expect announced() == 12
    wait(198s)
    expect announced() == 21
    expect process.wait_for_exit(5m) == 0
    expect history().size == 30
    expect lines_with(process.stderr(), "paused") == [pause_line]
  })
}

test "it isn't paused for nine" {
  with_tool(() => {
    run = run_command(command("--check-arg 20s", "{gains(1, 10)} 1h"))
    expect run.exit_code == 0 and not run.stderr.contains("paused")
  })
}

test "a pause is left out of the window and the history, and only once under Ctrl-Z" {
  with_tool(() => {
    // It's paused from 10s to 100s, and last gains two seconds later.
    process = start_command(command("", "100s:0 {gains(1, 12)} n:99 1h"))
    wait(20s)
    if each(false, true) { process.signal(:stop) }
    wait(70s)
    process.signal(:cont)
    expect process.wait_for_exit(71500ms) is none
    expect process.wait_for_exit(1s) == 0
    expect history_times()[9..].map(at => at.seconds()) == [9, 10, 10, 11, 12]
  })
}

test "one that's asked to stop while paused gets its whole grace period, with no more pauses" {
  with_tool(() => {
    is_interrupted = each(false, true)
    options = if is_interrupted { "" } else { "--max-time 50s" }
    process = start_command(command(options, "5m:0 {gains(1, 10)} signal 500ms {gains(11, 50)}"))
    wait(50s)
    if is_interrupted { process.signal(:int) }
    expect process.wait_for_exit(5m) == if is_interrupted { 130 } else { 0 }
    expect process.stderr().contains(pause_line)
    expect read_file("out/best.layout") == "n:40"
  })
}

type CheckSeconds = Int where 0 <= it <= 30
type Length = Int where 1 <= it <= 15
type Stretches = List<(Length, CheckSeconds)> where 1 <= it.size <= 3

test "however slow each check is, at most ten wait, and no gain is lost" (stretches: Stretches) {
  var steps = List<Text>()
  for (length, seconds) in stretches {
    for _ in 0..length { steps.push("{seconds}s:{steps.size}") }
  }

  with_tool(() => {
    process = start_command(command("--window 2s", "new-names {steps.join(" ")} 1h"))
    while process.wait_for_exit(5s) is none { expect announced() - history().size <= 11 }
    expect process.exit_code() == 0
    expect history() == ["best 0"] + List.filled_by(steps.size - 1, n => "best {n + 1} 1")

    // Between two layouts it only ran for a second, and for the 10 ms that a save takes.
    times = history_times()
    for n in 1..times.size { expect times[n] - times[n - 1] <= 1010ms }
  })
}

test "however the tasks interleave, a pause that meets the stop loses nothing" {
  set_time_limit(120s)
  with_tool(() => {
    // The time is up just as the pause begins, during it, or just as it ends.
    options = "--max-time {each("10s", "20s", "30s")} --grace 5m"
    steps = "new-names 30s:0 {gains(1, 11)} signal n:12"
    run = simulate(only: [], () => run_command(command(options, steps)))
    expect run.exit_code == 0 and not run.stderr.contains("killed")
    expect history() == ["best 0"] + List.filled_by(12, n => "best {n + 1} 1")
  })
}

test "an optimizer that saves faster than the checker checks is paused" {
  with_tool(() => {
    steps = List.filled_by(14, n => "f<n:{n}").join(" ")
    process = start_command(command("--watch f --window 2s", "f<30s:-1 {steps} 1h"))
    wait(29s)
    expect read_file("f") == "n:9"
    expect process.wait_for_exit(1m) == 0
    expect history().size == 15 and process.stderr().contains(pause_line)
  })
}
