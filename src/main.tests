// These tests run the real main on a simulated machine, with a fake optimizer and checker. They're
// about which layout is delivered, and scenes/ has a file for each other subject.
import server/scenarios {
  CommandResult, read_file, run_command, set_disk_fault, start_command, wait,
}
import ./scenes/fakes { fake_checker, fake_optimizer }
import ./scenes/readers { history }

with scenarios

pub fn with_tool(scene: fn()) {
  scenarios.run(
    main,
    autostart: false,
    other_programs: name => if name == "check" { fake_checker() } else { fake_optimizer() },
    scene,
  )
}

pub fn command(options: Str, steps: Str) -> Text {
  "--check check --out out --price 1/m {options} optimize {steps}"
}

// Runs the tool, which has to succeed, and returns how many whole seconds it took.
pub fn seconds_to_run(options: Str, steps: Str) -> Int {
  began = Clock.monotonic()
  expect run_command(command(options, steps)).exit_code == 0
  (Clock.monotonic() - began).seconds()
}

// What a generated test offers. A layout with no score is invalid.
pub type Score = Int where -2 <= it <= 2
pub type Offers = List<Score?> where it.size <= 5

test "an optimizer that ends by itself has its best layout delivered" {
  with_tool(() => {
    expect run_command(command("", "a:1 b:5 half c:5 d:2")) == CommandResult {
      stdout: "out/best.layout: layout 2, which scores 5\n",
      stderr: """
        no terminal is available, so the optimizer has to flush each announcement
        layout 1 scores 1
        layout 2 scores 5, a gain of 4
        layout 3 is rejected: the checker exited with 1: plots are missing

        """,
    }

    expect read_file("out/best.layout") == "b:5"
    expect history() == ["best 1", "best 5 4", "rejected", "no gain 5", "no gain 2"]
  })
}

test "layouts are copied while a slow checker is busy" {
  with_tool(() => {
    expect run_command(command("--check-arg 5m --minimize", "a:3 b:1 c:2")).exit_code == 0
    expect read_file("out/best.layout") == "b:1"
  })
}

test "a refused file keeps its place in the history, but gets no copy" {
  with_tool(() => {
    process = start_command(command("--check-arg 20s", "a:1 missing c:2"))
    wait(10s)
    expect read_file("out/copies/1.csv") == "a:1"
    expect read_file("out/copies/2.csv") is none
    expect read_file("out/copies/3.csv") == "c:2"
    expect process.wait_for_exit(31s) == 0  // That's only time enough for two checks.
    expect process.stderr().contains("layout 2 is rejected: missing.csv: no such file or folder")
    expect history() == ["best 1", "rejected", "best 2 1"]
  })
}

test "--prefix takes the place of the usual word" {
  with_tool(() => {
    expect run_command(command("--prefix best=", "a:9 prefix=best= b:1 c:2")).exit_code == 0
    expect history() == ["best 1", "best 2 1"]
    expect read_file("out/best.layout") == "c:2"
  })
}

test "a check that outlasts --check-timeout rejects that layout alone" {
  with_tool(() => {
    run = run_command(command("--check-timeout 30s", "29s:1 31s:9 29s:2"))
    expect run.exit_code == 0
    expect run.stderr.contains("layout 2 is rejected: the checker took too long")
    expect history() == ["best 1", "rejected", "best 2 1"]
    expect read_file("out/best.layout") == "29s:2"
  })
}

test "a check gets ten minutes by default" {
  with_tool(() => {
    expect run_command(command("", "599s:1 601s:9")).exit_code == 0
    expect history() == ["best 1", "rejected"]
  })
}

test "a wrong option is refused before anything is made" {
  with_tool(() => {
    wrong = each("--signal kill", "--check-timeout 0s", "--window 0s", "--grace soon")
    expect run_command(command(wrong, "a:1")).exit_code == 2
    expect read_file("out/history.csv") is none
  })
}

test "a long backlog doesn't hold up the copying" {
  with_tool(() => {
    // Only in the grace period do all of them wait at once, since nothing is paused then.
    (options, first) = each(("", "5m:-1"), ("--max-time 2s --grace 2m", "5m:-1 signal"))
    layouts = List.filled_by(100, n => "n:{n}")
    expect run_command(command(options, "{first} {layouts.join(" ")}")).exit_code == 0
    expect history() == ["best -1"] + List.filled_by(100, n => "best {n} 1")
  })
}

test "the exit code says if nothing passed" {
  with_tool(() => {
    expect run_command(command("", "half")).exit_code == 1
    expect read_file("out/best.layout") is none
  })
}

test "an optimizer that fails still has its best layout delivered" {
  with_tool(() => {
    expect run_command(command("", "a:1 exit=7")).exit_code == 3
    expect read_file("out/best.layout") == "a:1"
  })
}

test "an optimizer's failure is reported even if nothing passed" {
  with_tool(() => {
    run = run_command(command("", "exit=7"))
    expect run.exit_code == 1 and run.stderr.contains("failed with exit code 7")
  })
}

test "a full disk stops the optimizer and is reported, and the best so far stays" {
  with_tool(() => {
    process = start_command(command("--check-arg 10s", "a:1 b:2 1h"))
    wait(15s)
    set_disk_fault(:full)
    expect process.wait_for_exit(1m) == 3
    expect process.stderr().contains("asking the optimizer to stop, since the run can't go on")
    expect read_file("out/best.layout") == "a:1"
    expect read_file("out/copies/2.csv") == "b:2"
  })
}

test "whatever fails, the result is a whole, valid layout that's as good as the history says" {
  with_tool(() => {
    // A fault can leave no valid layout, and then only the time limit ends the run.
    run = simulate(() => run_command(command("--max-time 5m", "a:1 half signal b:2")))
    best = read_file("out/best.layout")
    rows = read_file("out/history.csv") else ""
    expect best is none | some("a:1") | some("b:2")
    if rows.contains(",best,1,") { expect best is not none }
    if rows.contains(",best,2,") { expect best == "b:2" }
    if run.exit_code == 0 {
      expect best == if rows.contains(",best,2,") { "b:2" } else { "a:1" }
    }
  })
}

test "however the tasks interleave, each announcement is judged once and in order" {
  with_tool(() => {
    // The first check ends, and the time to stop comes, just as other layouts are announced. The
    // simulator holds tasks up for seconds, in which a file that's reused would outrun its copy.
    steps = "new-names a:1 b:1.1 half 57s c:1.2 signal missing d:1.3 e:1.3"
    run = simulate(only: [], () => run_command(command("--check-arg 1s", steps)))
    expect run.exit_code == 0
    expect history() == [
      "best 1", "best 1.1 0.1", "rejected", "best 1.2 0.1", "rejected", "best 1.3 0.1",
      "no gain 1.3",
    ]

    expect read_file("out/best.layout") == "d:1.3"
  })
}

test "matches picking by hand" (early: Offers, late: Offers, minimize: Bool, is_slow: Bool) {
  offers = early + late
  var steps = List<Text>(), winner: (Int, Text)? = none
  for index, offer in offers {
    steps.push(if offer is some(score) { "n{index}:{score}" } else { "half" })
    score = offer else continue
    merit = if minimize { -score } else { score }
    if winner is some((best, _)) and best >= merit { continue }
    winner = (merit, steps[index])
  }

  steps.insert(early.size, "signal")
  options = "--max-time 2m {if minimize { "--minimize" } else { "" }}"
  with_tool(() => {
    run = run_command(
      command(if is_slow { "{options} --check-arg 50s" } else { options }, steps.join(" "))
    )
    expect run.exit_code == if winner is none { 1 } else { 0 }
    expect read_file("out/best.layout") == winner.map(((_, layout)) => layout)
    expect history().size == offers.size
  })
}
