// These tests run the real main on a simulated machine, with a fake optimizer and checker.
import tasks
import server/scenarios {
  CommandResult, read_file, run_command, set_disk_fault, start_command, wait,
}
import ./scenes/fakes { fake_checker, fake_optimizer }
import ./scenes/readers { announced, history, history_rows }

with scenarios

pub fn with_tool(scene: fn()) {
  scenarios.run(
    main,
    autostart: false,
    other_programs: name => if name == "check" { fake_checker() } else { fake_optimizer() },
    scene,
  )
}

pub fn command(options: Str, steps: Str) -> Text {
  "--check check --out out --price 1/m {options} optimize {steps}"
}

// Runs the tool, which has to succeed, and returns how many whole seconds it took.
pub fn seconds_to_run(options: Str, steps: Str) -> Int {
  began = Clock.monotonic()
  expect run_command(command(options, steps)).exit_code == 0
  (Clock.monotonic() - began).seconds()
}

// What a generated test offers. A layout with no score is invalid.
pub type Score = Int where -2 <= it <= 2
pub type Offers = List<Score?> where it.size <= 5

test "an optimizer that ends by itself has its best layout delivered" {
  with_tool(() => {
    expect run_command(command("", "a:1 b:5 half c:5 d:2")) == CommandResult {
      stdout: "out/best.layout: layout 2, which scores 5\n",
      stderr: """
        no terminal is available, so the optimizer has to flush each announcement
        layout 1 scores 1
        layout 2 scores 5, a gain of 4
        layout 3 is rejected: the checker exited with 1: plots are missing

        """,
    }

    expect read_file("out/best.layout") == "b:5"
    expect history() == ["best 1", "best 5 4", "rejected", "no gain 5", "no gain 2"]
  })
}

test "layouts are copied while a slow checker is busy" {
  with_tool(() => {
    expect run_command(command("--check-arg 5m --minimize", "a:3 b:1 c:2")).exit_code == 0
    expect read_file("out/best.layout") == "b:1"
  })
}

test "a refused file keeps its place in the history, but gets no copy" {
  with_tool(() => {
    process = start_command(command("--check-arg 20s", "a:1 missing c:2"))
    wait(10s)
    expect read_file("out/copies/1.csv") == "a:1"
    expect read_file("out/copies/2.csv") is none
    expect read_file("out/copies/3.csv") == "c:2"
    expect process.wait_for_exit(31s) == 0  // That's only time enough for two checks.
    expect process.stderr().contains("layout 2 is rejected: missing.csv: no such file or folder")
    expect history() == ["best 1", "rejected", "best 2 1"]
  })
}

test "--prefix takes the place of the usual word" {
  with_tool(() => {
    expect run_command(command("--prefix best=", "a:9 prefix=best= b:1 c:2")).exit_code == 0
    expect history() == ["best 1", "best 2 1"]
    expect read_file("out/best.layout") == "c:2"
  })
}

test "a check that outlasts --check-timeout rejects that layout alone" {
  with_tool(() => {
    run = run_command(command("--check-timeout 30s", "29s:1 31s:9 29s:2"))
    expect run.exit_code == 0
    expect run.stderr.contains("layout 2 is rejected: the checker took too long")
    expect history() == ["best 1", "rejected", "best 2 1"]
    expect read_file("out/best.layout") == "29s:2"
  })
}

test "a check gets ten minutes by default" {
  with_tool(() => {
    expect run_command(command("", "599s:1 601s:9")).exit_code == 0
    expect history() == ["best 1", "rejected"]
  })
}

test "a wrong option is refused before anything is made" {
  with_tool(() => {
    wrong = each("--signal kill", "--check-timeout 0s", "--window 0s", "--grace soon")
    expect run_command(command(wrong, "a:1")).exit_code == 2
    expect read_file("out/history.csv") is none
  })
}

test "a long backlog doesn't hold up the copying" {
  with_tool(() => {
    // Only in the grace period do all of them wait at once, since nothing is paused then.
    (options, first) = each(("", "5m:-1"), ("--max-time 2s --grace 2m", "5m:-1 signal"))
    layouts = List.filled_by(100, n => "n:{n}")
    expect run_command(command(options, "{first} {layouts.join(" ")}")).exit_code == 0
    expect history() == ["best -1"] + List.filled_by(100, n => "best {n} 1")
  })
}

test "the exit code says if nothing passed" {
  with_tool(() => {
    expect run_command(command("", "half")).exit_code == 1
    expect read_file("out/best.layout") is none
  })
}

test "an optimizer that fails still has its best layout delivered" {
  with_tool(() => {
    expect run_command(command("", "a:1 exit=7")).exit_code == 3
    expect read_file("out/best.layout") == "a:1"
  })
}

test "of two runs that share a folder, one is refused" {
  with_tool(() => {
    runs = simulate(only: [], () => tasks.map_index(2, i => run_command(command("", "a:{i}"))))
    expect runs.map(run => run.exit_code).sorted() == [0, 2]
    expect history().size == 1
  })
}

test "an optimizer's failure is reported even if nothing passed" {
  with_tool(() => {
    run = run_command(command("", "exit=7"))
    expect run.exit_code == 1 and run.stderr.contains("failed with exit code 7")
  })
}

test "a full disk stops the optimizer and is reported, and the best so far stays" {
  with_tool(() => {
    process = start_command(command("--check-arg 10s", "a:1 b:2 1h"))
    wait(15s)
    set_disk_fault(:full)
    expect process.wait_for_exit(1m) == 3
    expect process.stderr().contains("asking the optimizer to stop, since the run can't go on")
    expect read_file("out/best.layout") == "a:1"
    expect read_file("out/copies/2.csv") == "b:2"
  })
}

test "whatever fails, the result is a whole, valid layout that's as good as the history says" {
  with_tool(() => {
    // A fault can leave no valid layout, and then only the time limit ends the run.
    run = simulate(() => run_command(command("--max-time 5m", "a:1 half signal b:2")))
    best = read_file("out/best.layout")
    rows = read_file("out/history.csv") else ""
    expect best is none | some("a:1") | some("b:2")
    if rows.contains(",best,1,") { expect best is not none }
    if rows.contains(",best,2,") { expect best == "b:2" }
    if run.exit_code == 0 {
      expect best == if rows.contains(",best,2,") { "b:2" } else { "a:1" }
    }
  })
}

test "however the tasks interleave, each announcement is judged once and in order" {
  with_tool(() => {
    // The first check ends, and the time to stop comes, just as other layouts are announced. The
    // simulator holds tasks up for seconds, in which a file that's reused would outrun its copy.
    steps = "new-names a:1 b:1.1 half 57s c:1.2 signal missing d:1.3 e:1.3"
    run = simulate(only: [], () => run_command(command("--check-arg 1s", steps)))
    expect run.exit_code == 0
    expect history() == [
      "best 1", "best 1.1 0.1", "rejected", "best 1.2 0.1", "rejected", "best 1.3 0.1",
      "no gain 1.3",
    ]

    expect read_file("out/best.layout") == "d:1.3"
  })
}

test "matches picking by hand" (early: Offers, late: Offers, minimize: Bool, is_slow: Bool) {
  offers = early + late
  var steps = List<Text>(), winner: (Int, Text)? = none
  for index, offer in offers {
    steps.push(if offer is some(score) { "n{index}:{score}" } else { "half" })
    score = offer else continue
    merit = if minimize { -score } else { score }
    if winner is some((best, _)) and best >= merit { continue }
    winner = (merit, steps[index])
  }

  steps.insert(early.size, "signal")
  options = "--max-time 2m {if minimize { "--minimize" } else { "" }}"
  with_tool(() => {
    run = run_command(
      command(if is_slow { "{options} --check-arg 50s" } else { options }, steps.join(" "))
    )
    expect run.exit_code == if winner is none { 1 } else { 0 }
    expect read_file("out/best.layout") == winner.map(((_, layout)) => layout)
    expect history().size == offers.size
  })
}

type Loss = removed | moved | emptied | contents_moved

fn lose_folder(loss: Loss) {
  match loss {
    :removed => io.remove_tree("out", durable: false)
    :moved => io.rename("out", "old", durable: false)
    :emptied => for name in io.list_names("out") { io.remove_tree("out/{name}", durable: false) }
    :contents_moved => for name in io.list_names("out") {
      io.rename("out/{name}", "./old-{name}", durable: false)
    }
  }
}

// Everything in the results folder, or none if there's no such folder.
fn results() -> List<Text>? {
  entries = try scenarios.main_host().run_function(() => io.walk("out", _ => true) catch _ { none })
  entries.map(entry => {
    contents = if entry.stat.kind is :file { read_file("out/{entry.name}") } else { none }
    "{entry.name}: {contents else ""}"
  })
}

type Tenths = Int where 1 <= it <= 35

test "a run that loses its folder, at any point, changes nothing there and fails" (
  offers: Offers,
  loss: Loss,
  tenths: Tenths,
  is_slow: Bool,
  is_watching: Bool,
  has_save_as: Bool,
  has_successor: Bool,
) {
  var options = "--max-time 10s"
  if is_slow { options += " --check-arg 1500ms" }
  if is_watching { options += " --watch field.csv" }
  if has_save_as { options += " --save-as out/final" }
  steps = offers.map(offer => if offer is some(score) { "n:{score}" } else { "half" })
  successor = command("--watch g --save-as out/final --check-arg 1s", "g<z:9 g<y:8 12s")
  with_tool(() => {
    var expected: List<Text>? = if loss is :removed | :moved { none } else { [] }
    if has_successor {
      expect run_command(successor).exit_code == 0
      expected = results()
      scenarios.main_host().run_function(() => lose_folder(:removed) catch e { panic("{e}") })
    }

    process = start_command(command(options, "{steps.join(" ")} 1h"))
    wait(100ms * tenths + 50ms)
    scenarios.main_host().run_function(() => lose_folder(loss) catch e { panic("{e}") })
    if has_successor { expect run_command(successor).exit_code == 0 }
    expect process.wait_for_exit(1m) == 3
    expect process.stdout() == "" and process.stderr().contains(`"out`)
    expect results() == expected
  })
}

// How many ticks of 50 ms pass between a file's announcement and its close.
table Hold | ticks: Int {
  at_once  | 0
  brief    | 1
  just_in  | 3
  too_long | 20
}

type Gap = Int where 0 <= it <= 2
type HeldOffers = List<(Gap, Hold, Bool)> where it.size <= 16  // True if it grows while it's open.

test "each finished layout counts, in order, and no other does, whoever has the files open" (
  offers: HeldOffers,
  is_slow: Bool,
) {
  set_time_limit(120s)  // An open file is looked at every 2 ms, all through each pause.
  var timeline = List<(Int, Text)>(), expected = List<Text>(), tick = 0
  for n, (gap, hold, grows) in offers {
    // A simulated copy takes about 6 ms, so a longer burst would outrun the copying.
    tick += if n % 4 == 0 { max(gap, 1) } else { gap }
    is_finished = hold is :at_once or not (grows or hold is :too_long)
    expected.push(if is_finished { "{n}" } else { "it was still being written" })
    timeline.push((tick, "f{n}+n:{n}"))
    if hold is :at_once { timeline.push((tick, "close=f{n}")) }
    timeline.push((tick, "announce=f{n}"))
    if grows and hold is not :at_once { timeline.push((tick + 1, "f{n}+99")) }
    timeline.push((tick + hold.ticks, "close=f{n}"))

    // The file is soon used for something else, so no layout can be left to wait for an earlier
    // one.
    timeline.push((tick + hold.ticks + 1, "f{n}+spoiled"))
  }

  steps = List.filled_by(tick + 22, now => {
    timeline.filter(((at, _)) => at == now).map(((_, step)) => "{step} ").join("") + "50ms"
  })

  with_tool(() => {
    _ = run_command(command(if is_slow { "--check-arg 1s" } else { "" }, steps.join(" ")))
    expect history_rows().map(row => row.score + row.reason) == expected
  })
}

test "an announced file may stay open for a fifth of a second" {
  with_tool(() => {
    (delay, row) = each(("195ms", "best 7"), ("205ms", "rejected"))
    _ = run_command(command("", "f+a:7 announce=f {delay} close=f 1s"))
    expect history() == [row]
  })
}

test "a gain dates from its announcement, though its file is open when the stop would fall due" {
  with_tool(() => {
    expect seconds_to_run("", "a:1 58900ms f+b:5 announce=f 150ms close=f 30s c:9 1h") == 150
    expect history() == ["best 1", "best 5 4", "best 9 4"]
  })
}

test "a pause doesn't use up the time that a file has to be closed, and still comes" {
  with_tool(() => {
    steps = List.filled_by(40, n => "f{n}+n:{n} announce=f{n} 10ms 10ms close=f{n}").join(" ")
    process = start_command(command("--check-arg 1s", steps))
    while process.wait_for_exit(500ms) is none { expect announced() - history().size <= 12 }
    expect history() == ["best 0"] + List.filled_by(39, n => "best {n + 1} 1")
  })
}
