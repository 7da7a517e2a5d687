// Taking saved files as layouts, with `--watch`.
import server/scenarios { read_file, run_command, start_command, wait, write_file }
import ../main { Score, command, seconds_to_run, with_tool }
import ./readers { history, history_files }

with scenarios

test "--watch takes each matching save once, in order, and printed lines are only logged" {
  with_tool(() => {
    write_file("run/old.csv", "old:99")
    options = "--watch ./run/?.csv --watch run/*.csv --watch top"
    steps = "run/b.csv<b:1 top<t:5 printed:99 run/.h.csv<h:99 run/a.txt<a:99 run/long.csv<l:5"
    run = run_command(command(options, "{steps} run/b.csv<half"))
    expect run.exit_code == 0 and run.stdout == "out/best.layout: layout 2, which scores 5\n"
    expect history() == ["best 1", "best 5 4", "no gain 5", "rejected"]
    expect history_files() == ["./run/b.csv", "top", "run/long.csv", "./run/b.csv"]
    expect read_file("out/optimizer.log") == "LAYOUT field.csv\n"
  })
}

test "saves are weighed like any other layout, and one from the grace period counts" {
  with_tool(() => {
    expect seconds_to_run("--watch f --window 10s", "f<a:1 4s f<b:5 signal 2s f<c:9") == 18
    expect read_file("out/best.layout") == "c:9"
  })
}

test "a save after the optimizer has gone doesn't count, though a check is still running" {
  with_tool(() => {
    process = start_command(command("--watch f --check-arg 20s", "f<a:1"))
    wait(1100ms)
    expect run_command("f<late:9", program: "another").exit_code == 0
    expect process.wait_for_exit(1m) == 0
    expect history() == ["best 1"]
  })
}

test "a wrong --watch is refused before the optimizer starts" {
  with_tool(() => {
    write_file("file", "")
    (options, reason) = each(
      ("--watch f --prefix LAYOUT", "--watch can't be used with --prefix"),
      ("--watch f --watch run/", "must end in a file's name"),
      ("--watch=", "must end in a file's name"),
      ("--watch f --watch file/*", "can't watch file/*: it isn't a folder"),
      ("--watch file/later/*", "can't watch file/later/*: it isn't a folder"),
      ("--watch out/best.layout", "it's in the results folder"),
      ("--watch ./run/../out/copies/*", "it's in the results folder"),
      ("--watch /here/out/later/*", "it's in the results folder"),
    )

    run = run_command(command(options, "f<a:1"))
    expect run.exit_code == 2 and run.stderr.contains(reason)
    expect read_file("out/history.csv") is none and read_file("f") is none
  })
}

test "a save is skipped if it repeats the last copy under its name, and only then" {
  with_tool(() => {
    steps = "f<a:1 f<a:1 g<a:1 f<half f<half f<a:1"
    expect run_command(command("--watch ?", steps)).exit_code == 0
    expect history() == ["best 1", "no gain 1", "rejected", "no gain 1"]
    expect history_files() == ["f", "g", "f", "f"]
  })
}

test "a pattern's folder needn't exist yet" {
  with_tool(() => {
    expect run_command(command("--watch a/b/*", "2s a/b/f<a:1 a/b/f<b:2")).exit_code == 0
    expect history() == ["best 1", "best 2 1"]
  })
}

test "if a folder can't be watched once it appears, the optimizer is stopped and the best stays" {
  with_tool(() => {
    process = start_command(command("--watch f --watch later/*", "f<a:1 1h"))
    wait(2s)
    scenarios.main_host().edit_disk(disk => { disk.max_watches = 1 })
    write_file("later/g", "b:2")
    expect process.wait_for_exit(1s) == 3
    expect process.stderr().contains("asking the optimizer to stop, since the run can't go on")
    expect process.stderr().contains("can't watch later/*: the system's limit on watches")
    expect read_file("out/best.layout") == "a:1"
  })
}

type FileNumber = Int where 0 <= it <= 3
type SavesMade = List<(FileNumber, Score?)> where it.size <= 6

test "matches following the saves by hand" (early: SavesMade, late: SavesMade, is_slow: Bool) {
  names = ["a.csv", "run/a.csv", "run/b.csv", "run/b.txt"]
  var steps = List<Text>(), last = Map<Text, Text>(), files = List<Text>(), best: (Int, Int)? = none
  for (file, offer) in early + late {
    name = names[file]
    layout = if offer is some(score) { "n:{score}" } else { "half" }
    steps.push("{name}<{layout}")
    if name == "run/b.txt" or last.get(name) == layout { continue }
    last[name] = layout
    files.push(name)
    score = offer else continue
    if best is some((top, _)) and top >= score { continue }
    best = (score, files.size)
  }

  steps.insert(early.size, "signal")
  options = "--max-time 8s --watch *.csv --watch run/*.csv --watch run/a*"
  with_tool(() => {
    write_file("old.csv", "old:99")
    run = run_command(
      command(if is_slow { "{options} --check-arg 2s" } else { options }, steps.join(" "))
    )

    expect history_files() == files
    if best is some((score, number)) {
      expect run.stdout == "out/best.layout: layout {number}, which scores {score}\n"
    }

    expect run.exit_code == if best is none { 1 } else { 0 }
  })
}

test "however the tasks interleave, each save is judged once and in order" {
  with_tool(() => {
    write_file("old", "old:99")
    steps = "a<a:1 b<half signal c<c:2 d<d:2"
    options = "--watch * --max-time 2s --grace 5m --check-arg 1s"
    expect simulate(only: [], () => run_command(command(options, steps))).exit_code == 0
    expect history() == ["best 1", "rejected", "best 2 1", "no gain 2"]
    expect read_file("out/best.layout") == "c:2"
  })
}

test "whatever fails while watching, an old file is never taken, and no save is quietly lost" {
  set_time_limit(120s)  // Each of its thousands of calls is made to fail in turn.
  with_tool(() => {
    write_file("old", "old:99")
    options = "--watch * --watch run/* --max-time 5s"
    run = simulate(() => run_command(command(options, "a<a:1 run/b<b:2")))
    expect read_file("out/best.layout") is none | some("a:1") | some("b:2")
    if run.exit_code == 0 and read_file("run/b") is not none { expect history_files().has("run/b") }
  })
}
