// What `--save-as` keeps in its file, and when that file is refused or overwritten.
import file_details
import io
import system
import tasks
import server/scenarios {
  CommandResult, read_file, run_command, set_disk_fault, start_command, wait, write_file,
}
import ../main { command, with_tool }
import ./readers { history, history_files, lines_with }

with scenarios

test "--save-as gets the best layout too, and the result line names it as it was written" {
  with_tool(() => {
    name = each("final.csv", "./final.csv", "out/final.csv")
    run = run_command(command("--save-as {name}", "a:3 b:7 c:7 half e:5 1h"))
    expect run.exit_code == 0 and run.stdout == "{name}: layout 2, which scores 7\n"
    expect read_file(name.trim_prefix("./")) == "b:7" and read_file("out/best.layout") == "b:7"
    expect history() == ["best 3", "best 7 4", "no gain 7", "rejected", "no gain 5"]
  })
}

fn stat_of(path: Path) -> io.Stat? {
  scenarios.main_host().run_function(() => io.stat(path) catch e { panic("{e}") })
}

test "--save-as is saved at each gain, even in the grace period, and at nothing else" {
  with_tool(() => {
    process = start_command(command("--save-as final", "half 9s a:1 9s b:1 half c:0 signal d:2"))
    wait(5s)
    expect read_file("final") is none
    wait(10s)
    expect read_file("final") == "a:1"
    first = stat_of("final")
    wait(20s)
    expect history().size == 5 and stat_of("final") == first
    expect process.wait_for_exit(1m) == 0
    expect read_file("final") == "d:2"
  })
}

test "the end of the run leaves an up-to-date --save-as alone" {
  with_tool(() => {
    process = start_command(command("--save-as final", "a:1 9s"))
    wait(5s)
    saved = stat_of("final")
    expect process.wait_for_exit(1m) == 0
    expect saved is not none and stat_of("final") == saved
  })
}

test "--save-as isn't made if no layout passes" {
  with_tool(() => {
    expect run_command(command("--save-as final", "half")).exit_code == 1
    expect read_file("final") is none
  })
}

test "if --save-as can't be kept up to date, the optimizer is stopped and the results are kept" {
  with_tool(() => {
    process = start_command(command("--save-as final", "a:1 9s b:2 1h"))
    wait(5s)
    scenarios.remove_file("final")
    write_file("final/inside", "")
    expect process.wait_for_exit(6s) == 3
    expect process.stderr().contains("asking the optimizer to stop, since the run can't go on")
    expect process.stderr().contains("can't save as final: it's a folder")
    expect process.stdout() == ""
    expect read_file("out/best.layout") == "b:2" and history() == ["best 1", "best 2 1"]
  })
}

test "of two runs that share --save-as, one gets the file and the other fails" {
  with_tool(() => {
    runs = simulate(only: [], () => tasks.map_index(2, i => {
      run_command(command("--out out{i} --save-as final --watch f{i}", "1m f{i}<a:{i}"))
    }))

    expect runs.map(run => run.exit_code).sorted() == [0, 3]
    for i, run in runs {
      expect read_file("out{i}/best.layout") == "a:{i}"
      expect (read_file("final") == "a:{i}") == (run.exit_code == 0)
    }
  })
}

test "whatever fails, --save-as is a whole, valid layout, and is best.layout after a success" {
  with_tool(() => {
    run = simulate(() => run_command(command("--max-time 5s --save-as final", "a:1 half b:2")))
    expect read_file("final") is none | some("a:1") | some("b:2")
    if read_file("final") == "b:2" { expect read_file("out/best.layout") == "b:2" }
    if run.exit_code == 0 {
      expect read_file("final") is some(layout) and read_file("out/best.layout") == layout
    }
  })
}

test "a --save-as that can't be used is refused before the optimizer starts" {
  with_tool(() => {
    write_file("taken", "mine")
    write_file("folder/inside", "")
    scenarios.main_host().run_function(() => {
      file_details.make_folder("locked", 0o555) catch e { panic("{e}") }
    })

    (name, reason) = each(
      ("taken", "it already exists"),
      ("folder", "it already exists"),
      ("nowhere/final", "its folder is missing"),
      ("taken/final", "its folder is missing"),
      ("out/copies/1.csv", "its folder is missing"),
      ("locked/final", "access is denied"),
      ("out", "it already exists"),
      ("out/copies", "it already exists"),
      ("out/history.csv", "it already exists"),
      ("out/best.layout", "the results need that name"),
      ("folder/../out/optimizer.log", "the results need that name"),
      ("final/", "the path or the operation is invalid"),
    )

    expect run_command(command("--save-as {name}", "a:1"))
      == CommandResult { exit_code: 2, stderr: "good-enough: can't save as {name}: {reason}\n" }
    expect read_file("field.csv") is none and read_file("taken") == "mine"

    // Only an empty results folder would be accepted.
    expect run_command(command("", "a:1")).exit_code == 0
  })
}

test "the folder of --save-as has to be there already, even if --out would make it" {
  with_tool(() => {
    expect run_command(command("--out new/out --save-as new/final", "a:1")).exit_code == 2
    expect stat_of("new") is none
  })
}

test "with --save-as, a result that's changed or removed after the last gain is put back" {
  with_tool(() => {
    process = start_command(command("--save-as final", "a:1 b:2 signal"))
    wait(10s)
    name = each("final", "out/best.layout")
    change = each("removed", "", "b:3", "b:2 and more")
    if change == "removed" { scenarios.remove_file(name) } else { write_file(name, change) }
    is_interrupted = each(false, true)
    if is_interrupted { process.signal(:int) }
    expect process.wait_for_exit(1m) == if is_interrupted { 130 } else { 0 }
    expect read_file("final") == "b:2" and read_file("out/best.layout") == "b:2"
  })
}

test "--watch never takes --save-as for a save, however it's spelled" {
  with_tool(() => {
    options = "--watch *.csv --save-as {each("final.csv", "./final.csv", "/here/out/../final.csv")}"
    expect run_command(command(options, "a.csv<a:1 b.csv<b:2 c.csv<b:2")).exit_code == 0
    expect history_files() == ["a.csv", "b.csv", "c.csv"]
    expect read_file("final.csv") == "b:2"
  })
}

test "a new layout that the optimizer saves over --save-as is still considered" {
  with_tool(() => {
    (layout, best) = each(("c:3", "c:3"), ("c:1", "b:2"), ("half", "b:2"))
    run = run_command(command("--watch * --save-as final", "a<a:1 b<b:2 final<{layout}"))
    expect run.exit_code == 0 and history_files() == ["a", "b", "final"]
    expect read_file("final") == best and read_file("out/best.layout") == best
  })
}

test "however the tasks interleave, --watch takes every save but those of --save-as" {
  with_tool(() => {
    options = "--watch * --save-as final --check-arg 1s"
    run = simulate(only: [], () => run_command(command(options, "a<a:1 b<b:2 c<c:3 2s")))
    expect run.exit_code == 0 and history_files() == ["a", "b", "c"]
    expect read_file("final") == "c:3"
  })
}

// What's done to the `--save-as` file between two of the wrapper's saves. An offer there isn't a
// gain.
table Meddling   | steps: Str                     | is_lost: Bool {
  nothing        | ""                             | false
  keeps_it_open  | "FILE+"                        | false
  puts_back_old  | "FILE<first:0"                 | false
  offers_there   | "FILE<low:-1 announce=FILE 1s" | false
  offers_invalid | "FILE<half announce=FILE 1s"   | false
  writes_halfway | "FILE+9"                       | true
  offers_halfway | "FILE+9 announce=FILE 1s"      | true
}

type Meddlings = List<Meddling> where 1 <= it.size <= 4

test "--save-as says so each time that it overwrites what the run hasn't copied, and only then" (
  meddlings: Meddlings,
  is_watching: Bool,
) {
  // Each is followed by a gain, but for the last, which the end of the run undoes.
  var steps: List<Text> = ["a<first:0 announce=a 1s"]
  for n, meddling in meddlings {
    steps.push(meddling.steps.replace("FILE", "final"))
    if n < meddlings.size - 1 { steps.push("a<n:{n + 1} announce=a 1s close=final") }
  }

  // With `--watch`, what's left open would count as saved once the optimizer has ended.
  last = meddlings[meddlings.size - 1]
  losses = meddlings.count(meddling => meddling.is_lost)
  expected = if is_watching and last.is_lost { losses - 1 } else { losses }
  with_tool(() => {
    options = if is_watching { "--watch * --save-as final" } else { "--save-as final" }
    run = run_command(command(options, steps.join(" ")))
    expect run.exit_code == 0 and read_file("final") == read_file("out/best.layout")
    expect lines_with(run.stderr, "overwritten").map(line => line.contains("final"))
      == List.filled(expected, true)
  })
}

test "whenever it lands during a save, a layout in the --save-as file is kept or reported" {
  with_tool(() => {
    name = each("final", "out/final")
    process = start_command(command("--save-as {name}", "a:1 b:2 signal"))
    wait(900ms)
    set_disk_fault(:slow(20ms))
    wait(100ms + 7ms * each(0..40))
    scenarios.main_host().run_function(() => {
      io.save(system.any_path(name), "mine:9", durable: false) catch e { panic("{e}") }
    })

    wait(10s)
    expect (read_file(name) == "mine:9") != process.stderr().contains("{name} was overwritten")
    expect process.wait_for_exit(2m) == 0
    expect lines_with(process.stderr(), "overwritten").size == 1
  })
}
