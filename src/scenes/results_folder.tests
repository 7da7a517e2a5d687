// Runs that share their results folder, or lose it.
import io
import tasks
import server/scenarios { read_file, run_command, start_command, wait }
import ../main { Offers, command, with_tool }
import ./readers { history }

with scenarios

test "of two runs that share a folder, one is refused" {
  with_tool(() => {
    runs = simulate(only: [], () => tasks.map_index(2, i => run_command(command("", "a:{i}"))))
    expect runs.map(run => run.exit_code).sorted() == [0, 2]
    expect history().size == 1
  })
}

type Loss = removed | moved | emptied | contents_moved

fn lose_folder(loss: Loss) {
  match loss {
    :removed => io.remove_tree("out", durable: false)
    :moved => io.rename("out", "old", durable: false)
    :emptied => for name in io.list_names("out") { io.remove_tree("out/{name}", durable: false) }
    :contents_moved => for name in io.list_names("out") {
      io.rename("out/{name}", "./old-{name}", durable: false)
    }
  }
}

// Everything in the results folder, or none if there's no such folder.
fn results() -> List<Text>? {
  entries = try scenarios.main_host().run_function(() => io.walk("out", _ => true) catch _ { none })
  entries.map(entry => {
    contents = if entry.stat.kind is :file { read_file("out/{entry.name}") } else { none }
    "{entry.name}: {contents else ""}"
  })
}

type Tenths = Int where 1 <= it <= 35

test "a run that loses its folder, at any point, changes nothing there and fails" (
  offers: Offers,
  loss: Loss,
  tenths: Tenths,
  is_slow: Bool,
  is_watching: Bool,
  has_save_as: Bool,
  has_successor: Bool,
) {
  var options = "--max-time 10s"
  if is_slow { options += " --check-arg 1500ms" }
  if is_watching { options += " --watch field.csv" }
  if has_save_as { options += " --save-as out/final" }
  steps = offers.map(offer => if offer is some(score) { "n:{score}" } else { "half" })
  successor = command("--watch g --save-as out/final --check-arg 1s", "g<z:9 g<y:8 12s")
  with_tool(() => {
    var expected: List<Text>? = if loss is :removed | :moved { none } else { [] }
    if has_successor {
      expect run_command(successor).exit_code == 0
      expected = results()
      scenarios.main_host().run_function(() => lose_folder(:removed) catch e { panic("{e}") })
    }

    process = start_command(command(options, "{steps.join(" ")} 1h"))
    wait(100ms * tenths + 50ms)
    scenarios.main_host().run_function(() => lose_folder(loss) catch e { panic("{e}") })
    if has_successor { expect run_command(successor).exit_code == 0 }
    expect process.wait_for_exit(1m) == 3
    expect process.stdout() == "" and process.stderr().contains(`"out`)
    expect results() == expected
  })
}
