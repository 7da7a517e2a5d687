import csv
import system { FakeDisk }
import ./helpers { points }

with Fs, Disk, FileInfo, FileControl = FakeDisk.new()

test "an earlier run's folder is refused" {
  Results.create("out").deliver("kept")
  expect Results.create("out") fails io.Error { reason: :not_empty, .. }
  expect io.read_text("out/best.layout") == "kept"
}

test "a copy keeps an ordinary extension" {
  results = Results.create("out")
  expect results.save_copy(1, "../trial.v2/north.csv", "a") == "1.csv"
  expect results.save_copy(2, "../trial.v2/north", "b") == "2"
  expect io.read_text(results.copy_path("1.csv")) == "a"
  results.finish()
  expect io.list_names("out") == ["history.csv"]
}

test "copies never overwrite each other or the best layout" (names: List<Text>) {
  results = Results.create("out")
  results.deliver("best")
  var copies = List<Text>()
  for index, name in names {
    copies.push(results.save_copy(index + 1, name, "layout {index}"))
  }

  for index, copy_name in copies {
    expect io.read_text(results.copy_path(copy_name)) == "layout {index}"
    results.remove_copy(copy_name)
  }

  results.finish()
  expect io.read_text("out/best.layout") == "best"
}

test "the history has a row for each outcome, and a spreadsheet won't run any of it" {
  results = Results.create("out")
  results.add_history(1, 250ms, "a", :best(points("-3"), none))
  results.add_history(2, 1m, "b,c", :best(points("-1.5"), points("1.5")))
  results.add_history(3, 2m, "d", :no_gain(points("-2")))
  results.add_history(4, 3m, "=e()", :rejected("no plots"))
  expect csv.rows(io.read_text("out/history.csv"), ',').map(row => row.join("|")) == [
    "number|seconds|outcome|score|gain|file|reason",
    "1|0.250|best|-3||a|",
    "2|60.000|best|-1.5|1.5|b,c|",
    "3|120.000|no gain|-2||d|",
    "4|180.000|rejected|||'=e()|no plots",
  ]
}
