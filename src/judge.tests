import exec { FakeExec, FakeStreams, Script, Scripts }
import io
import system { FakeDisk, FakeLog }
import unix { FakeProcess }
import ./helpers { points }
import ./patience { Price }

with Process = FakeProcess.new(),
  Exec, Scripts = FakeExec.new(),
  Net = FakeStreams.new(),
  Fs, Disk, FileInfo, FileControl = FakeDisk.new(),
  Log = FakeLog.new()

// Announces a layout each minute. The checker prints the given score, and exits with that code.
fn judge_all(checks: [(Str, Int)]) -> Judge {
  results = Results.create("out")
  var judge = Judge.new(
    Checker { program: "check", arguments: [], timeout: 1m },
    Terms { goal: :maximize, price: Price { points: points("0"), period: 1h }, window: 1h },
  )

  for index, (score, code) in checks {
    number = index + 1
    Exec.register("check", Script { code, steps: [:stdout(score)] })
    copy_name = results.save_copy(number, "field", "layout {number}")
    snapshot: Snapshot<Text> = :taken(copy_name, was_open: false)
    judge.consider(Announcement(number, 1m * number, "field", snapshot), results)
  }

  judge
}

test "the earliest of the best layouts that passed is delivered" {
  _ = judge_all([("1", 0), ("5", 0), ("9", 1), ("5", 0), ("2", 0)])
  expect io.read_text("out/best.layout") == "layout 2"
  expect io.list_names("out/copies").is_empty()
}

test "neither a rejected layout nor a tie buys more time" {
  expect judge_all([("1", 0), ("9", 1), ("1", 0)]).patience.stop_time() == 1h + 1m
}

test "nothing is delivered until a layout passes" {
  expect judge_all([("9", 1)]).contest.best is none
  expect not io.exists("out/best.layout")
}
