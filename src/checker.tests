import exec { FakeExec, FakeStreams, Script, Scripts }
import system { FakeDisk }
import tasks
import unix { FakeProcess }
import ./helpers { points }

with Process = FakeProcess.new(),
  Exec, Scripts = FakeExec.new(),
  Net = FakeStreams.new(),
  Fs, Disk, FileInfo, FileControl = FakeDisk.new()

fn verdict_of(script: Script) -> Verdict {
  io.save("copy", "1 2 3")
  Exec.register("check", script)
  Checker { program: "check", arguments: ["--strict"], timeout: 1m }.check("copy")
}

test "the score is the last line that isn't blank" {
  verdict = verdict_of(Script { steps: [:stdout("3 plots\n 1.5\r\n\n"), :stderr("7\n")] })
  expect verdict == :passed(points("1.5"), copy "1 2 3".bytes)
  expect Exec.calls == [["check", "--strict", "copy"]]
}

test "a score doesn't count unless the checker exits with 0" {
  expect verdict_of(Script { code: 1, steps: [:stdout("99\n"), :stderr("plot 4 is missing\n")] })
    == :rejected("the checker exited with 1: plot 4 is missing")
}

test "exiting with 0 isn't enough without a score" {
  expect verdict_of(Script { steps: [:stdout(each("", "nan\n", "5\nok\n", "score: 5\n"))] })
    == :rejected("the checker's last line isn't a score")
}

test "a checker that hangs rejects the layout" {
  expect verdict_of(Script { steps: [:stdout("5\n"), :sleep(1h)] })
    == :rejected("the checker took too long")
}

test "a checker that can't be run is no verdict on the layout" {
  expect verdict_of(Script { runnable: false }) fails exec.RunError { reason: :not_runnable, .. }
}

test "a copy that changes during its check is rejected" {
  (verdict, _) = tasks.all(
    () => verdict_of(Script { steps: [:sleep(10s), :stdout("5\n")] }),
    () => {
      _ = tasks.sleep(5s)
      Fs.files["copy"] = copy "3 2 1".bytes
    },
  )

  expect verdict == :rejected("the checker changed the copy")
}

test "the reason for a rejection fits in a spreadsheet's cell" (piece: Text, is_error: Bool) {
  message = "{piece}!".repeat(40_000 / (piece.size + 1) + 1)
  step: exec.ScriptStep = if is_error { :stderr(message) } else { :stdout(message) }
  expect verdict_of(Script { code: 1, steps: [step] }) is :rejected(reason) and reason.size < 32_767
}
