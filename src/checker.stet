// Runs the user's checker on a private copy of a layout.
import exec
import io
import system
import ./score { Points }

// A checker's helpers, such as tee or those of Python's multiprocessing, end a moment after it.
const helper_grace = 2s

// For each of its two streams. A checker that prints this much about one layout is stuck in a loop.
const max_output_bytes = 100_000_000
const max_complaint_bytes = 1000

pub data Checker { program: Text, arguments: List<Text>, timeout: Duration }

pub type Verdict = passed(score: Points, layout: List<u8>) | rejected(reason: Text)

// Fails if the checker's program is missing, or can't be run.
pub fn Checker.require_exists(self) { exec.check_exists(exec.any_program(@program, @arguments)) }

// Fails if the checker couldn't be run at all, since that says nothing about the layout.
pub fn Checker.check(self, file: Path) -> Verdict {
  // A layout passes only if the checker exited with 0 and printed that score.
  claim if succeeds and result is :passed(score, _) {
    last exec.run returned run
      and run.status is :exited(0)
      and last read_score(output) returned some(printed)
      and output == run.unchecked_output
      and printed == score
  }

  // The program that's run is the user's checker, with the copy's path as its last argument.
  claim before exec.run(run_command, _, timeout, _, _, _) {
    last exec.path_argument(path) returned argument
      and path.bytes == file.bytes
      and identical(run_command, exec.any_program(@program, @arguments + [argument]))
      and timeout == @timeout
  }

  // However much it prints, only so much is kept.
  claim before exec.run(_, _, _, max_bytes, _, _) { max_bytes <= 100_000_000 }

  // The copy held those bytes both before and after the checker ran.
  claim before io.read(path, _) {
    path.bytes == file.bytes and exec.run.calls.size == io.read.calls.size
  }

  claim if succeeds and result is :passed(_, layout) {
    io.read.calls.size == 2 and every io.read(_, _) returned bytes { bytes == layout }
  }

  // A good layout is never thrown away. A cancel or a failed read of the disk is no reason to.
  claim if succeeds and result is :rejected(_) {
    (exec.run failed _
        and exec.run never failed exec.RunError { reason: :canceled | :not_runnable, .. })
      or (last exec.run returned run and run.status is not :exited(0))
      or (last exec.run returned run and read_score(run.unchecked_output) returned none)
      or (io.read failed _
        and io.read never failed io.Error { reason: :other | :busy | :canceled, .. })
      or any io.read(_, _) returned first {
        any io.read(_, _) returned second { first != second }
      }
  }

  layout = io.read(file)
  command = exec.any_program(@program, @arguments + [exec.path_argument(file)])
  options = exec.Start { group: :tree(helper_grace) }
  run = exec.run(command, options, @timeout, max_output_bytes) catch e {
    return match e.reason {
      :timed_out => :rejected("the checker took too long")
      :file(:too_large) => :rejected("the checker printed too much")
      :output_incomplete => :rejected("the checker left a process running")
      :needs_terminal => :rejected("the checker needed the terminal")
      :exited(_) | :killed(_) => :rejected(complaint(e.result))
      :file(_) | :not_runnable | :not_utf8 | :canceled => fail e
    }
  }

  output = run.output_if_ok() else return :rejected(complaint(run))
  score = read_score(output) else return :rejected("the checker's last line isn't a score")

  // If the checker repaired or damaged the copy, there's no telling which version it scored.
  afterward = io.read(file, max_bytes: layout.size) catch e {
    return match e.reason {
      :missing => :rejected("the checker removed the copy")
      :is_folder | :not_folder | :not_file | :link | :invalid | :denied | :too_large | :changed =>
        :rejected("the checker changed the copy")
      else => fail e  // The disk failed, which says nothing about the layout.
    }
  }

  if afterward != layout { return :rejected("the checker changed the copy") }
  :passed(score, layout)
}

fn read_score(output: [u8]) -> Points? { Points.read(last_line(output)) }

fn complaint(run: exec.RunResult) -> Text {
  ending = if run.status is :killed(signal) {
    "the checker was killed by signal {signal}"
  } else {
    "the checker exited with {run.code()}"
  }

  message = last_line(if run.error.trim().is_empty() { run.unchecked_output } else { run.error })
  if message.is_empty() { ending } else { "{ending}: {message.first_bytes(max_complaint_bytes)}" }
}

// Returns the last line that isn't blank.
fn last_line(output: [u8]) -> Text {
  text = output.trim()
  start = text.find_last('\n') else 0
  text[start..].trim().utf8_lossy()
}
