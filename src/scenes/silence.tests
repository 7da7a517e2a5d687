// The line that says that nothing has been announced yet.
import server/scenarios { run_command, start_command, wait }
import ../main { command, with_tool }
import ./readers { lines_with }

with scenarios

const silence_line = "no layout has been announced yet: waiting for"

test "a silence of one window or one minute is reported once, and the run goes on" {
  with_tool(() => {
    (window, delay) = each(("20s", 20s), ("1h", 1m))
    process = start_command(command("--window {window} --prefix best=", "a:9 3m prefix=best= b:1"))
    wait(delay - 1s)
    expect not process.stderr().contains(silence_line)
    wait(2s)
    expect process.stderr().contains(silence_line)
    expect process.wait_for_exit(5m) == 0
    expect lines_with(process.stderr(), silence_line)
      == ["{silence_line} a line that begins with \"best=\""]
  })
}

test "any announcement ends the silence, even if it's rejected or still being checked" {
  with_tool(() => {
    run = run_command(command("", "59s {each("half", "missing", "5m:1")} 2m a:2"))
    expect run.exit_code == 0 and not run.stderr.contains(silence_line)
  })
}

test "Ctrl-Z isn't taken for a silence" {
  with_tool(() => {
    process = start_command(command("", "100s a:1"))
    wait(10s)
    process.signal(:stop)
    wait(80s)
    process.signal(:cont)
    expect process.wait_for_exit(1m) == 0 and not process.stderr().contains(silence_line)
  })
}

test "a silence names the patterns" {
  with_tool(() => {
    run = run_command(command("--watch f --watch *.txt --window 2s", "a:9 5s f<b:1"))
    expect lines_with(run.stderr, silence_line)
      == ["{silence_line} a file to be saved as f or *.txt"]
  })
}
