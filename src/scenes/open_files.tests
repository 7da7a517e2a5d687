// Announced files that are still open for writing.
import server/scenarios { run_command, start_command }
import ../main { command, seconds_to_run, with_tool }
import ./readers { announced, history, history_rows }

with scenarios

// How many ticks of 50 ms pass between a file's announcement and its close.
table Close | ticks: Int {
  at_once   | 0
  brief     | 1
  just_in   | 3
  too_long  | 20
}

type Gap = Int where 0 <= it <= 2
type OpenOffers = List<(Gap, Close, Bool)> where it.size <= 16  // True if it grows while it's open.

test "each finished layout counts, in order, and no other does, whoever has the files open" (
  offers: OpenOffers,
  is_slow: Bool,
) {
  set_time_limit(120s)  // An open file is looked at every 2 ms, all through each pause.
  var timeline = List<(Int, Text)>(), expected = List<Text>(), tick = 0
  for n, (gap, close, grows) in offers {
    // A simulated copy takes about 6 ms, so a longer burst would outrun the copying.
    tick += if n % 4 == 0 { max(gap, 1) } else { gap }
    is_finished = close is :at_once or not (grows or close is :too_long)
    expected.push(if is_finished { "{n}" } else { "it was still being written" })
    timeline.push((tick, "f{n}+n:{n}"))
    if close is :at_once { timeline.push((tick, "close=f{n}")) }
    timeline.push((tick, "announce=f{n}"))
    if grows and close is not :at_once { timeline.push((tick + 1, "f{n}+99")) }
    timeline.push((tick + close.ticks, "close=f{n}"))

    // The file is soon used for something else, so no layout can be left to wait for an earlier
    // one.
    timeline.push((tick + close.ticks + 1, "f{n}+spoiled"))
  }

  steps = List.filled_by(tick + 22, now => {
    timeline.filter(((at, _)) => at == now).map(((_, step)) => "{step} ").join("") + "50ms"
  })

  with_tool(() => {
    _ = run_command(command(if is_slow { "--check-arg 1s" } else { "" }, steps.join(" ")))
    expect history_rows().map(row => row.score + row.reason) == expected
  })
}

test "an announced file may stay open for a fifth of a second" {
  with_tool(() => {
    (delay, row) = each(("195ms", "best 7"), ("205ms", "rejected"))
    _ = run_command(command("", "f+a:7 announce=f {delay} close=f 1s"))
    expect history() == [row]
  })
}

test "a gain dates from its announcement, though its file is open when the stop would fall due" {
  with_tool(() => {
    expect seconds_to_run("", "a:1 58900ms f+b:5 announce=f 150ms close=f 30s c:9 1h") == 150
    expect history() == ["best 1", "best 5 4", "best 9 4"]
  })
}

test "a pause doesn't use up the time that a file has to be closed, and still comes" {
  with_tool(() => {
    steps = List.filled_by(40, n => "f{n}+n:{n} announce=f{n} 10ms 10ms close=f{n}").join(" ")
    process = start_command(command("--check-arg 1s", steps))
    while process.wait_for_exit(500ms) is none { expect announced() - history().size <= 12 }
    expect history() == ["best 0"] + List.filled_by(39, n => "best {n + 1} 1")
  })
}
