// Reads what a run has left on the simulated machine.
import csv
import time
import server/scenarios { read_file }

with scenarios

pub data Row { at: Duration, outcome: Text, score: Text, gain: Text, file: Text, reason: Text }

pub fn history_rows() -> List<Row> {
  rows = csv.rows(read_file("out/history.csv") else "", ',') catch e { panic("{e}") }
  rows[1..].map(cells => {
    [_, seconds, outcome, score, gain, file, reason] = cells else panic("that's not a row")
    at = time.parse_duration("{seconds}s") else panic("that's not a time")
    Row { at, outcome, score, gain, file, reason }
  })
}

// The outcome, score and gain in each row.
pub fn history() -> List<Text> {
  history_rows().map(row => "{row.outcome} {row.score} {row.gain}".trim())
}

pub fn history_files() -> List<Text> { history_rows().map(row => row.file) }
pub fn history_times() -> List<Duration> { history_rows().map(row => row.at) }

// How many announcements are in the log.
pub fn announced() -> Int { (read_file("out/optimizer.log") else "").count("LAYOUT") }

pub fn lines_with(text: Str, words: Str) -> List<Text> {
  text.lines().filter(line => line.contains(words)).map(line => "{line}")
}
