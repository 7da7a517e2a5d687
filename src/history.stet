// The text of the history, which has a row for each announcement.
import csv
import ./score { Points }

// What came of one announcement. The first layout that passes is a best with no gain.
pub type Outcome = best(score: Points, gain: Points?) | no_gain(score: Points) | rejected(Text)

pub const header = "number,seconds,outcome,score,gain,file,reason\n"

pub fn row(number: Int, at: Duration, name: Str, outcome: Outcome) -> Text {
  cells: List<Text> = match outcome {
    :best(score, gain) => ["best", "{score}", gain?.text() else "", name, ""]
    :no_gain(score) => ["no gain", "{score}", "", name, ""]
    :rejected(reason) => ["rejected", "", "", name, reason]
  }

  var writer = csv.Writer.for_people(',', line_ending: :lf)
  writer.write_cell("{number}")
  writer.write_cell(at.float_seconds().to_fixed(3))
  for cell in cells { writer.write_cell(cell) }
  writer.take_text()
}
