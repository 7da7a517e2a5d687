// The folder that a run fills. Nothing else in the program writes a file.
import csv
import file_details
import io
import ./score { Points }

pub type Results { folder: Path }

// What came of one announcement. The first layout that passes is a best with no gain.
pub type Outcome = best(score: Points, gain: Points?) | no_gain(score: Points) | rejected(Text)

const history_header = "number,seconds,outcome,score,gain,file,reason\n"

// Fails with `not_empty` if the folder has anything in it, so no earlier result is overwritten.
pub fn Results.create(folder: Path) -> Results {
  io.make_folders(folder)
  if not io.list_names(folder).is_empty() { fail io.error(folder, :not_empty) }

  // If two runs both found the folder empty, only one of them gets past this.
  io.save_new("{folder}/history.csv", history_header)
  io.make_private_folders("{folder}/copies")
  Results { folder }
}

pub fn Results.best_path(self) -> Path { "{@folder}/best.layout" }

pub fn Results.deliver(self, layout: [u8]) {
  claim before io.save(_, bytes, durable) { bytes == layout and durable }
  claim if succeeds { io.save returned _ }

  io.save(@best_path(), layout)
}

// Saves a private copy of the file that was announced as `name`, and returns the copy's name.
pub fn Results.save_copy(self, number: Int, name: Str, layout: [u8]) -> Text {
  copy_name = "{number}{extension(name)}"
  io.save(@copy_path(copy_name), layout, durable: false)
  copy_name
}

pub fn Results.copy_path(self, copy_name: Str) -> Path { "{@folder}/copies/{copy_name}" }

pub fn Results.remove_copy(self, copy_name: Str) {
  io.remove(@copy_path(copy_name), durable: false)
}

// Call this once every copy has been checked.
pub fn Results.finish(self) { io.remove_tree("{@folder}/copies") }

pub fn Results.add_output(self, output: [u8]) {
  file_details.append("{@folder}/optimizer.log", output, 0o666)
}

pub fn Results.add_history(self, number: Int, at: Duration, name: Str, outcome: Outcome) {
  io.append_lines("{@folder}/history.csv", history_row(number, at, name, outcome))
}

fn history_row(number: Int, at: Duration, name: Str, outcome: Outcome) -> Text {
  cells: List<Text> = match outcome {
    :best(score, gain) => ["best", "{score}", gain?.text() else "", name, ""]
    :no_gain(score) => ["no gain", "{score}", "", name, ""]
    :rejected(reason) => ["rejected", "", "", name, reason]
  }

  var writer = csv.Writer.for_people(',', line_ending: :lf)
  writer.write_cell("{number}")
  writer.write_cell(at.float_seconds().to_fixed(3))
  for cell in cells { writer.write_cell(cell) }
  writer.take_text()
}

// A checker may go by a file's extension, so a copy keeps any ordinary one.
fn extension(name: Str) -> Text {
  (_, some(ending)) = name.cut_last('.') else return ""
  is_ordinary = 1 <= ending.size <= 16 and ending.bytes.all(c => c.is_letter() or c.is_digit())
  if is_ordinary { ".{ending}" } else { "" }
}
