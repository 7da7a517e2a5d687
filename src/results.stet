// What a run puts in its folder. Only save_as writes a file anywhere else.
import file_details
import io
import ./history { Outcome }
import ./own_folder { OwnFolder }
import ./save_as { SaveAs }

// Every change goes through `own`. `folder` is only its name, which may come to be another run's.
pub type Results {
  pub readonly folder: Path,
  pub readonly save_as: SaveAs?,
  pub readonly own: OwnFolder,
}

pub fn Results.create(folder: Path, save_as: SaveAs? = none) -> Results {
  if save_as is some(file) { file.require_folder(folder) }
  Results { folder, save_as, own: OwnFolder.create(folder, history.header) }
}

pub fn Results.require_save_as_usable(self) {
  if @save_as is some(file) { file.require_usable([@best_path(), @log_path()]) }
}

// Leaves the folder empty again, after a run that couldn't start.
pub fn Results.abandon(self) {
  @own.remove("copies")
  @own.remove("history.csv")
}

pub fn Results.best_path(self) -> Path { "{@folder}/best.layout" }

// What the result line calls the best layout.
pub fn Results.best_name(self) -> Text { @save_as?.name else "{@best_path()}" }

// Where README.md says that the layout is. It's only for the claim, which can't write out a path.
fn promised_path(folder: Path) -> Path { "{folder}/best.layout" }

pub fn Results.deliver(self, layout: [u8]) {
  // The layout goes to best.layout by a save that a crash can't tear, and no other file is touched.
  claim before OwnFolder.save(_, name, bytes, _) { name == "best.layout" and bytes == layout }
  claim if succeeds { OwnFolder.save returned _ }
  claim never uses files except [OwnFolder.save]

  @own.save("best.layout", layout)
}

// With `--save-as`, puts the best layout back wherever it was changed or removed since its gain.
pub fn Results.restore(self, layout: [u8]) {
  // It succeeds only if each of the two files was found to hold the layout, or was saved again.
  claim if succeeds and @save_as is some(named) {
    any holds(path, bytes) returned is_held {
      path.bytes == named.path.bytes and bytes == layout and (is_held or SaveAs.save returned _)
    }
  }

  claim if succeeds and @save_as is not none {
    any holds(path, bytes) returned is_held {
      path.bytes == promised_path(@folder).bytes
        and bytes == layout
        and (is_held or Results.deliver returned _)
    }
  }

  // Nothing else is saved, and nothing at all without `--save-as`.
  claim before SaveAs.save(used, _, bytes, _) {
    @save_as is some(named) and identical(used, named) and bytes == layout
  }

  claim before Results.deliver(_, bytes) { @save_as is not none and bytes == layout }
  claim never uses files except [files.read, Results.deliver, SaveAs.save]

  file = @save_as else return
  if not holds(@best_path(), layout) { @deliver(layout) }
  if not holds(file.path, layout) { file.save(@own, layout, is_first: false) }
}

fn holds(path: Path, layout: [u8]) -> Bool {
  claim if result {
    last file_details.open_regular_file(opened) returned _
      and opened.bytes == path.bytes
      and last io.File.read_all returned layout
  }

  // Whatever keeps it from being read, saving it again will either mend that or report it.
  found = file_details.open_regular_file(path).read_all(layout.size) catch _ { return false }
  found == layout
}

// Saves a private copy of the file that was announced as `name`, and returns the copy's name.
pub fn Results.save_copy(self, number: Int, name: Str, layout: [u8]) -> Text {
  // It saves those bytes under a name that has the announcement's number, and nothing else.
  claim if succeeds {
    is_copy_of(result.bytes, number) and OwnFolder.save_copy.calls.size == 1
  }

  claim if succeeds {
    any OwnFolder.save_copy(_, saved, bytes) returned _ { saved == result and bytes == layout }
  }

  claim never uses files except [OwnFolder.save_copy]

  copy_name = "{number}{extension(name)}"
  @own.save_copy(copy_name, layout)
  copy_name
}

// Whether the name is that announcement's number, with or without an extension.
pub spec fn is_copy_of(copy_name: [u8], number: Int) -> Bool {
  digits = signed_decimal(number)
  copy_name == digits or (digits + ['.']).is_prefix_of(copy_name)
}

// No two announcements share a copy, so a later layout can't overwrite one that's waiting.
pub proof fn a_copy_has_one_owner(copy_name: [u8], first: Int, second: Int) {
  require is_copy_of(copy_name, first), is_copy_of(copy_name, second)

  claim first == second
}

pub fn Results.copy_path(self, copy_name: Str) -> Path { "{@folder}/copies/{copy_name}" }

pub fn Results.remove_copy(self, copy_name: Str) { @own.remove_copy(copy_name) }

// Call this last, once every copy has been checked.
pub fn Results.finish(self) {
  claim if succeeds { OwnFolder.require_own returned _ }

  @own.remove("copies")
}

fn Results.log_path(self) -> Path { "{@folder}/optimizer.log" }

pub fn Results.add_output(self, output: [u8]) { @own.append("optimizer.log", output) }

pub fn Results.add_history(self, number: Int, at: Duration, name: Str, outcome: Outcome) {
  @own.add_to_history(history.row(number, at, name, outcome))
}

// A checker may go by a file's extension, so a copy keeps any ordinary one.
fn extension(name: Str) -> Text {
  (_, some(ending)) = name.cut_last('.') else return ""
  is_ordinary = 1 <= ending.size <= 16 and ending.bytes.all(c => c.is_letter() or c.is_digit())
  if is_ordinary { ".{ending}" } else { "" }
}
