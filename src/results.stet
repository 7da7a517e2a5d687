// The results folder, and what a run puts there. Only save_as writes a file anywhere else.
//
// Once the folder is removed, moved or emptied, another run may be using its name. The wrapper can
// be suspended at any point, so it isn't enough to check and then change a name. Each change opens
// its file first, checks again, and then writes to what it opened.
import file_details
import io
import system
import unix
import ./history { Outcome }
import ./places { is_still_same }
import ./save_as { SaveAs }

const best_name = "best.layout"
const history_name = "history.csv"
const log_name = "optimizer.log"
const copies_name = "copies"

// `path` may come to be another run's, so changes go through `folder`. That and the two things that
// this run first put there are kept open, since Linux would otherwise give their inode numbers to
// whatever is made next.
pub type Results {
  pub readonly path: Path,
  pub readonly save_as: SaveAs?,
  folder: io.Folder,
  first_history: io.File,
  first_copies: io.Folder,
}

// A path has to spell its name out. A constant there would count as data, which can't name a link
// that leads out of the folder.
fn Results.best_path(self) -> Path { "{@path}/best.layout" }
fn Results.log_path(self) -> Path { "{@path}/optimizer.log" }
pub fn Results.copy_path(self, copy_name: Str) -> Path { "{@path}/copies/{copy_name}" }

pub data Lost { name: Text }

pub Lost is Shown {
  fn text(self) -> LogLine {
    system.unquoted_line("the results folder \"{@name}\" was removed, moved or emptied")
  }
}

// Fails with `not_empty` if the folder has anything in it, so no earlier result is overwritten.
pub fn Results.create(path: Path, save_as: SaveAs? = none) -> Results {
  if save_as is some(file) { file.require_folder(path) }
  folder = io.Folder.open_or_create(path)
  if not folder.list_names().is_empty() { fail io.error(path, :not_empty) }

  // If two runs both found the folder empty, only one of them gets past this.
  folder.save_new(history_name, history.header)
  first_history = folder.open(history_name)
  folder.make_folders(copies_name, mode: 0o700)
  first_copies = folder.subfolder(copies_name)
  Results { path, save_as, folder, first_history, first_copies }
}

pub fn Results.require_save_as_usable(self) {
  if @save_as is some(file) { file.require_usable([@best_path(), @log_path()]) }
}

pub fn Results.require_own(self) {
  // No other run can have started while either of the two is there, so one may be lost.
  is_own = is_still_same(io.stat(@path), @folder.stat())
    and (is_still_same(@folder.stat(copies_name), @first_copies.stat())
      or is_still_same(@folder.stat(history_name), @first_history.stat()))

  if not is_own { fail Lost { name: "{@path}" } }
}

// Leaves the folder empty again, after a run that couldn't start.
pub fn Results.abandon(self) {
  for name in [copies_name, history_name] {
    @require_own()
    @folder.remove_tree(name)
  }
}

// Call this last, once every copy has been checked.
pub fn Results.finish(self) {
  claim if succeeds { Results.require_own returned _ }

  // This is the last look at whose folder it is. A run that has lost it mustn't report a result.
  @require_own()
  @folder.remove_tree(copies_name)
}

// What the result line calls the best layout.
pub fn Results.delivered_name(self) -> Text { @save_as?.name else "{@best_path()}" }

// Where README.md says that the layout is. It's only for the claim, which can't write out a path.
fn promised_path(folder: Path) -> Path { "{folder}/best.layout" }

pub fn Results.deliver(self, layout: [u8]) {
  // The layout goes to best.layout by a save that a crash can't tear, and no other file is touched.
  claim before Results.save(_, name, bytes, _) { name == "best.layout" and bytes == layout }
  claim if succeeds { Results.save returned _ }
  claim never uses files except [Results.save]

  @save(best_name, layout)
}

// Replaces a file whole and durably, or with `is_new`, fails if anything has its name.
//
// `io.save` won't do, since it goes through even if the folder is emptied meanwhile. This draft
// keeps other runs from starting for as long as it's there, and can't be renamed once it isn't.
pub fn Results.save(self, name: Str, bytes: [u8], is_new: Bool = false) {
  // The name only gets a draft that holds those bytes, and that was there when the folder was ours.
  claim before io.Folder.rename(_, from, to, durable, into) {
    to == name
      and into is none
      and durable
      and not is_new
      and last io.Folder.stage(_, _, staged, at, _, _, _) returned _
      and at == from
      and staged == bytes
      and Results.require_own.calls.size == 2
      and Results.require_own never failed
  }

  claim before io.Folder.rename_new(_, from, to, durable, into) {
    to == name
      and into is none
      and durable
      and last io.Folder.stage(_, _, staged, at, _, _, _) returned _
      and at == from
      and staged == bytes
      and Results.require_own.calls.size == 2
      and Results.require_own never failed
  }

  claim if succeeds {
    io.Folder.rename returned _ or io.Folder.rename_new returned _
  }

  // No other file is touched.
  claim before io.Folder.remove(_, removed, _) {
    last io.Folder.stage(_, _, _, at, _, _, _) returned _ and at == removed
  }

  claim never uses files except [
    files.read,
    io.Folder.stage,
    io.Folder.rename,
    io.Folder.rename_new,
    io.Folder.remove,
  ]

  draft = ".{Random.below(1 << 62).hex(16)}.saving~"
  @require_own()
  @folder.stage(name, bytes, at: draft, durable: false)
  {
    @require_own()
    if is_new { @folder.rename_new(draft, name) } else { @folder.rename(draft, name) }
  } catch e {
    @folder.remove(draft, durable: false) catch _ {}  // Why the save failed is what to report.
    fail e
  }
}

// With `--save-as`, puts the best layout back wherever it was changed or removed since its gain.
pub fn Results.restore(self, layout: [u8]) {
  // It succeeds only if each of the two files was found to hold the layout, or was saved again.
  claim if succeeds and @save_as is some(named) {
    any has_layout(path, bytes) returned was_there {
      path.bytes == named.path.bytes and bytes == layout and (was_there or SaveAs.save returned _)
    }
  }

  claim if succeeds and @save_as is not none {
    any has_layout(path, bytes) returned was_there {
      path.bytes == promised_path(@path).bytes
        and bytes == layout
        and (was_there or Results.deliver returned _)
    }
  }

  // Nothing else is saved, and nothing at all without `--save-as`.
  claim before SaveAs.save(used, _, bytes, _) {
    @save_as is some(named) and identical(used, named) and bytes == layout
  }

  claim before Results.deliver(_, bytes) { @save_as is not none and bytes == layout }
  claim never uses files except [files.read, Results.deliver, SaveAs.save]

  file = @save_as else return
  if not has_layout(@best_path(), layout) { @deliver(layout) }
  if not has_layout(file.path, layout) { file.save(self, layout, is_first: false) }
}

fn has_layout(path: Path, layout: [u8]) -> Bool {
  claim if result {
    last file_details.open_regular_file(opened) returned _
      and opened.bytes == path.bytes
      and last io.File.read_all returned layout
  }

  // Whatever keeps it from being read, saving it again will either mend that or report it.
  found = file_details.open_regular_file(path).read_all(layout.size) catch _ { return false }
  found == layout
}

// Saves a private copy of the file that was announced as `name`, and returns the copy's name.
pub fn Results.save_copy(self, number: Int, name: Str, layout: [u8]) -> Text {
  // It saves those bytes under a name that has the announcement's number, and nothing else.
  claim if succeeds {
    is_copy_of(result.bytes, number)
      and io.Folder.save.calls.size == 1
      and last io.Folder.save(_, saved, bytes, _, _) returned _
      and saved == result
      and bytes == layout
  }

  claim before io.Folder.save(_, _, _, _, _) {
    last io.Folder.subfolder(_, opened) returned _
      and opened == "copies"
      and Results.require_own returned _
  }

  claim never uses files except [files.read, io.Folder.save]

  copy_name = "{number}{extension(name)}"
  copies = @folder.subfolder(copies_name)
  @require_own()
  copies.save(copy_name, layout, durable: false)
  copy_name
}

// A checker may go by a file's extension, so a copy keeps any ordinary one.
fn extension(name: Str) -> Text {
  (_, some(ending)) = name.cut_last('.') else return ""
  is_ordinary = 1 <= ending.size <= 16 and ending.bytes.all(c => c.is_letter() or c.is_digit())
  if is_ordinary { ".{ending}" } else { "" }
}

// Whether the name is that announcement's number, with or without an extension.
pub spec fn is_copy_of(copy_name: [u8], number: Int) -> Bool {
  digits = signed_decimal(number)
  copy_name == digits or (digits + ['.']).is_prefix_of(copy_name)
}

// No two announcements share a copy, so a later layout can't overwrite one that's waiting.
pub proof fn a_copy_has_one_owner(copy_name: [u8], first: Int, second: Int) {
  require is_copy_of(copy_name, first), is_copy_of(copy_name, second)

  claim first == second
}

// The checker may have put a folder in the copy's place.
pub fn Results.remove_copy(self, copy_name: Str) {
  @first_copies.remove_tree(copy_name, durable: false)
}

// Others may add to the log as well.
pub fn Results.add_output(self, output: [u8]) {
  log = @open_log()
  if FileControl.append(log.handle, output) is :failed(reason) { fail log.error(reason) }
  log.close()
}

// Makes a change that a watcher of the folder is told of, and that harms nothing. The log is made
// if it's missing.
pub fn Results.touch_log(self) { @open_log().close() }

fn Results.open_log(self) -> io.File {
  @require_own()
  opening = FileControl.open_append(:below(@folder.handle.id(), copy log_name.bytes), 0o666)
  log = match take opening {
    :ok(opened) => io.File.of(opened, @folder.name_of(log_name))
    :failed(reason) => fail @folder.error(log_name, reason)
  }

  @require_own()
  log
}

// The row is durable, and starts a line even if someone has edited the file.
pub fn Results.add_history(self, number: Int, at: Duration, name: Str, outcome: Outcome) {
  row = history.row(number, at, name, outcome)
  @require_own()
  var rows = @folder.open_appender(history_name)
  @require_own()
  is_torn = rows.size > 0 and rows.file.read_exact(rows.size - 1, 1) != "\n".bytes
  rows.add(if is_torn { "\n{row}" } else { row })
  rows.sync()
}
