// The results folder, for as long as it's this run's. Once it's removed, moved or emptied, another
// run may be using its name.
//
// The wrapper can be suspended at any point, so it isn't enough to check and then change a name.
// Each change opens its file first, checks again, and then writes to what it opened.
import io
import system
import unix

// `history` and `copies` are what this run first put there. All three are held open, since Linux
// would otherwise give their inode numbers to whatever is made next.
pub type OwnFolder {
  pub readonly path: Path,
  folder: io.Folder,
  history: io.File,
  copies: io.Folder,
}

pub data Lost { name: Text }

pub Lost is Shown {
  fn text(self) -> LogLine {
    system.unquoted_line("the results folder \"{@name}\" was removed, moved or emptied")
  }
}

// Fails with `not_empty` if the folder has anything in it, so no earlier result is overwritten.
pub fn OwnFolder.create(path: Path, history_header: Str) -> OwnFolder {
  folder = io.Folder.open_or_create(path)
  if not folder.list_names().is_empty() { fail io.error(path, :not_empty) }

  // If two runs both found the folder empty, only one of them gets past this.
  folder.save_new("history.csv", history_header)
  history = folder.open("history.csv")
  folder.make_folders("copies", mode: 0o700)
  copies = folder.subfolder("copies")
  OwnFolder { path, folder, history, copies }
}

pub fn OwnFolder.require_own(self) {
  // No other run can have started while either of the two is there, so one may be lost.
  is_own = is_same(io.stat(@path), @folder.stat())
    and (is_same(@folder.stat("copies"), @copies.stat())
      or is_same(@folder.stat("history.csv"), @history.stat()))

  if not is_own { fail Lost { name: "{@path}" } }
}

fn is_same(found: io.Stat?, held: io.Stat?) -> Bool {
  found is some(first) and held is some(second) and first.is_same_file(second)
}

// Replaces a file whole and durably, or with `is_new`, fails if anything has its name.
//
// `io.save` won't do, since it goes through even if the folder is emptied meanwhile. This draft
// keeps other runs from starting for as long as it's there, and can't be renamed once it isn't.
pub fn OwnFolder.save(self, name: Str, bytes: [u8], is_new: Bool = false) {
  // The name only gets a draft that holds those bytes, and that was there when the folder was ours.
  claim before io.Folder.rename(_, from, to, durable, into) {
    to == name
      and into is none
      and durable
      and not is_new
      and last io.Folder.stage(_, _, staged, at, _, _, _) returned _
      and at == from
      and staged == bytes
      and OwnFolder.require_own.calls.size == 2
      and OwnFolder.require_own never failed
  }

  claim before io.Folder.rename_new(_, from, to, durable, into) {
    to == name
      and into is none
      and durable
      and last io.Folder.stage(_, _, staged, at, _, _, _) returned _
      and at == from
      and staged == bytes
      and OwnFolder.require_own.calls.size == 2
      and OwnFolder.require_own never failed
  }

  claim if succeeds {
    io.Folder.rename returned _ or io.Folder.rename_new returned _
  }

  // No other file is touched.
  claim before io.Folder.remove(_, removed, _) {
    last io.Folder.stage(_, _, _, at, _, _, _) returned _ and at == removed
  }

  claim never uses files except [
    files.read,
    io.Folder.stage,
    io.Folder.rename,
    io.Folder.rename_new,
    io.Folder.remove,
  ]

  draft = ".{Random.below(1 << 62).hex(16)}.saving~"
  @require_own()
  @folder.stage(name, bytes, at: draft, durable: false)
  {
    @require_own()
    if is_new { @folder.rename_new(draft, name) } else { @folder.rename(draft, name) }
  } catch e {
    @folder.remove(draft, durable: false) catch _ {}  // Why the save failed is what to report.
    fail e
  }
}

// Adds to a file that others may add to as well.
pub fn OwnFolder.append(self, name: Str, bytes: [u8]) {
  @require_own()
  file = match take FileControl.open_append(:below(@folder.handle.id(), copy name.bytes), 0o666) {
    :ok(opened) => io.File.of(opened, @folder.name_of(name))
    :failed(reason) => fail @folder.error(name, reason)
  }

  @require_own()
  if FileControl.append(file.handle, bytes) is :failed(reason) { fail file.error(reason) }
  file.close()
}

// The row is durable, and starts a line even if someone has edited the file.
pub fn OwnFolder.add_to_history(self, row: Str) {
  @require_own()
  var history = @folder.open_appender("history.csv")
  @require_own()
  is_torn = history.size > 0 and history.file.read_exact(history.size - 1, 1) != "\n".bytes
  history.add(if is_torn { "\n{row}" } else { row })
  history.sync()
}

pub fn OwnFolder.save_copy(self, copy_name: Str, layout: [u8]) {
  claim if succeeds {
    io.Folder.save.calls.size == 1
      and last io.Folder.save(_, name, bytes, _, _) returned _
      and name == copy_name
      and bytes == layout
  }

  claim before io.Folder.save(_, _, _, _, _) {
    last io.Folder.subfolder(_, opened) returned _
      and opened == "copies"
      and OwnFolder.require_own returned _
  }

  claim never uses files except [files.read, io.Folder.save]

  copies = @folder.subfolder("copies")
  @require_own()
  copies.save(copy_name, layout, durable: false)
}

// The checker may have put a folder in the copy's place.
pub fn OwnFolder.remove_copy(self, copy_name: Str) {
  @copies.remove_tree(copy_name, durable: false)
}

pub fn OwnFolder.remove(self, name: Str) {
  @require_own()
  @folder.remove_tree(name)
}
