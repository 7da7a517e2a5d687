// Reads a layout's file, which the optimizer may still be writing.
import file_details
import io
import system

// The signs of that: Linux says that the file is open for writing, or it changed while it was read.
pub type StillBeingWritten = open | changed

pub StillBeingWritten is Shown {
  fn text(self) -> Text { "it was still being written" }
}

// What was taken from an announced or saved file, or why nothing was. `layout` is the bytes at
// first, and the name of their private copy once it's in the backlog. If the file was open for
// writing, the layout only counts if it turns out to have been finished.
pub type Snapshot<Layout> = taken(layout: Layout, was_open: Bool) | refused(reason: Text)

pub fn of_announced(name: Str) -> Snapshot<List<u8>> {
  // It's what was just read from that file, and a file that could be read is never refused.
  claim match result {
    :taken(layout, false) =>
      last read_finished(name) returned layout and read_unfinished never called
    :taken(layout, true) => last read_unfinished(name) returned layout
    :refused(_) => read_finished never returned _ and read_unfinished never returned _
  }

  // Being open for writing isn't enough to be refused at once.
  claim after read_finished(_) failed StillBeingWritten.open { read_unfinished called }

  read_even_if_open(name) catch e {
    match e {
      StillBeingWritten(sign) => :refused("{sign}")
      io.Error(failure) => :refused(failure.unquoted())
    }
  }
}

fn read_even_if_open(name: Str) -> Snapshot<List<u8>> {
  layout = read_finished(name) catch StillBeingWritten.open {
    return :taken(read_unfinished(name), was_open: true)
  }

  :taken(layout, was_open: false)
}

// Fails with `StillBeingWritten`, or with an `io.Error` if the file can't be read at all.
pub fn read_finished(name: Str) -> List<u8> {
  // It was read twice, and had these bytes both times.
  claim if succeeds {
    io.File.read_all.calls.size == 2
      and every io.File.read_all(_, _) returned bytes { bytes == result }
  }

  // Linux is asked before each read, and a file that it finds open for writing is refused.
  claim before io.File.read_all(_, _) {
    io.is_open_for_writing.calls.size == io.File.read_all.calls.size + 1
  }

  claim if succeeds { io.is_open_for_writing never returned some(true) }

  // So is one whose size or time changed.
  claim if succeeds { io.File.fail_if_changed returned _ }

  read_unchanged(name, (path, file) => {
    refuse_if_open(path)
    layout = file.read_all()
    refuse_if_open(path)

    // A quick rewrite can keep both the file's size and its time, so read it a second time too.
    if file.read_all() != layout { fail StillBeingWritten.changed }
    layout
  })
}

// Some disks can't tell, and then only the other signs and the checker are left.
fn refuse_if_open(path: Path) {
  if io.is_open_for_writing(path) == true { fail StillBeingWritten.open }
}

// Reads a file that's open for writing, so what it returns may be half a layout.
fn read_unfinished(name: Str) -> List<u8> { read_unchanged(name, (_, file) => file.read_all()) }

// Opens the file for `read_file`, and fails if its size or time changes meanwhile.
fn read_unchanged(
  name: Str,
  read_file: fn(Path, io.File) -> List<u8> fails StillBeingWritten | io.Error,
) -> List<u8> {
  {
    // Linux can't say whether a link is open for writing, so go to the file that it leads to.
    path = system.any_path(io.real_path(system.any_path(name)))
    file = file_details.open_regular_file(path)
    file.fail_if_changed(() => read_file(path, file))
  } catch io.Error { reason: :changed, .. } {
    fail StillBeingWritten.changed
  }
}
