// The file that `--save-as` names, which gets each new best layout too.
import file_trees
import io
import system
import ./overwriting
import ./places
import ./results { Results }

// `name` is as the user wrote it.
pub data SaveAs { name: Text, path: Path }

pub data CannotSave { name: Text, reason: Text }

pub CannotSave is Shown {
  fn text(self) -> LogLine { system.unquoted_line("can't save as {@name}: {@reason}") }
}

fn SaveAs.cannot_save(self, reason: Str) -> CannotSave { CannotSave { name: @name, reason } }

// Call this before the results folder is made, since that also makes the folders above it.
pub fn SaveAs.require_folder(self, results_path: Path) {
  {
    folder = places.folder_of(@name)
    if not places.is_folder(folder) and not places.is_same(folder, "{results_path}") {
      fail @cannot_save("its folder is missing")
    }
  } catch io.Error(e) {
    fail @cannot_save("{e.reason}")
  }
}

data OnlyATrial {}

// Call this once the results folder is made. `reserved` are the files that will appear there.
pub fn SaveAs.require_usable(self, reserved: [Path]) {
  {
    if io.exists(@path) { fail io.error(@path, :exists) }
    for path in reserved {
      if places.is_same(@name, "{path}") { fail @cannot_save("the results need that name") }
    }

    // A save that's called off shows whether one would work, and never makes the file.
    io.save_with(@path, _ => { fail OnlyATrial {} }) catch OnlyATrial(_) {}
  } catch io.Error(e) {
    fail @cannot_save("{e.reason}")
  }
}

pub fn SaveAs.save(self, results: Results, layout: [u8], is_first: Bool) {
  claim before SaveAs.write(file, _, bytes, is_new) {
    identical(file, self) and bytes == layout and is_new == is_first
  }

  claim if succeeds { SaveAs.write returned _ }
  claim never uses files except [files.read, SaveAs.write]

  if is_first { return @write(results, layout, is_first) }
  if overwriting.loses_something(@path, () => @write(results, layout, is_first)) {
    message = "{@name} was overwritten, and what it held wasn't a layout that this run had copied"
    Log.line(system.unquoted_line(message))
  }
}

// Until the first layout, anything that has the name is someone else's, so it's left alone.
fn SaveAs.write(self, results: Results, layout: [u8], is_first: Bool) {
  // The layout goes to that file by a save that a crash can't tear, and no other file is touched.
  claim before io.save_new(path, bytes, _) { path.bytes == @path.bytes and bytes == layout }
  claim before io.save(path, bytes, durable) {
    path.bytes == @path.bytes and bytes == layout and durable and not is_first
  }

  claim before Results.save(_, name, bytes, is_new) {
    name == places.split(@name).1 and bytes == layout and is_new == is_first
  }

  claim if succeeds {
    io.save_new returned _ or io.save returned _ or Results.save returned _
  }

  claim never uses files except [files.read, io.save_new, io.save, Results.save]

  {
    // A save would follow the link, and overwrite some other file.
    if not is_first and io.stat_no_follow(@path)?.kind is some(:link) {
      fail io.error(@path, :link)
    }

    (folder, file_name) = places.split(@name)
    if places.is_same(folder, "{results.path}") {
      return results.save(file_name, layout, is_new: is_first)
    }

    results.require_own()
    if is_first { io.save_new(@path, layout) } else { io.save(@path, layout) }
  } catch io.Error(e) {
    fail @cannot_save("{e.reason}")
  }
}

// Whether a watched name leads to this file.
pub fn SaveAs.is_at(self, name: Str) -> Bool { is_same_if_reachable(name, @name) }

// Whether a watched name is that of a hidden file that a save writes first, and then renames.
pub fn SaveAs.has_draft_at(self, name: Str) -> Bool {
  (folder, file_name) = places.split(name)
  file_trees.is_unfinished(file_name) and is_same_if_reachable(folder, places.split(@name).0)
}

// If the user's folder is out of reach, that's for the next save to report, and costs no layout.
fn is_same_if_reachable(watched: Str, own: Str) -> Bool {
  places.is_same(watched, own) catch io.Error { reason: :invalid | :denied, .. } { false }
}
