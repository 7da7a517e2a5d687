// Keeps the patterns' folders watched, though they may appear, move or be replaced.
import io
import system
import ./pattern { Pattern }
import ./places
import ./watches { Gaps, Watched, Watches }

pub type Folders { pub readonly all: List<Folder>, results_path: Path }

pub type Folder { pattern: Pattern, watched: Watched? = none }  // A missing folder isn't watched.

// A name in the watched folder that has that `id`. `matching_name` is its path, if it matches.
pub data Entry { id: Int, file_name: Text, matching_name: Text? }

pub data CannotWatch { patterns: Text, reason: Text }

pub CannotWatch is Shown {
  fn text(self) -> LogLine { system.unquoted_line("can't watch {@patterns}: {@reason}") }
}

pub fn cannot_watch(patterns: Str, reason: system.FsError) -> CannotWatch {
  is_limit = reason is :full | :too_many
  CannotWatch {
    patterns,
    reason: if is_limit { "the system's limit on watches has been reached" } else { "{reason}" },
  }
}

pub fn Folders.watch(patterns: [Pattern], results_path: Path, edit watching: Watches) -> Folders {
  var all = patterns.map(pattern => Folder { pattern })
  for edit folder in all {
    folder.require_outside(results_path)
    folder.start_watching(edit watching)
  }

  Folders { all, results_path }
}

// Starts watching each folder that has appeared, been replaced or had a gap, and returns those.
// List them only after this, so that no save falls in between.
pub fn Folders.watch_new(edit self, gaps: Gaps, edit watching: Watches) -> List<Folder> {
  for edit folder in @all {
    if folder.is_outdated(gaps) and folder.watched.take() is some(watched) {
      watching.release(watched)
    }
  }

  var appeared = List<Folder>()
  for edit folder in @all {
    if folder.watched is not none { continue }
    folder.start_watching(edit watching)
    if folder.watched is not none { appeared.push(folder) }
  }

  for folder in appeared { folder.require_outside(@results_path) }
  appeared
}

pub fn Folders.entry(self, id: Int, file_name: Str) -> Entry {
  Entry { id, file_name, matching_name: @matching_name(id, file_name) }
}

// A file is named by the first pattern that matches it, so it has one name however many do.
pub fn Folders.matching_name(self, id: Int, file_name: Str) -> Text? {
  first = try @all.first_where(folder => {
    folder.watched?.id == id and folder.pattern.matches(file_name)
  })

  first.pattern.folder + file_name
}

// Returns the names that match in the folder now.
pub fn Folders.list(self, folder: Folder) -> List<Text> {
  watched = folder.watched else return []
  file_names = io.list_names(folder.path()) catch e {
    if e.reason is :missing { return [] }
    fail folder.cannot_watch("{e.reason}")
  }

  file_names.filter_map(file_name => {
    if folder.pattern.matches(file_name) { @matching_name(watched.id, file_name) } else { none }
  })
}

// Returns the regular file that a name from the folder's list leads to, if there is one.
pub fn Folder.file_at(self, name: Str) -> io.Stat? {
  stat = io.stat(system.any_path(name)) catch e {
    if e.reason is :invalid | :denied { return none }  // It's a link that can't be followed.
    fail @cannot_watch(e.unquoted())
  }

  if stat?.kind is some(:file) { stat } else { none }
}

fn Folder.path(self) -> Path { watches.path_of(@pattern.folder) }

fn Folder.cannot_watch(self, reason: Str) -> CannotWatch {
  CannotWatch { patterns: "{@pattern}", reason }
}

fn Folder.require_outside(self, results_path: Path) {
  is_inside = places.is_within(@pattern.folder, results_path) catch e {
    fail @cannot_watch(e.unquoted())
  }

  if is_inside { fail @cannot_watch("it's in the results folder") }
}

fn Folder.stat(self) -> io.Stat? {
  io.stat(@path()) catch e { fail @cannot_watch("{e.reason}") }
}

// Does nothing if the folder isn't there.
fn Folder.start_watching(edit self, edit watching: Watches) {
  stat = @stat()
  @watched = watching.add(@pattern.folder, stat) catch e {
    if e.reason is :missing { return }
    fail cannot_watch("{@pattern}", e.reason)
  }
}

// Linux says nothing if a folder above this one is moved, or a link on the way is changed.
fn Folder.is_outdated(self, gaps: Gaps) -> Bool {
  watched = @watched else return false
  gaps.has(watched) or not places.is_still_same(@stat(), watched.stat)
}
