// Watches the patterns' folders, and says which files were saved there.
//
// One watcher of Linux's serves every folder, so that it reports all the saves in order.
import system
import tasks
import unix
import ./pattern { Pattern }
import ./places

// These hold more changes than Linux queues, so they only stop a writer that keeps adding some.
const max_reads = 256

pub type Folders { watcher: unix.WatcherId, folders: List<Folder>, results: Path }

// Patterns whose folders are the same one have the same `id`.
type Folder { pattern: Pattern, id: Int? = none }

pub data CannotWatch { patterns: Text, reason: Text }

pub CannotWatch is Shown {
  fn text(self) -> LogLine { system.unquoted_line("can't watch {@patterns}: {@reason}") }
}

// Call this just before the optimizer starts. The watcher stays open until the program ends.
pub fn Folders.watch(patterns: [Pattern], results: Path) -> Folders {
  watcher = match Watch.open() {
    :ok(opened) => opened.into_id()
    :failed(reason) => fail CannotWatch { patterns: listed(patterns), reason: "{reason}" }
  }

  var folders = patterns.map(pattern => Folder { pattern })
  for edit folder in folders {
    folder.require_outside(results)
    folder.start_watching(watcher)
  }

  Folders { watcher, folders, results }
}

fn listed(patterns: [Pattern]) -> Text { patterns.map(pattern => "{pattern}").join(" or ") }

pub fn Folders.patterns(self) -> Text { listed(@folders.map(folder => folder.pattern)) }

// The last slash makes Linux refuse a file that isn't a folder.
fn Folder.path(self) -> Path {
  system.any_path(if @pattern.folder.is_empty() { "./" } else { @pattern.folder })
}

fn Folder.cannot_watch(self, reason: Str) -> CannotWatch {
  CannotWatch { patterns: "{@pattern}", reason }
}

fn Folder.require_outside(self, results: Path) {
  is_inside = places.is_within(@pattern.folder, results) catch e {
    fail @cannot_watch(e.unquoted())
  }

  if is_inside { fail @cannot_watch("it's in the results folder") }
}

fn Folder.start_watching(edit self, watcher: unix.WatcherId) {
  match Watch.add(watcher, @path()) {
    :ok(id) => @id = id
    :failed(reason) => fail @cannot_watch("{reason}")
  }
}

// Returns the files that were saved since the last call, in order. If nothing has changed, it waits
// until something does or `wait` returns.
pub fn Folders.saved_names(edit self, wait: concurrent fn()) -> List<Text> {
  var changes = @read_changes(wait)
  for _ in 0..max_reads {
    more = @read_changes(() => { _ = tasks.sleep(0s) })
    if more.is_empty() { break }
    changes += more
  }

  var names = List<Text>()
  for change in changes {
    if change.is_folder or change.kind is not :closed_after_write | :moved_here { continue }
    if @name_of(change.id, system.decode_file_name(change.name)) is some(name) { names.push(name) }
  }

  names
}

fn Folders.read_changes(self, wait: concurrent fn()) -> List<unix.Change> {
  (outcome, _) = tasks.race(() => Watch.read(@watcher), () => wait())
  match take outcome {
    :ok(changes) => changes
    :canceled | :timed_out => []
    :failed(reason) => fail CannotWatch { patterns: @patterns(), reason: "{reason}" }
    :malformed => fail CannotWatch { patterns: @patterns(), reason: "the answer was broken" }
  }
}

// A file is named by the first pattern that matches it, so it has one name however many do.
fn Folders.name_of(self, id: Int, file_name: Str) -> Text? {
  first = try @folders.first_where(folder => folder.id == id and folder.pattern.matches(file_name))
  first.pattern.folder + file_name
}

// A link in a watched folder may lead to one of the wrapper's own files.
pub fn Folders.is_in_results(self, name: Str) -> Bool { places.is_within(name, @results) }
