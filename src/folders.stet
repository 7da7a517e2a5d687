// Watches the patterns' folders, and says which files were saved there.
//
// One watcher of Linux's serves every folder, so that it reports all the saves in order.
import io
import system
import tasks
import unix
import ./pattern { Pattern }
import ./places

// These hold more changes than Linux queues, so they only stop a writer that keeps adding some.
const max_reads = 256

pub type Folders {
  watcher: unix.WatcherId,
  folders: List<Folder>,
  results: Path,
  // The matching files from before the run that haven't been seen to change, by their real paths.
  leftovers: Map<Text, io.Stat>,
}

type Folder { pattern: Pattern, watched: Watched? = none }

// Patterns whose folders are the same one have the same `id`.
data Watched { id: Int, real_path: Text }

// A file as a listing found it.
data Listed { name: Text, stat: io.Stat }

pub data CannotWatch { patterns: Text, reason: Text }

pub CannotWatch is Shown {
  fn text(self) -> LogLine { system.unquoted_line("can't watch {@patterns}: {@reason}") }
}

// Call this just before the optimizer starts. The watcher stays open until the program ends.
pub fn Folders.watch(patterns: [Pattern], results: Path) -> Folders {
  watcher = match Watch.open() {
    :ok(opened) => opened.into_id()
    :failed(reason) => fail CannotWatch { patterns: names_of(patterns), reason: "{reason}" }
  }

  var folders = patterns.map(pattern => Folder { pattern }), leftovers = Map<Text, io.Stat>()
  for edit folder in folders {
    folder.require_outside(results)
    folder.start_watching(watcher)
    for file in folder.list() { leftovers[places.resolve(file.name)] = file.stat }
  }

  Folders { watcher, folders, results, leftovers }
}

fn names_of(patterns: [Pattern]) -> Text { patterns.map(pattern => "{pattern}").join(" or ") }

pub fn Folders.patterns(self) -> Text { names_of(@folders.map(folder => folder.pattern)) }

// The last slash makes Linux refuse a file that isn't a folder.
fn Folder.path(self) -> Path {
  system.any_path(if @pattern.folder.is_empty() { "./" } else { @pattern.folder })
}

fn Folder.cannot_watch(self, reason: Str) -> CannotWatch {
  CannotWatch { patterns: "{@pattern}", reason }
}

fn Folder.require_outside(self, results: Path) {
  is_inside = places.is_within(@pattern.folder, results) catch e {
    fail @cannot_watch(e.unquoted())
  }

  if is_inside { fail @cannot_watch("it's in the results folder") }
}

fn Folder.start_watching(edit self, watcher: unix.WatcherId) {
  match Watch.add(watcher, @path()) {
    :ok(id) => @watched = Watched { id, real_path: places.resolve(@pattern.folder) }
    :failed(reason) => fail @cannot_watch("{reason}")
  }
}

// Returns the matching files that are in the folder now.
fn Folder.list(self) -> List<Listed> {
  file_names = io.list_names(@path()) catch e { fail @cannot_watch("{e.reason}") }
  var files = List<Listed>()
  for file_name in file_names {
    if not @pattern.matches(file_name) { continue }
    name = @pattern.folder + file_name
    stat = io.stat(system.any_path(name)) catch e {
      if e.reason is :invalid | :denied { continue }  // It's a link that can't be followed.
      fail @cannot_watch(e.unquoted())
    }

    if stat is some(found) and found.kind is :file { files.push(Listed { name, stat: found }) }
  }

  files
}

// Returns the files that were saved since the last call, in order. If nothing has changed, it waits
// until something does or `wait` returns.
pub fn Folders.saved_names(edit self, wait: concurrent fn()) -> List<Text> {
  var changes = @read_changes(wait)
  for _ in 0..max_reads {
    more = @read_changes(() => { _ = tasks.sleep(0s) })
    if more.is_empty() { break }
    changes += more
  }

  var names = List<Text>()
  for change in changes {
    if @note(change) is some(name) { names.push(name) }
  }

  names
}

// Returns the file's name if the change is a save.
fn Folders.note(edit self, change: unix.Change) -> Text? {
  if change.is_folder { return none }
  file_name = system.decode_file_name(change.name)
  folder = try @first_to_match(change.id, file_name)
  if change.kind is :written | :moved_here and folder.watched is some(watched) {
    _ = @leftovers.swap_remove("{watched.real_path}/{file_name}")
  }

  if change.kind is not :closed_after_write | :moved_here { return none }
  folder.pattern.folder + file_name
}

fn Folders.read_changes(self, wait: concurrent fn()) -> List<unix.Change> {
  (outcome, _) = tasks.race(() => Watch.read(@watcher), () => wait())
  match take outcome {
    :ok(changes) => changes
    :canceled | :timed_out => []
    :failed(reason) => fail CannotWatch { patterns: @patterns(), reason: "{reason}" }
    :malformed => fail CannotWatch { patterns: @patterns(), reason: "the answer was broken" }
  }
}

// A file is named by the first pattern that matches it, so it has one name however many do.
fn Folders.first_to_match(self, id: Int, file_name: Str) -> Folder? {
  @folders.first_where(folder => folder.watched?.id == id and folder.pattern.matches(file_name))
}

// Linux also reports a close when nothing was written, as when Fortran has only read a file.
pub fn Folders.is_leftover(self, name: Str) -> Bool {
  stat = @leftovers.get(places.resolve(name)) else return false
  io.stat(system.any_path(name)) == stat
}

// A link in a watched folder may lead to one of the wrapper's own files.
pub fn Folders.is_in_results(self, name: Str) -> Bool { places.is_within(name, @results) }
