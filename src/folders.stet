// Watches the patterns' folders, and says which files were saved there.
import io
import system
import tasks
import unix
import ./links { Links }
import ./origins { Origins }
import ./pattern { Pattern }
import ./places { Place }
import ./results { Results }
import ./watches { Gaps, Watched, Watches }

// Linux dates files by a clock that's up to 10 ms behind. The optimizer starts this long after the
// run begins, so that none of its files looks older than that.
const file_clock_lag = 20ms

pub type Folders {
  watches: Watches,
  folders: List<Folder>,
  links: Links,
  results: Path,
  pub readonly origins: Origins,
}

type Folder { pattern: Pattern, watched: Watched? = none }  // A missing folder isn't watched.

pub data CannotWatch { patterns: Text, reason: Text }

pub CannotWatch is Shown {
  fn text(self) -> LogLine { system.unquoted_line("can't watch {@patterns}: {@reason}") }
}

fn cannot_watch(patterns: Str, reason: system.FsError) -> CannotWatch {
  is_limit = reason is :full | :too_many
  CannotWatch {
    patterns,
    reason: if is_limit { "the system's limit on watches has been reached" } else { "{reason}" },
  }
}

// Call this just before the optimizer starts.
pub fn Folders.watch(patterns: [Pattern], results: Results) -> Folders {
  var watching = Watches.open() catch reason { fail cannot_watch(names_of(patterns), reason) }
  var folders = patterns.map(pattern => Folder { pattern })
  for edit folder in folders {
    folder.require_outside(results.path)
    folder.start_watching(edit watching)
  }

  var watched = Folders {
    watches: watching,
    folders: copy folders,
    links: Links.new(results.path, began: system.FileTime.of(Clock.now())),
    results: results.path,
    origins: Origins.new(results),
  }

  for folder in folders {
    for name, stat in watched.list(folder) { watched.origins.add_leftover(name, stat) }
  }

  _ = tasks.sleep(file_clock_lag)
  watched
}

fn names_of(patterns: [Pattern]) -> Text { patterns.map(pattern => "{pattern}").join(" or ") }

pub fn Folders.patterns(self) -> Text { names_of(@folders.map(folder => folder.pattern)) }

fn Folder.path(self) -> Path { watches.path_of(@pattern.folder) }

fn Folder.cannot_watch(self, reason: Str) -> CannotWatch {
  CannotWatch { patterns: "{@pattern}", reason }
}

fn Folder.require_outside(self, results: Path) {
  is_inside = places.is_within(@pattern.folder, results) catch e {
    fail @cannot_watch(e.unquoted())
  }

  if is_inside { fail @cannot_watch("it's in the results folder") }
}

fn Folder.stat(self) -> io.Stat? {
  io.stat(@path()) catch e { fail @cannot_watch("{e.reason}") }
}

// Does nothing if the folder isn't there.
fn Folder.start_watching(edit self, edit watching: Watches) {
  stat = @stat()
  @watched = watching.add(@pattern.folder, stat) catch e {
    if e.reason is :missing { return }
    fail cannot_watch("{@pattern}", e.reason)
  }
}

// Linux says nothing if a folder above this one is moved, or a link on the way is changed.
fn Folder.has_moved(self) -> Bool {
  watched = @watched else return false
  not (@stat() is some(now) and watched.stat is some(before) and now.is_same_file(before))
}

// Returns the matching files that are in the folder now, and follows the links among them.
fn Folders.list(edit self, folder: Folder) -> Map<Text, io.Stat> {
  var files = Map<Text, io.Stat>()
  watched = folder.watched else return files
  file_names = io.list_names(folder.path()) catch e {
    if e.reason is :missing { return files }
    fail folder.cannot_watch("{e.reason}")
  }

  for file_name in file_names {
    if not folder.pattern.matches(file_name) { continue }
    name = @own_name(watched.id, file_name) else continue
    @follow(name)
    stat = io.stat(system.any_path(name)) catch e {
      if e.reason is :invalid | :denied { continue }  // It's a link that can't be followed.
      fail folder.cannot_watch(e.unquoted())
    }

    if stat is some(found) and found.kind is :file { files[name] = found }
  }

  files
}

// Returns the files that were saved since the last call, in order, though the latest may be left
// for the next. If nothing has changed, it waits until something does or `wait` returns.
pub fn Folders.saved_lately(edit self, wait: concurrent fn()) -> List<Text> {
  changes = @watches.read_lately(wait) catch reason { fail cannot_watch(@patterns(), reason) }
  @saved_names(changes)
}

// Returns all the files that were saved between the last call and this moment.
pub fn Folders.saved_until_now(edit self, results: Results) -> List<Text> {
  changes = @watches.read_until_now(results) catch system.FsError(reason) {
    fail cannot_watch(@patterns(), reason)
  }

  @saved_names(changes)
}

// If changes were missed, this may also name a file that wasn't saved again.
fn Folders.saved_names(edit self, changes: [unix.Change]) -> List<Text> {
  var names = List<Text>()
  for change in changes { names += @note(change) }

  gaps = Gaps.of(changes)
  @stop_watching(folder => {
    (folder.watched is some(watched) and gaps.has(watched)) or folder.has_moved()
  })

  var found = @watch_new_folders()
  outdated = @links.outdated(gaps) catch e { fail cannot_watch(@patterns(), e.reason) }
  for link in outdated {
    @follow(link)
    if @links.new_file(link) is some(file) { found[link] = file.modified }
  }

  // A file has one name, which isn't known until all of the links have been followed.
  merge(names, found).filter(name => not @is_second_name(name)).map(name => @links.first_like(name))
}

fn Folders.stop_watching<E>(edit self, test: fn(Folder) -> Bool fails E) {
  for edit folder in @folders {
    if test(folder) and folder.watched.take() is some(watched) { @watches.release(watched) }
  }
}

// Starts watching each folder that has appeared, and returns the matching files in them.
fn Folders.watch_new_folders(edit self) -> Map<Text, system.FileTime> {
  var appeared = List<Folder>()
  for edit folder in @folders {
    if folder.watched is not none { continue }
    folder.start_watching(edit @watches)
    if folder.watched is not none { appeared.push(folder) }
  }

  // They're listed once they're watched, so no save falls in between.
  var found = Map<Text, system.FileTime>()
  for folder in appeared {
    folder.require_outside(@results)
    for name, stat in @list(folder) { found[name] = stat.modified }
  }

  found
}

// Nothing says when the files that were found were saved, so they go by their times and names.
fn merge(reported: [Text], found: Map<Text, system.FileTime>) -> List<Text> {
  var rest = Deque.of(found.map((name, modified) => (modified, name)).sorted())
  var names = List<Text>()
  for name in reported {
    if found.has(name) { continue }
    while rest.first() is some(next) and modified_time(name) is some(time) and next < (time, name) {
      names.push(next.1)
      rest.pop_front()
    }

    names.push(name)
  }

  names + rest.map(((_, name)) => name)
}

// If this can't be found out, the file's row in the history will say why.
fn modified_time(name: Str) -> system.FileTime? {
  (io.stat(system.any_path(name)) catch _ { none })?.modified
}

// Returns the names of the saves that the change shows.
fn Folders.note(edit self, change: unix.Change) -> List<Text> {
  file_name = system.decode_file_name(change.name)
  own_name = @own_name(change.id, file_name)
  var names = List<Text>()
  if change.kind is :created | :removed | :moved_here | :moved_away {
    var links = @links.passing(change.id, file_name)
    if own_name is some(name) { links.push_unique(name) }
    for link in links {
      @follow(link)
      if @links.was_saved_unwatched(link) { names.push(link) }
    }
  }

  if change.is_folder { return names }
  if change.kind is :written | :moved_here and @watches.get(change.id)?.stat is some(stat) {
    @origins.note_rewritten(Place.new(stat, file_name))
  }

  if change.kind is not :closed_after_write | :moved_here { return names }
  if own_name is some(name) {
    // A link that's renamed stands for its file, if it has one yet.
    if not @links.leads_nowhere(name) { names.push(name) }
  } else if @links.name_for(change.id, file_name) is some(link) {
    names.push(link)
  }

  names
}

// A file is named by the first pattern that matches it, so it has one name however many do.
fn Folders.own_name(self, id: Int, file_name: Str) -> Text? {
  first = try @folders.first_where(folder => {
    folder.watched?.id == id and folder.pattern.matches(file_name)
  })

  first.pattern.folder + file_name
}

// Whether it's a link to a file that matches by its own name, and so only counts under that.
fn Folders.is_second_name(self, name: Str) -> Bool {
  @links.file_of(name) is some((id, file_name)) and @own_name(id, file_name) is not none
}

fn Folders.follow(edit self, name: Str) {
  @links.follow(name, edit @watches) catch e { fail cannot_watch(name, e.reason) }

  // An old file may be in a folder that wasn't watched when the run began.
  if @links.old_file(name) is some((place, stat)) and not @is_second_name(name) {
    @origins.suspect_leftover(place, stat)
  }
}
