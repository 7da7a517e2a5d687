// Says which files were saved. Linux's changes go to the folders, which match them, to the links,
// which name them, and to the origins, which keep track of the old files.
import io
import system
import tasks
import unix
import ./folders { Entry, Folder, Folders, cannot_watch }
import ./links { Links }
import ./origins { Origins }
import ./pattern { Pattern }
import ./places { Place }
import ./results { Results }
import ./watches { Gaps, Watches }

// Linux dates files by a clock that's up to 10 ms behind. The optimizer starts this long after the
// run begins, so that none of its files looks older than that.
const file_clock_lag = 20ms

pub type Watcher {
  pub readonly patterns: Text,  // All of them, as a message gives them.
  watches: Watches,
  folders: Folders,
  links: Links,
  pub readonly origins: Origins,
}

// Call this just before the optimizer starts.
pub fn Watcher.start(patterns: [Pattern], results: Results) -> Watcher {
  names = patterns.map(pattern => "{pattern}").join(" or ")
  var watching = Watches.open() catch reason { fail cannot_watch(names, reason) }
  watched = Folders.watch(patterns, results.path, edit watching)
  var watcher = Watcher {
    patterns: names,
    watches: watching,
    folders: copy watched,
    links: Links.new(results.path, began: system.FileTime.of(Clock.now())),
    origins: Origins.new(results),
  }

  for folder in watched.all {
    for name, stat in watcher.files_in(folder) { watcher.origins.add_leftover(name, stat) }
  }

  _ = tasks.sleep(file_clock_lag)
  watcher
}

// Returns the files that were saved since the last call, in order, though the latest may be left
// for the next. If nothing has changed, it waits until something does or `wait` returns.
pub fn Watcher.saved_lately(edit self, wait: concurrent fn()) -> List<Text> {
  changes = @watches.read_lately(wait) catch reason { fail cannot_watch(@patterns, reason) }
  @saved_names(changes)
}

// Returns all the files that were saved between the last call and this moment.
pub fn Watcher.saved_until_now(edit self, results: Results) -> List<Text> {
  changes = @watches.read_until_now(results) catch system.FsError(reason) {
    fail cannot_watch(@patterns, reason)
  }

  @saved_names(changes)
}

// If changes were missed, this may also name a file that wasn't saved again.
fn Watcher.saved_names(edit self, changes: [unix.Change]) -> List<Text> {
  var reported = List<Text>()
  for change in changes { reported += @note(change) }
  found = @find_unreported(Gaps.of(changes))

  // A file's one name isn't known until all of the links have been followed.
  @links.one_name_for_each_file(merge(reported, found), @folders)
}

// Returns the names of the saves that the change shows.
fn Watcher.note(edit self, change: unix.Change) -> List<Text> {
  entry = @folders.entry(change.id, system.decode_file_name(change.name))
  var names = List<Text>()
  if change.kind is :created | :removed | :moved_here | :moved_away { names = @relink(entry) }
  if change.is_folder { return names }

  if change.kind is :written | :moved_here and @watches.get(entry.id)?.stat is some(folder) {
    @origins.note_rewritten(Place.new(folder, entry.file_name))
  }

  if change.kind is :closed_after_write | :moved_here and @links.name_of_save(entry) is some(name) {
    names.push(name)
  }

  names
}

// Follows the links that may lead elsewhere now that the entry has come or gone. Returns those
// whose files were saved too soon for Linux to report it.
fn Watcher.relink(edit self, entry: Entry) -> List<Text> {
  affected = @links.affected_by(entry)
  for link in affected { @follow(link) }
  affected.filter(link => @links.was_saved_unwatched(link))
}

// Returns the files in the folders that have only now come to be watched, with their times.
fn Watcher.find_unreported(edit self, gaps: Gaps) -> Map<Text, system.FileTime> {
  var found = Map<Text, system.FileTime>()
  for folder in @folders.watch_new(gaps, edit @watches) {
    for name, stat in @files_in(folder) { found[name] = stat.modified }
  }

  outdated = @links.outdated(gaps) catch e { fail cannot_watch(@patterns, e.reason) }
  for link in outdated {
    @follow(link)
    if @links.new_file(link) is some(file) { found[link] = file.modified }
  }

  found
}

// Returns the matching files that are in the folder now, and follows the links among them.
fn Watcher.files_in(edit self, folder: Folder) -> Map<Text, io.Stat> {
  var files = Map<Text, io.Stat>()
  for name in @folders.list(folder) {
    @follow(name)
    if folder.file_at(name) is some(stat) { files[name] = stat }
  }

  files
}

fn Watcher.follow(edit self, name: Str) {
  @links.follow(name, edit @watches) catch e { fail cannot_watch(name, e.reason) }

  // An old file may be in a folder that wasn't watched when the run began.
  if @links.old_file(name, @folders) is some((place, stat)) {
    @origins.suspect_leftover(place, stat)
  }
}

// Nothing says when the files that were found were saved, so they go by their times and names.
fn merge(reported: [Text], found: Map<Text, system.FileTime>) -> List<Text> {
  var rest = Deque.of(found.map((name, modified) => (modified, name)).sorted())
  var names = List<Text>()
  for name in reported {
    if found.has(name) { continue }
    while rest.first() is some(next) and modified_time(name) is some(time) and next < (time, name) {
      names.push(next.1)
      rest.pop_front()
    }

    names.push(name)
  }

  names + rest.map(((_, name)) => name)
}

// If this can't be found out, the file's row in the history will say why.
fn modified_time(name: Str) -> system.FileTime? {
  (io.stat(system.any_path(name)) catch _ { none })?.modified
}
