// The folders that one inotify instance is watching. Patterns and links share it, so that it
// reports all the saves in order.
import io
import system
import tasks
import unix
import ./results { Results }

// These hold more changes than Linux usually queues, so they only stop a writer that keeps adding
// some.
const max_reads = 256

// A folder has one `id`, however it's spelled. Changes there have been reported `since` that time.
pub data Watched { id: Int, stat: io.Stat?, since: system.FileTime }

data Shared { watched: Watched, users: Int }

pub type Watches { inotify: unix.WatcherId, folders: Map<Int, Shared> = Map() }

// It stays open until the program ends.
pub fn Watches.open() -> Watches {
  match Watch.open() {
    :ok(opened) => Watches { inotify: opened.into_id() }
    :failed(reason) => fail reason
  }
}

pub fn Watches.get(self, id: Int) -> Watched? { @folders.get(id)?.watched }

// Take `stat` first, so that a folder that takes its place meanwhile is noticed at the next look.
pub fn Watches.add(edit self, folder: Str, stat: io.Stat?) -> Watched {
  id = match Watch.add(@inotify, path_of(folder)) {
    :ok(added) => added
    :failed(reason) => fail io.error(path_of(folder), reason)
  }

  watched = Watched { id, stat, since: @get(id)?.since else system.FileTime.of(Clock.now()) }
  @folders[id] = Shared { watched, users: (@folders.get(id)?.users else 0) + 1 }
  watched
}

pub fn Watches.release(edit self, watched: Watched) {
  edit shared = @folders.get(watched.id) else panic("a watch was released twice")
  shared.users -= 1
  if shared.users > 0 { return }
  _ = @folders.swap_remove(watched.id)
  _ = Watch.remove(@inotify, watched.id)  // This fails if Linux has ended the watch itself.
}

// Returns the changes since the last read, though the latest may be left for the next. If there are
// none, it waits until there's one or `wait` returns.
pub fn Watches.read_lately(self, wait: concurrent fn()) -> List<unix.Change> {
  var changes = @read(wait)
  for _ in 0..max_reads {
    more = @read(() => { _ = tasks.sleep(0s) })
    if more.is_empty() { break }
    changes += more
  }

  changes
}

// Returns all the changes between the last read and this moment.
pub fn Watches.read_until_now(self, results: Results) -> List<unix.Change> {
  // A read that gives up doesn't show that no changes are left. So make one in the results folder,
  // and read as far as that.
  marker = match Watch.add(@inotify, results.path) {
    :ok(id) => id
    :failed(reason) => fail reason
  }

  results.touch_log()
  var changes = List<unix.Change>()
  while not tasks.is_canceled() {
    for change in @read(() => { _ = tasks.sleep(forever) }) {
      changes.push(change)
      if change.id == marker or change.kind is :events_lost { return changes }
    }
  }

  fail NoAnswer {}
}

fn Watches.read(self, wait: concurrent fn()) -> List<unix.Change> {
  (outcome, _) = tasks.race(() => Watch.read(@inotify), () => wait())
  match take outcome {
    :ok(changes) => changes
    :canceled | :timed_out => []
    :failed(reason) => fail reason
    :malformed => fail system.FsError.other
  }
}

// The folders whose changes may have gone unreported: those whose watches have ended, or all of
// them if Linux dropped some changes. Taking such a folder as new finds each file's last version.
pub type Gaps { ended: Set<Int>, were_changes_dropped: Bool }

pub fn Gaps.of(changes: [unix.Change]) -> Gaps {
  var ended = Set<Int>()
  for change in changes {
    if change.kind is :watch_ended { ended.add(change.id) }
  }

  Gaps { ended, were_changes_dropped: changes.any(change => change.kind is :events_lost) }
}

pub fn Gaps.has(self, watched: Watched) -> Bool { @were_changes_dropped or @ended.has(watched.id) }

// A folder is written with its last slash, which makes Linux refuse a file that isn't one.
pub fn path_of(folder: Str) -> Path {
  system.any_path(if folder.is_empty() { "./" } else { folder })
}
