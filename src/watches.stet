// The folders that one watcher of Linux's is watching. Patterns and links share it, so that it
// reports all the saves in order.
import io
import system
import unix

// A folder has one `id`, however it's spelled. Changes there have been reported `since` that time.
pub data Watched { id: Int, stat: io.Stat?, since: system.FileTime }

data Shared { watched: Watched, users: Int }

pub type Watches { pub readonly watcher: unix.WatcherId, folders: Map<Int, Shared> = Map() }

pub fn Watches.new(watcher: unix.WatcherId) -> Watches { Watches { watcher } }

pub fn Watches.get(self, id: Int) -> Watched? { @folders.get(id)?.watched }

// Take `stat` first, so that a folder that takes its place meanwhile is noticed at the next look.
pub fn Watches.add(edit self, folder: Str, stat: io.Stat?) -> Watched {
  id = match Watch.add(@watcher, path_of(folder)) {
    :ok(added) => added
    :failed(reason) => fail io.error(path_of(folder), reason)
  }

  watched = Watched { id, stat, since: @get(id)?.since else system.FileTime.of(Clock.now()) }
  @folders[id] = Shared { watched, users: (@folders.get(id)?.users else 0) + 1 }
  watched
}

pub fn Watches.release(edit self, watched: Watched) {
  edit shared = @folders.get(watched.id) else panic("a watch was released twice")
  shared.users -= 1
  if shared.users > 0 { return }
  _ = @folders.swap_remove(watched.id)
  _ = Watch.remove(@watcher, watched.id)  // This fails if Linux has ended the watch itself.
}

// A folder is written with its last slash, which makes Linux refuse a file that isn't one.
pub fn path_of(folder: Str) -> Path {
  system.any_path(if folder.is_empty() { "./" } else { folder })
}
