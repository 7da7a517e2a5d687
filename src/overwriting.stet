// Finds out whether replacing a file destroys bytes that the run hasn't copied as a layout.
//
// A save takes a while, and the optimizer may write meanwhile. So whatever has the name during the
// save is kept open, and only read once it has been replaced.
import file_details
import io
import tasks
import ./copied { Copied, Fingerprint }
import ./places

const look_interval = 1ms

type Versions { files: List<(io.Stat, io.File)> = [], has_unreadable: Bool = false }

// Returns true if something was lost, or may have been.
pub fn loses_something<E>(path: Path, replace: fn() fails E) -> Bool {
  var versions = Versions {}
  versions.look(path)
  tasks.cancel_when_with(
    edit versions,
    () => replace(),
    seen => {
      while tasks.sleep(look_interval) is :woke { seen.look(path) }
    },
  )

  now = io.stat(path) catch _ { none }
  for (stat, file) in versions.files {
    is_replaced = not places.is_still_same(now, stat)
    if is_replaced and not was_copied(file) { return true }
  }

  versions.has_unreadable
}

fn Versions.look(edit self, path: Path) {
  {
    file = file_details.open_regular_file(path)
    stat = file.stat()
    if not @files.any(((earlier, _)) => earlier.is_same_file(stat)) { @files.push((stat, file)) }
  } catch e {
    if e.reason is not :missing { @has_unreadable = true }
  }
}

fn was_copied(file: io.File) -> Bool {
  bytes = file.read_all(Copied.largest_size()) catch _ { return false }
  Copied.has(Fingerprint.of(bytes))
}
