// Works out where a path leads, even if part of it doesn't exist yet.
import file_details
import io
import system

pub const max_links = 40  // This is Linux's limit.

// Returns the absolute path with every link followed, including one that leads to nothing so far.
pub fn resolve(path: Str) -> Text {
  var real: Text = if path.starts_with("/") { "" } else { io.real_path(".").trim_suffix("/") }
  var names = names_last_first(path), links = 0
  while names.pop() is some(name) {
    if name == ".." {
      real = parent(real)
    } else if link_at("{real}/{name}") is some(link) {
      links += 1
      if links > max_links { fail io.error(system.any_path(path), :invalid) }
      if link.target.starts_with("/") { real = "" }
      names += names_last_first(link.target)
    } else {
      real += "/{name}"
    }
  }

  real
}

pub data Link { target: Text, made: system.FileTime }

// Returns none if the path is missing, or isn't a symbolic link.
pub fn link_at(path: Str) -> Link? {
  place = system.any_path(path)
  found = try file_details.metadata(place, follow: false)
  if found.kind is not :link { return none }
  Link { target: system.decode_file_name(file_details.link_target(place)), made: found.modified }
}

// Whether the path is that folder or lies inside it, however either is spelled.
pub fn is_within(path: Str, folder: Path) -> Bool {
  var above = resolve(path)
  while not io.is_same_file(system.any_path("{above}/"), folder) {
    if above.is_empty() { return false }
    above = parent(above)
  }

  true
}

// Whether the paths lead to one name in one folder, whether or not anything is there.
pub fn is_same(first: Str, second: Str) -> Bool {
  if resolve(first) == resolve(second) { return true }

  // A folder may be mounted in two places.
  Place.of(first) is some(place) and Place.of(second) == place
}

// Whether a file or folder was there at both looks, and is still the same one.
pub fn is_still_same(now: io.Stat?, before: io.Stat?) -> Bool {
  now is some(found) and before is some(earlier) and found.is_same_file(earlier)
}

// Returns the path of the folder that the path leads into.
pub fn folder_of(path: Str) -> Text { "{parent(resolve(path))}/" }

pub fn is_folder(path: Str) -> Bool { io.stat(system.any_path(path))?.kind is some(:folder) }

// A name in a folder. Unlike a path, it stays the same when the folder is moved.
pub data Place { device: Int, inode: Int, file_name: Text }

pub fn Place.new(folder: io.Stat, file_name: Str) -> Place {
  Place { device: folder.device, inode: folder.inode, file_name }
}

// Returns the place that the path leads to, or none if that's in no folder.
pub fn Place.of(path: Str) -> Place? {
  real = resolve(path)
  (folder, file_name) = real.cut_last('/')
  Place.new(try io.stat(system.any_path("{folder}/")), try file_name)
}

// Returns the folder as it was written, and the last part.
pub fn split(path: Str) -> (Str, Str) {
  start = path.find_last('/').map(slash => slash + 1) else 0
  (path[..start], path[start..])
}

// The root is written as "".
fn parent(real: Str) -> Text { real[..real.find_last('/') else 0] }

fn names_last_first(path: Str) -> List<Text> {
  path.split('/').filter(name => name != "" and name != ".").map(name => "{name}").reversed()
}
