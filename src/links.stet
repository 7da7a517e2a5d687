// Follows the symbolic links that have matching names, and names the saves that go through them.
// Linux reports a save in the folder of the file itself, so each folder on a link's way is watched.
import file_details
import io
import system
import unix
import ./folders { Entry, Folders }
import ./places { Link, Place }
import ./watches { Gaps, Watched, Watches }

// A name on a link's way. `stat` is its folder's, which isn't watched if that's missing, can't be
// read or holds the wrapper's own files.
data Step { folder: Text, file_name: Text, stat: io.Stat?, watched: Watched? }

// `steps` go from the link itself to its file, and the newest link among them was `made` then.
// `file` is what was at the end when the link was followed.
data Route { steps: List<Step>, made: system.FileTime, file: unix.Metadata? } where steps.size > 0

fn Route.end(self) -> Step { @steps[@steps.size - 1] }

fn Step.is_at(self, id: Int, file_name: Str) -> Bool {
  @watched?.id == id and @file_name == file_name
}

// `now` is its folder's stat. A folder that's still missing hasn't changed.
fn Step.is_up_to_date(self, now: io.Stat?, gaps: Gaps) -> Bool {
  if @watched is some(watched) and gaps.has(watched) { return false }
  places.is_still_same(now, @stat) or (now is none and @stat is none)
}

pub type Links {
  results_path: Path,
  began: system.FileTime,  // When the run did.
  routes: Map<Text, Route> = Map(),
  by_file_name: Map<Text, Set<Text>> = Map(),  // The links that have a step with each name.
}

pub fn Links.new(results_path: Path, began: system.FileTime) -> Links {
  Links { results_path, began }
}

// Returns the names that may lead elsewhere now that this entry has come or gone.
pub fn Links.affected_by(self, entry: Entry) -> List<Text> {
  var names = @passing(entry.id, entry.file_name)
  if entry.matching_name is some(name) { names.push_unique(name) }
  names
}

// Returns the name that a save to this entry counts under, if it counts.
pub fn Links.name_of_save(self, entry: Entry) -> Text? {
  name = entry.matching_name else return @first_link_to(entry.id, entry.file_name)

  // A link that's renamed stands for its file, if it has one yet.
  if @routes.get(name) is some(route) and route.file is none { none } else { name }
}

// A file has one name, however many links lead to it. If it matches, no link stands for it.
pub fn Links.one_name_for_each_file(self, names: [Text], matching: Folders) -> List<Text> {
  names.filter(name => not @leads_to_a_match(name, matching)).map(name => @first_like(name))
}

fn Links.leads_to_a_match(self, name: Str, matching: Folders) -> Bool {
  @file_of(name) is some((id, file_name)) and matching.matching_name(id, file_name) is not none
}

// Of the links that lead to the same file as this one, returns the one that names its saves.
fn Links.first_like(self, name: Str) -> Text {
  (id, file_name) = @file_of(name) else return name
  @first_link_to(id, file_name) else name
}

fn Links.first_link_to(self, id: Int, file_name: Str) -> Text? {
  @passing(id, file_name).filter(name => @routes[name].end().is_at(id, file_name)).min()
}

// Returns the links that have this name in a watched folder on their way.
fn Links.passing(self, id: Int, file_name: Str) -> List<Text> {
  names = @by_file_name.get(file_name) else return []
  names.keys().filter(name => @routes[name].steps.any(step => step.is_at(id, file_name)))
}

// Returns the watched folder that a link leads into, and its file's name there.
fn Links.file_of(self, name: Str) -> (Int, Text)? {
  end = (try @routes.get(name)).end()
  ((try end.watched).id, end.file_name)
}

// Either time may mislead: `modified` can be set to anything, and chmod moves `changed`.
fn Links.is_old(self, file: unix.Metadata) -> Bool {
  file.modified <= @began or file.changed <= @began
}

// Returns a link's file if it's from before the run, unless that file matches too.
pub fn Links.old_file(self, name: Str, matching: Folders) -> (Place, io.Stat)? {
  route = try @routes.get(name)
  file = try route.file
  if not @is_old(file) or @leads_to_a_match(name, matching) { return none }
  unix.Metadata { kind, size, modified, device, inode, .. } = file
  place = Place.new(try route.end().stat, route.end().file_name)
  (place, io.Stat { kind, size, modified, device, inode })
}

// Returns a link's file if its times say that it was saved in this run, while the link was there.
pub fn Links.new_file(self, name: Str) -> unix.Metadata? {
  route = try @routes.get(name)
  file = try route.file
  if file.kind is :file and not @is_old(file) and file.changed >= route.made { file } else { none }
}

// Whether that was before its folder could be watched, as when a link is made and used at once.
pub fn Links.was_saved_unwatched(self, name: Str) -> Bool {
  @new_file(name) is some(file)
    and @routes[name].end().watched is some(watched)
    and file.changed <= watched.since
}

// Returns the links that have a folder on their way that has come, gone or been replaced.
pub fn Links.outdated(self, gaps: Gaps) -> List<Text> {
  var stats = Map<Text, io.Stat?>(), names = List<Text>()
  for name, route in @routes {
    for step in route.steps {
      now = stats.get_or_insert_by(step.folder, () => folder_stat(step.folder))
      if step.is_up_to_date(now, gaps) { continue }
      names.push(name)
      break
    }
  }

  names
}

// Finds out where the name leads now, and forgets it if it isn't a link.
pub fn Links.follow(edit self, name: Str, edit watching: Watches) {
  // The new way is watched before the old is given up, so a folder that's on both has no gap.
  found = @trace(name, edit watching)
  if @routes.swap_remove(name) is some(route) {
    for step in route.steps {
      if step.watched is some(watched) { watching.release(watched) }
      edit names = @by_file_name.get(step.file_name) else continue
      names.swap_remove(name)
      if names.is_empty() { _ = @by_file_name.swap_remove(step.file_name) }
    }
  }

  route = take found else return
  for step in route.steps { @by_file_name.get_or_insert(step.file_name, Set()).add(name) }
  @routes[name] = route
}

fn Links.trace(self, name: Str, edit watching: Watches) -> Route? {
  var made = (try reachable_link(name)).made, path: Text = name, steps = List<Step>()
  loop {
    // Each name is read once its folder is watched, so no change falls in between.
    (folder, file_name) = places.split(path)
    steps.push(@watch_step(folder, file_name, edit watching))
    link = reachable_link(path) else break
    if steps.size > places.max_links { break }
    made = if link.made > made { link.made } else { made }
    path = if link.target.starts_with("/") { link.target } else { folder + link.target }
  }

  Route { steps, made, file: file_at(path) }
}

fn Links.watch_step(self, folder: Str, file_name: Str, edit watching: Watches) -> Step {
  stat = folder_stat(folder)
  watched: Watched? = {
    if stat is none or places.is_within(folder, @results_path) {
      none
    } else {
      watching.add(folder, stat)
    }
  } catch e {
    // If it has only just gone, it has to be tried again even if the same one comes back.
    if e.reason is :missing { return Step { folder, file_name, stat: none, watched: none } }
    out_of_reach(e)
  }

  Step { folder, file_name, stat, watched }
}

fn reachable_link(name: Str) -> Link? {
  places.link_at(name) catch e { out_of_reach(e) }
}

fn file_at(name: Str) -> unix.Metadata? {
  file_details.metadata(system.any_path(name), follow: true) catch e {
    out_of_reach<unix.Metadata>(e)
  }
}

fn folder_stat(folder: Str) -> io.Stat? {
  io.stat(watches.path_of(folder)) catch e { out_of_reach(e) }
}

// A link may lead anywhere, so that alone never ends the run.
fn out_of_reach<T>(failure: io.Error) -> T? {
  if failure.reason is :missing | :not_folder | :invalid | :denied { none } else { fail failure }
}
