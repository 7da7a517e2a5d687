// Tells a watched file that the optimizer may have saved from an old one or the wrapper's own.
import io
import system
import ./places { Place }
import ./results { Results }
import ./save_as { SaveAs }

// Both the wrapper and the optimizer may write to the `--save-as` file. Any file that isn't known
// to be someone else's is taken for the optimizer's.
pub type Origin = wrapper | leftover | save_as | optimizer

pub type Origins {
  results_path: Path,
  save_as: SaveAs?,
  // The files from before the run that haven't been seen to change.
  leftovers: Map<Place, io.Stat> = Map(),
}

pub fn Origins.new(results: Results) -> Origins {
  Origins { results_path: results.path, save_as: results.save_as }
}

// Call this for each matching file that's there when the run begins.
pub fn Origins.add_leftover(edit self, name: Str, stat: io.Stat) {
  if Place.of(name) is some(place) { @leftovers[place] = stat }
}

// Call this for a file that only its times show to be old. It doesn't overrule an earlier look.
pub fn Origins.suspect_leftover(edit self, place: Place, stat: io.Stat) {
  _ = @leftovers.get_or_insert(place, stat)
}

pub fn Origins.note_rewritten(edit self, place: Place) { _ = @leftovers.swap_remove(place) }

pub fn Origins.of(self, name: Str) -> Origin {
  // A file is only left to be read once it's found to be none of these.
  claim if succeeds and result is :save_as | :optimizer {
    Origins.is_in_results(_, name) returned false
      and Origins.is_draft(_, name) returned false
      and Origins.is_leftover(_, name) returned false
  }

  claim if succeeds {
    (result is :save_as) == (Origins.is_save_as(_, name) returned true)
  }

  if @is_in_results(name) or @is_draft(name) { return :wrapper }
  if @is_leftover(name) { return :leftover }
  if @is_save_as(name) { :save_as } else { :optimizer }
}

// A link in a watched folder may lead to one of the wrapper's own files.
fn Origins.is_in_results(self, name: Str) -> Bool { places.is_within(name, @results_path) }

fn Origins.is_draft(self, name: Str) -> Bool { @save_as is some(file) and file.has_draft_at(name) }
fn Origins.is_save_as(self, name: Str) -> Bool { @save_as is some(file) and file.is_at(name) }

// Linux also reports a close when nothing was written, as when Fortran has only read a file.
fn Origins.is_leftover(self, name: Str) -> Bool {
  stat = @leftovers.get(Place.of(name) else return false) else return false
  io.stat(system.any_path(name)) == stat
}
