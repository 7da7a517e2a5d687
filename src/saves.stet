// Reads each file that's saved in the watched folders, for as long as the optimizer is there.
import io
import tasks
import ./copied { Copied, Fingerprint }
import ./departure
import ./origins { Origins }
import ./results { Results }
import ./snapshots { Snapshot, StillBeingWritten }
import ./watcher { Watcher }

// How often to look again at what Linux doesn't report.
const look_interval = 20ms

// Linux reports a close just before it's done, so the file may seem open for a moment longer.
const settle_time = 1ms
const settle_tries = 5

pub data Save { name: Text, snapshot: Snapshot<List<u8>> }

data Unread { name: Text, was_skipped: Bool = false }

pub type Saves {
  watcher: Watcher,
  results: read Results,
  unread: Deque<Unread> = Deque(),
  // These were still being written. Each is tried again, in case its close has been reported
  // already.
  skipped: List<Text> = [],
  last_copies: Map<Text, Fingerprint> = Map(),  // The last copy under each name.
  has_had_last_look: Bool = false,
}

pub fn Saves.new(take watcher: Watcher, results: Results) -> Saves {
  claim not result.has_had_last_look and result.last_copies.is_empty()

  Saves { watcher, results }
}

// Waits for the next save that counts. Returns none once there will be no more.
pub fn Saves.next(edit self) -> Save? {
  // A save holds what was just read under its name.
  claim if succeeds and result is some(save) {
    last Saves.read(_, file) returned some(snapshot)
      and save.name == file.name
      and save.snapshot == snapshot
  }

  // One that counts is returned, and isn't passed over for another.
  claim before Saves.read(_, _) { Saves.read never returned some(_) }

  // It only ends after the last look, with nothing left unread.
  claim if succeeds and result is none {
    @has_had_last_look and @unread.is_empty() and Saves.read never returned some(_)
  }

  claim if old @has_had_last_look { Saves.look never called }
  claim if succeeds and @has_had_last_look and not old @has_had_last_look {
    Watcher.saved_until_now returned _
  }

  while tasks.yield_now() {
    // The last look doesn't wait for the unread files, or it would find saves that came too late.
    if not @has_had_last_look and (@unread.is_empty() or departure.is_optimizer_gone()) { @look() }
    if @unread.pop_front() is some(file) {
      if @read(file) is some(snapshot) { return Save { name: file.name, snapshot } }
    } else if @has_had_last_look {
      return none
    }
  }

  fail NoAnswer {}
}

fn Saves.look(edit self) {
  // The last look begins after the optimizer has gone, and takes in every save until then.
  claim before Watcher.saved_until_now(_, _) { departure.is_optimizer_gone returned true }
  claim if succeeds and @has_had_last_look { Watcher.saved_until_now returned _ }

  @has_had_last_look = departure.is_optimizer_gone()
  saved = if @has_had_last_look {
    @watcher.saved_until_now(@results)
  } else {
    @watcher.saved_lately(pause)
  }

  // Only a file's last version can be read, so it takes the place of its last save.
  var files = @skipped.map(name => Unread { name, was_skipped: true })
  for file in @unread { files.push(file) }
  files += saved.map(name => Unread { name })
  @skipped.clear()
  @unread = last_of_each(files)
}

fn pause() {
  tasks.limit_waits(look_interval, () => departure.wait_until_optimizer_gone())
}

fn last_of_each(files: [Unread]) -> Deque<Unread> {
  // No file is forgotten.
  claim every file in files {
    any other in result { other.name == file.name }
  }

  var kept = Deque<Unread>(), names = Set<Text>()
  for file in reverse files {
    if not names.has(file.name) { kept.push_front(file) }
    names.add(file.name)
  }

  kept
}

// Returns none if the save doesn't count.
fn Saves.read(edit self, file: Unread) -> Snapshot<List<u8>>? {
  // A file in the results, a draft of `--save-as` or an unchanged old file is never even read.
  claim before snapshots.read_finished(name) {
    name == file.name and last Origins.of(_, name) returned :save_as | :optimizer
  }

  // A layout is what a finished file held.
  claim if result is some(:taken(layout, was_open)) {
    last snapshots.read_finished returned layout and not was_open
  }

  // A finished file counts, unless it has the digest of the last copy under its name, or it's the
  // `--save-as` file and has that of any copy.
  claim if last snapshots.read_finished returned layout {
    (result is none)
        == (old @last_copies.get(file.name) == Fingerprint.of(layout)
          or (Origins.of(_, file.name) returned :save_as
            and Copied.has(Fingerprint.of(layout)) returned true))
      and @last_copies.get(file.name) == Fingerprint.of(layout)
  }

  // Those are the digests of just the layouts that counted.
  claim if result is some(:taken(layout, _)) {
    Copied.add.calls.size == 1 and Copied.add(Fingerprint.of(layout)) called
  } else {
    Copied.add never called
  }

  claim every other: Text {
    if other != file.name { @last_copies.get(other) == old @last_copies.get(other) }
  }

  origin = @watcher.origins.of(file.name) catch e { return file.refusal(e) }
  match origin {
    :wrapper | :leftover => none
    :optimizer => @read_optimizers(file)
    :save_as => @read_save_as(file)
  }
}

fn Saves.read_optimizers(edit self, file: Unread) -> Snapshot<List<u8>>? {
  layout = try (@read_settled(file) catch e { return file.refusal(e) })
  fingerprint = Fingerprint.of(layout)
  if not @note_version(file.name, fingerprint) { return none }
  accept(layout, fingerprint)
}

// The wrapper only saves a layout that it has copied, so any other there is the optimizer's. If the
// file can't be read, that's for the wrapper's next save to report.
fn Saves.read_save_as(edit self, file: Unread) -> Snapshot<List<u8>>? {
  layout = try (@read_settled(file) catch _ { none })
  fingerprint = Fingerprint.of(layout)
  if not @note_version(file.name, fingerprint) or Copied.has(fingerprint) { return none }
  accept(layout, fingerprint)
}

// Returns false if it only repeats the last version under that name.
fn Saves.note_version(edit self, name: Str, fingerprint: Fingerprint) -> Bool {
  if @last_copies.get(name) == fingerprint { return false }
  @last_copies[name] = fingerprint
  true
}

fn accept(take layout: List<u8>, fingerprint: Fingerprint) -> Snapshot<List<u8>> {
  Copied.add(fingerprint)
  :taken(layout, was_open: false)
}

// Returns none for what never was a finished file, and so gets no row in the history.
fn Unread.refusal(self, failure: io.Error) -> Snapshot<List<u8>>? {
  if failure.reason is :is_folder | :not_file { return none }
  if failure.reason is :missing | :not_folder and @was_skipped { return none }
  :refused(failure.unquoted())
}

// Returns none if the file is still being written, and leaves it to be tried at the next look.
fn Saves.read_settled(edit self, file: Unread) -> List<u8>? {
  var tries_left = if file.was_skipped { 0 } else { settle_tries }
  loop {
    return snapshots.read_finished(file.name) catch StillBeingWritten(_) {
      if tries_left == 0 { break }
      tries_left -= 1
      _ = tasks.sleep(settle_time)
      continue
    }
  }

  @skipped.push(file.name)
  none
}
