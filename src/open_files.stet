// Announced files that were open for writing. That may be only because a program that was just
// started had inherited the file, so each gets a moment to become free with its bytes unchanged.
//
// Such a file is copied and joins the backlog at once, so it keeps its place and holds up no other.
import tasks
import ./copied { Copied, Fingerprint }
import ./snapshots
import ./stopwatch { elapsed }
import ./workload { Workload }

// This goes by the stopwatch, since a process that's paused for the checker can't close a file.
const max_wait = 200ms
const look_interval = 2ms
const changed = tasks.Notify.new()

// `copied` is of the bytes that were copied at its announcement.
pub data OpenFile { number: Int, name: Text, copied: Fingerprint, deadline: Duration }

pub shared port OpenFiles = Ledger { add, undecided, decide, is_decided, take_decision }

pub type Ledger { waiting: Map<Int, OpenFile> = Map(), decisions: Map<Int, Bool> = Map() }

pub fn Ledger.new() -> Ledger { Ledger {} }
pub fn Ledger.undecided(self) -> List<OpenFile> { @waiting.values() }
pub fn Ledger.is_decided(self, number: Int) -> Bool { @decisions.has(number) }
pub fn Ledger.take_decision(edit self, number: Int) -> Bool? { @decisions.swap_remove(number) }

pub fn Ledger.add(edit self, file: OpenFile) {
  @waiting[file.number] = file
  changed.wake_all()
}

pub fn Ledger.decide(edit self, number: Int, is_finished: Bool) {
  _ = @waiting.swap_remove(number)
  @decisions[number] = is_finished
  changed.wake_all()
}

pub fn start_waiting(number: Int, name: Str, layout: [u8]) {
  OpenFiles.add(OpenFile {
    number,
    name,
    copied: Fingerprint.of(layout),
    deadline: elapsed() + max_wait,
  })
}

// Looks at all the files that are undecided, until it's canceled.
pub fn keep_looking() {
  while changed.wait_until(test: () => not OpenFiles.undecided().is_empty()) {
    if tasks.sleep(look_interval) is not :woke { return }
    for file in OpenFiles.undecided() { look_at(file) }
  }
}

fn look_at(file: OpenFile) {
  // It counts as finished only if it's free and has the bytes that were copied, and always then.
  claim before OpenFiles.decide(number, is_finished) {
    number == file.number
      and is_finished == any snapshots.read_finished(name) returned layout {
        name == file.name and Fingerprint.of(layout) == file.copied
      }
  }

  claim after snapshots.read_finished(_) returned _ { OpenFiles.decide called }

  // One that isn't free is given up on only by a look that began after its time was up.
  claim before OpenFiles.decide(_, _) {
    snapshots.read_finished returned _ or (last elapsed returned now and now >= file.deadline)
  }

  is_last_look = elapsed() >= file.deadline
  layout = snapshots.read_finished(file.name) catch _ {
    if is_last_look { OpenFiles.decide(file.number, false) }
    return
  }

  is_unchanged = Fingerprint.of(layout) == file.copied
  if is_unchanged { Copied.add(file.copied) }
  OpenFiles.decide(file.number, is_unchanged)
}

// Waits to learn whether that announcement's copy is of a finished layout.
pub fn is_finished(number: Int) -> Bool {
  claim if succeeds {
    last OpenFiles.take_decision(asked) returned some(decision)
      and asked == number
      and decision == result
  }

  if not OpenFiles.is_decided(number) {
    Workload.set_stalled(true)
    _ = changed.wait_until(test: () => OpenFiles.is_decided(number))
    Workload.set_stalled(false)
  }

  OpenFiles.take_decision(number) else fail NoAnswer {}
}
