// Takes a private copy of each layout as soon as it's announced, and adds it to the backlog.
import net
import queue
import tasks
import ./announcements { Listener }
import ./backlog
import ./copied { Copied, Fingerprint }
import ./judge { Announcement }
import ./open_files
import ./output
import ./results { Results }
import ./saves { Saves }
import ./snapshots { Snapshot }
import ./stopwatch { elapsed }
import ./watcher { Watcher }

// How the optimizer announces a layout: by printing its file's name, or just by saving it.
pub type Source = printed(prefix: Text) | saved(Watcher)

pub fn Source.awaited(self) -> Text {
  match self {
    :printed(prefix) => "a line that begins with \"{prefix}\""
    :saved(watcher) => "a file to be saved as {watcher.patterns}"
  }
}

// Reads the optimizer's output until it ends or is cut off, and takes in layouts for as long as the
// source has any. Returns the number of announcements.
pub fn collect(source: Source, optimizer_output: net.Conn, results: Results) -> Int {
  // With `--watch`, printed lines announce nothing, but they're still read to their end.
  claim if source is :saved(_) { collect_printed never called }
  claim if succeeds {
    match source {
      :printed(_) => last collect_printed returned result
      :saved(_) => last collect_saved returned result and log_output returned _
    }
  }

  claim collect_printed.calls.size + collect_saved.calls.size <= 1

  match source {
    :printed(prefix) => collect_printed(prefix, optimizer_output, results)
    :saved(watcher) => {
      (_, count) = tasks.all(
        () => log_output(optimizer_output, results),
        () => collect_saved(watcher, results),
      )

      count
    }
  }
}

fn collect_printed(prefix: Str, optimizer_output: net.Conn, results: Results) -> Int {
  // The listener is given each piece of output.
  claim before Listener.hear(_, bytes, is_last) {
    last output.read_piece returned piece
      and bytes == piece.bytes
      and is_last == piece.is_last
      and output.read_piece.calls.size == Listener.hear.calls.size + 1
  }

  // The nth announcement that's passed on has the number n, is the nth that was heard, and has what
  // was just read from its own file.
  claim before pass_on(number, name, snapshot, _) {
    number == pass_on.calls.size + 1
      and last Listener.hear(listener, _, _) returned _
      and listener.heard.get(number - 1) == name
      and last snapshots.of_announced(name) returned snapshot
  }

  // Only a finished layout is remembered as one.
  claim before Copied.add(fingerprint) {
    last snapshots.of_announced returned :taken(layout, false)
      and fingerprint == Fingerprint.of(layout)
  }

  // It returns only after the last piece, once all that was heard has been passed on.
  claim if succeeds {
    last output.read_piece returned piece
      and piece.is_last
      and Listener.hear.calls.size == output.read_piece.calls.size
      and last Listener.hear(listener, _, _) returned _
      and result == listener.heard.size
      and result == pass_on.calls.size
      and pass_on never failed
  }

  var listener = Listener.new(prefix), count = 0
  loop {
    invariant count == listener.heard.size and count == pass_on.calls.size

    piece = output.read_piece(optimizer_output)
    names = listener.hear(piece.bytes, piece.is_last)
    for name in names {
      snapshot = snapshots.of_announced(name)

      // Only `--save-as` asks what was copied, so no other run spends the time on this digest. A
      // save or an open file needs its digest anyway, and so is always remembered.
      if results.save_as is not none and snapshot is :taken(layout, false) {
        Copied.add(Fingerprint.of(layout))
      }

      count += 1
      pass_on(count, name, snapshot, results)
    }

    if not piece.bytes.is_empty() { results.add_output(piece.bytes) }
    if piece.is_last { return count }
  }
}

// It goes on until the optimizer and all that it started are gone.
fn collect_saved(watcher: Watcher, results: Results) -> Int {
  // The nth save is passed on with the number n, before the next is taken.
  claim before pass_on(number, name, snapshot, _) {
    number == pass_on.calls.size + 1
      and number == Saves.next.calls.size
      and last Saves.next returned some(save)
      and name == save.name
      and snapshot == save.snapshot
  }

  // It returns only when there will be no more, and all of them have been passed on.
  claim if succeeds {
    result == pass_on.calls.size
      and pass_on never failed
      and last Saves.next returned none
      and Saves.next.calls.size == result + 1
  }

  var saves = Saves.new(watcher, results), count = 0
  loop {
    invariant count == pass_on.calls.size and count == Saves.next.calls.size

    save = saves.next() else return count
    count += 1
    pass_on(count, save.name, save.snapshot, results)
  }
}

fn log_output(optimizer_output: net.Conn, results: Results) {
  claim if succeeds { last output.read_piece returned piece and piece.is_last }

  loop {
    piece = output.read_piece(optimizer_output)
    if not piece.bytes.is_empty() { results.add_output(piece.bytes) }
    if piece.is_last { return }
  }
}

// Every layout goes this way, whatever its source.
fn pass_on(number: Int, name: Str, snapshot: Snapshot<List<u8>>, results: Results) {
  // A copy is made only of what was read, so a refused file gets none.
  claim before Results.save_copy(_, copy_number, _, bytes) {
    copy_number == number and snapshot is :taken(layout, _) and bytes == layout
  }

  // It joins the backlog once, with its own copy if it could be read, or else the run fails.
  claim before queue.put<Announcement>(_, announcement) {
    announcement.number == number
      and announcement.name == name
      and last elapsed returned announcement.at
      and match snapshot {
        :taken(_, was_open) => last Results.save_copy returned copy_name
          and announcement.snapshot == :taken(copy_name, was_open)
        :refused(reason) => announcement.snapshot == :refused(reason)
      }
  }

  claim if succeeds {
    queue.put<Announcement>.calls.size == 1 and queue.put<Announcement> returned true
  }

  // A file that was open is waited for, with the bytes that were copied.
  claim if succeeds and snapshot is :taken(layout, true) {
    last open_files.start_waiting(waiting, file, bytes) returned _
      and waiting == number
      and file == name
      and bytes == layout
  }

  match snapshot {
    :taken(layout, was_open) => {
      if was_open { open_files.start_waiting(number, name, layout) }
      backlog.add(number, name, :taken(results.save_copy(number, name, layout), was_open))
    }
    :refused(reason) => backlog.add(number, name, :refused(reason))
  }
}
