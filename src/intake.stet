// Takes a private copy of each layout as soon as it's announced, and adds it to the backlog.
import io
import net
import queue
import ./announcements { Listener }
import ./backlog
import ./copied { Copied, Fingerprint }
import ./folders { Folders }
import ./held
import ./judge { Announcement, Snapshot }
import ./output
import ./results { Results }
import ./saves { Contents, Save, Saves }
import ./snapshots { StillBeingWritten }
import ./stopwatch { elapsed }

// How the optimizer announces a layout: by printing its file's name, or just by saving it.
pub type Source = printed(prefix: Text) | saved(Folders)

fn Source.prefix(self) -> Text? {
  if self is :printed(prefix) { prefix } else { none }
}

pub fn Source.awaited(self) -> Text {
  match self {
    :printed(prefix) => "a line that begins with \"{prefix}\""
    :saved(folders) => "a file to be saved as {folders.patterns()}"
  }
}

// Copies each layout as soon as it's announced, until the optimizer's output ends or is cut off.
// Returns the number of announcements.
pub fn collect_printed(source: Source, optimizer_output: net.Conn, results: Results) -> Int {
  // The listener is given each piece of output.
  claim before Listener.hear(_, bytes, is_last) {
    last output.read_piece returned piece
      and bytes == piece.bytes
      and is_last == piece.is_last
      and output.read_piece.calls.size == Listener.hear.calls.size + 1
  }

  // The nth announcement that's passed on has the number n, and is the nth that was heard.
  claim before pass_on(number, name, _) {
    number == pass_on.calls.size + 1
      and last Listener.hear(listener, _, _) returned _
      and listener.heard.get(number - 1) == name
  }

  // With `--watch`, printed lines announce nothing.
  claim if source is :saved(_) { pass_on never called }

  // It returns only after the last piece, once all that was heard has been passed on.
  claim if succeeds {
    last output.read_piece returned piece
      and piece.is_last
      and Listener.hear.calls.size == output.read_piece.calls.size
      and last Listener.hear(listener, _, _) returned _
      and result == listener.heard.size
      and result == pass_on.calls.size
      and pass_on never failed
  }

  var listener = Listener.new(source.prefix()), count = 0
  loop {
    invariant count == listener.heard.size and count == pass_on.calls.size

    piece = output.read_piece(optimizer_output)
    names = listener.hear(piece.bytes, piece.is_last)
    for name in names {
      count += 1
      pass_on(count, name, results)
    }

    if not piece.bytes.is_empty() { results.add_output(piece.bytes) }
    if piece.is_last { return count }
  }
}

fn pass_on(number: Int, name: Str, results: Results) {
  // The announcement joins the backlog once, with its own snapshot, or else the run fails.
  claim before queue.put<Announcement>(_, announcement) {
    announcement.number == number
      and announcement.name == name
      and last take_snapshot(number, name, _) returned snapshot
      and announcement.snapshot == snapshot
      and last elapsed returned announcement.at
  }

  claim if succeeds {
    queue.put<Announcement>.calls.size == 1 and queue.put<Announcement> returned true
  }

  backlog.add(number, name, take_snapshot(number, name, results))
}

fn take_snapshot(number: Int, name: Str, results: Results) -> Snapshot {
  // A copy is made only of what was just read from the announced file, so a refused one gets none.
  claim before Results.save_copy(_, copy_number, _, bytes) {
    copy_number == number
      and ((last snapshots.read_finished(announced) returned layout
          and announced == name
          and bytes == layout)
        or (last snapshots.read_unfinished(announced) returned layout
          and announced == name
          and bytes == layout))
  }

  // A file that could be read is never refused. It's held unless it was finished.
  claim if succeeds {
    match result {
      :copied(copy_name) => last Results.save_copy returned saved
        and saved == copy_name
        and snapshots.read_unfinished never called
      :held(copy_name) => last Results.save_copy(_, _, _, layout) returned saved
        and saved == copy_name
        and last held.start_waiting(waiting, file, bytes) returned _
        and waiting == number
        and file == name
        and bytes == layout
      :refused(_) =>
        snapshots.read_finished never returned _ and snapshots.read_unfinished never returned _
    }
  }

  // Being open for writing isn't enough to be refused at once.
  claim after snapshots.read_finished(_) failed StillBeingWritten.open {
    snapshots.read_unfinished called
  }

  var is_open = false
  layout = {
    snapshots.read_finished(name) catch StillBeingWritten.open {
      is_open = true
      snapshots.read_unfinished(name)
    }
  } catch e {
    return match e {
      StillBeingWritten(sign) => :refused("{sign}")
      io.Error(failure) => :refused(failure.unquoted())
    }
  }

  if is_open {
    held.start_waiting(number, name, layout)
    return :held(results.save_copy(number, name, layout))
  }

  if results.save_as is not none { Copied.add(Fingerprint.of(layout)) }
  :copied(results.save_copy(number, name, layout))
}

// Copies each layout as soon as it's saved, until the optimizer and all that it started are gone.
// Returns the number of announcements.
pub fn collect_saves(source: Source, results: Results) -> Int {
  // The nth save is passed on with the number n, before the next is taken.
  claim before pass_on_save(number, save, _) {
    number == pass_on_save.calls.size + 1
      and number == Saves.next.calls.size
      and last Saves.next returned some(taken)
      and identical(taken, save)
  }

  // It returns only when there will be no more, and all of them have been passed on.
  claim if succeeds {
    result == pass_on_save.calls.size
      and pass_on_save never failed
      and if source is :saved(_) {
        last Saves.next returned none and Saves.next.calls.size == result + 1
      }
  }

  :saved(folders) = source else return 0
  var saves = Saves.new(folders, results), count = 0
  loop {
    invariant count == pass_on_save.calls.size and count == Saves.next.calls.size

    save = saves.next() else return count
    count += 1
    pass_on_save(count, save, results)
  }
}

fn pass_on_save(number: Int, save: Save, results: Results) {
  claim before Results.save_copy(_, copy_number, _, bytes) {
    copy_number == number and save.contents is :layout(layout) and bytes == layout
  }

  // The save joins the backlog once, with its own copy if it could be read, or else the run fails.
  claim before queue.put<Announcement>(_, announcement) {
    announcement.number == number
      and announcement.name == save.name
      and last elapsed returned announcement.at
      and match announcement.snapshot {
        :copied(copy_name) => last Results.save_copy returned saved and saved == copy_name
        :held(_) => false
        :refused(_) => save.contents is :unreadable(_)
      }
  }

  claim if succeeds {
    queue.put<Announcement>.calls.size == 1 and queue.put<Announcement> returned true
  }

  snapshot: Snapshot = match save.contents {
    :layout(layout) => :copied(results.save_copy(number, save.name, layout))
    :unreadable(reason) => :refused(reason)
  }

  backlog.add(number, save.name, snapshot)
}
