// Reads each file that's saved in the watched folders, for as long as the optimizer is there.
import tasks
import ./announcements
import ./folders { Folders }
import ./output

pub data Save { name: Text, contents: Contents }
pub type Contents = layout(List<u8>) | unreadable(reason: Text)

pub type Saves { folders: Folders, unread: Deque<Text> = Deque(), has_had_last_look: Bool = false }

pub fn Saves.new(take folders: Folders) -> Saves { Saves { folders } }

// Waits for the next save that counts. Returns none once there will be no more.
pub fn Saves.next(edit self) -> Save? {
  while tasks.yield_now() {
    // The last look doesn't wait for the unread files, or it would find saves that came too late.
    if not @has_had_last_look and (@unread.is_empty() or output.is_optimizer_gone()) { @look() }
    if @unread.pop_front() is some(name) {
      if read_save(name) is some(contents) { return Save { name, contents } }
    } else if @has_had_last_look {
      return none
    }
  }

  fail NoAnswer {}
}

fn Saves.look(edit self) {
  @has_had_last_look = output.is_optimizer_gone()
  for name in @folders.saved_names(() => output.wait_until_optimizer_gone()) {
    @unread.push_back(name)
  }
}

fn read_save(name: Str) -> Contents? {
  layout = announcements.read_finished(name) catch e {
    if e.reason is :changed | :is_folder | :not_file { return none }
    return :unreadable(e.unquoted())
  }

  :layout(layout)
}
