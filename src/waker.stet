// Wakes a launcher that stops itself after a pause has ended.
//
// A program such as `script` or `su` stops when it hears that its child has, to pass Ctrl-Z on to
// its own shell. It was paused too, so it only hears that once the child is running again.
import tasks
import ./processes { Member }

// A parent is looked at until it has taken the news of its children, and then for two seconds more.
// After that, someone else must have stopped it. Counting looks leaves out the wrapper's Ctrl-Z.
const look_interval = 20ms
const looks = 100
const changed = tasks.Notify.new()

pub shared port Waker = Parents { begin_pause, end_pause, is_paused, to_look_at, count_look }

pub type Parents { looks_left: Map<Member, Int> = Map(), is_paused: Bool = false }

pub fn Parents.new() -> Parents { Parents {} }
pub fn Parents.begin_pause(edit self) { @is_paused = true }
pub fn Parents.is_paused(self) -> Bool { @is_paused }

pub fn Parents.end_pause(edit self, parents: [Member]) {
  @is_paused = false
  for parent in parents { @looks_left[parent] = looks }
  changed.wake_all()
}

pub fn Parents.to_look_at(self) -> List<Member> {
  if @is_paused { [] } else { @looks_left.keys() }
}

pub fn Parents.count_look(edit self, parent: Member, has_news: Bool) {
  left = @looks_left.get(parent) else return
  if has_news and left == looks { return }
  if left > 1 { @looks_left[parent] = left - 1 } else { _ = @looks_left.swap_remove(parent) }
}

// Goes on until it's canceled, since a grace period may begin just as a pause ends.
pub fn keep_awake() {
  while changed.wait_until(test: () => not Waker.to_look_at().is_empty()) {
    if tasks.sleep(look_interval) is not :woke { return }
    for parent in Waker.to_look_at() {
      state = parent.state()
      if Waker.is_paused() { break }
      if state.is_stopped { parent.resume() }
      Waker.count_look(parent, state.has_news)
    }
  }
}
