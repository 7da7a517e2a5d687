// Reads the optimizer's output until it ends, or until a cutoff, since a process that the optimizer
// didn't start may hold it open for good.
import error
import net
import tasks

// This is more than a terminal or a pipe holds, so it only stops a writer that keeps refilling one.
const max_unread_bytes = 2 << 20
const changed = tasks.Notify.new()

pub shared port Cutoff = Deadline { set, time }

// There's none until the optimizer and all that it started are gone.
pub type Deadline { at: MonotonicTime? }

pub fn Deadline.new() -> Deadline { Deadline { at: none } }
pub fn Deadline.time(self) -> MonotonicTime? { @at }

pub fn Deadline.set(edit self, at: MonotonicTime) {
  @at = at
  changed.wake_all()
}

pub fn is_optimizer_gone() -> Bool {
  claim result == (Cutoff.time returned some(_))

  Cutoff.time() is not none
}

pub fn wait_until_optimizer_gone() { _ = changed.wait_until(test: () => is_optimizer_gone()) }

pub data Piece { bytes: List<u8>, is_last: Bool }

pub fn read_piece(output: net.Conn) -> Piece {
  // All that's read is returned, and the last piece is the end of the output or all that's left.
  claim before net.Conn.next(_) { net.Conn.next never returned _ }
  claim if succeeds {
    if last net.Conn.next returned chunk {
      result.bytes == (chunk else []) and result.is_last == (chunk is none)
    } else {
      last read_rest returned rest and result.bytes == rest and result.is_last
    }
  }

  // It only gives up once the cutoff has passed, and begins no wait after that.
  claim before read_rest(_) { last is_past_cutoff returned true and read_rest never called }
  claim before net.Conn.next(_) { last is_past_cutoff returned false }

  while not is_past_cutoff() {
    chunk = tasks.cancel_when(() => output.next(), () => wait_for_cutoff()) catch e {
      if e.cause is :stopped and not tasks.is_canceled() { continue }
      fail e
    }

    return Piece { is_last: chunk is none, bytes: chunk else [] }
  }

  Piece { bytes: read_rest(output), is_last: true }
}

fn is_past_cutoff() -> Bool { Cutoff.time() is some(at) and at <= Clock.monotonic() }

fn wait_for_cutoff() {
  wait_until_optimizer_gone()
  if Cutoff.time() is some(at) { _ = tasks.sleep(at - Clock.monotonic()) }
}

// Returns what has been printed and not yet read, without waiting for more.
fn read_rest(output: net.Conn) -> List<u8> {
  var rest = List<u8>()
  loop {
    match Net.read_some(output, edit rest, max_unread_bytes - rest.size) {
      :ok(0) => break
      :ok(_) => {}
      :closed => return rest
      :broken => fail error.other("the optimizer's output couldn't be read")
    }
  }

  Log.line("the optimizer's output was still held open, so the wrapper stopped listening")
  rest
}
