// Reads the optimizer's output until it ends, or until a cutoff, since a process that the optimizer
// didn't start may hold it open for good.
import error
import net
import tasks
import ./departure { Departure }

// This is more than a terminal or a pipe holds, so it only stops a writer that keeps refilling one.
const max_unread_bytes = 2 << 20

pub data Piece { bytes: List<u8>, is_last: Bool }

pub fn read_piece(output: net.Conn) -> Piece {
  // All that's read is returned, and the last piece is the end of the output or all that's left.
  claim before net.Conn.next(_) { net.Conn.next never returned _ }
  claim if succeeds {
    if last net.Conn.next returned chunk {
      result.bytes == (chunk else []) and result.is_last == (chunk is none)
    } else {
      last read_rest returned rest and result.bytes == rest and result.is_last
    }
  }

  // It only gives up once the cutoff has passed, and begins no wait after that.
  claim before read_rest(_) { last is_past_cutoff returned true and read_rest never called }
  claim before net.Conn.next(_) { last is_past_cutoff returned false }

  while not is_past_cutoff() {
    chunk = tasks.cancel_when(() => output.next(), () => wait_for_cutoff()) catch e {
      if e.cause is :stopped and not tasks.is_canceled() { continue }
      fail e
    }

    return Piece { is_last: chunk is none, bytes: chunk else [] }
  }

  Piece { bytes: read_rest(output), is_last: true }
}

// The cutoff is the end of the grace period, but not before the optimizer has gone.
fn is_past_cutoff() -> Bool {
  Departure.grace_end() is some(at) and at <= Clock.monotonic()
}

fn wait_for_cutoff() {
  departure.wait_until_optimizer_gone()
  if Departure.grace_end() is some(at) { _ = tasks.sleep(at - Clock.monotonic()) }
}

// Returns what has been printed and not yet read, without waiting for more.
fn read_rest(output: net.Conn) -> List<u8> {
  var rest = List<u8>()
  loop {
    match Net.read_some(output, edit rest, max_unread_bytes - rest.size) {
      :ok(0) => break
      :ok(_) => {}
      :closed => return rest
      :broken => fail error.other("the optimizer's output couldn't be read")
    }
  }

  Log.line("the optimizer's output was still held open, so the wrapper stopped listening")
  rest
}
