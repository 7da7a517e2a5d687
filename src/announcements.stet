// Finds the announcements in an optimizer's output.
import streams
import system

// Linux refuses a path of more than 4,096 bytes, so a much longer line can't name a file.
const max_line_bytes = 1 << 16

pub type Listener {
  pub readonly prefix: Text,
  lines: streams.LineReader,
  pub readonly heard: ProofOnly<List<Text>> = proof_only([]),  // Every name so far, in order.
}

pub fn Listener.new(prefix: Str) -> Listener {
  claim result.heard.size == 0 and result.prefix == prefix

  Listener { prefix, lines: streams.LineReader.new(max_line_bytes) }
}

// Takes the next piece of output, and returns the file names in the lines that it completes.
pub fn Listener.hear(edit self, take output: List<u8>, is_last: Bool) -> List<Text> {
  claim @heard == old @heard + result
  claim @prefix == old @prefix

  var names = List<Text>()
  loop {
    has_line = @lines.next_from_buffer(edit output, is_last) catch _ { continue }  // It's too long.
    if not has_line { return names }
    if @lines.line().strip_prefix(@prefix) is some(name) {
      decoded = system.decode_file_name(name.trim())
      @heard = proof_only(@heard + [decoded])
      names.push(decoded)
    }
  }
}
