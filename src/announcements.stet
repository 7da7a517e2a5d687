// Finds the announcements in an optimizer's output, and reads the files that they name.
import file_details
import io
import streams
import system

// Linux refuses a path of more than 4,096 bytes, so a much longer line can't name a file.
const max_line_bytes = 1 << 16

pub type Listener {
  pub readonly prefix: Text?,  // With none, no line is an announcement.
  lines: streams.LineReader,
  pub readonly heard: ProofOnly<List<Text>> = proof_only([]),  // Every name so far, in order.
}

pub fn Listener.new(prefix: Text?) -> Listener {
  claim result.heard.size == 0 and result.prefix == prefix

  Listener { prefix, lines: streams.LineReader.new(max_line_bytes) }
}

// Takes the next piece of output, and returns the file names in the lines that it completes.
pub fn Listener.hear(edit self, take output: List<u8>, is_last: Bool) -> List<Text> {
  claim @heard == old @heard + result
  claim @prefix == old @prefix and if @prefix is none { result.is_empty() }

  var names = List<Text>()
  prefix = @prefix else return names
  loop {
    has_line = @lines.next_from_buffer(edit output, is_last) catch _ { continue }  // It's too long.
    if not has_line { return names }
    if @lines.line().strip_prefix(prefix) is some(name) {
      decoded = system.decode_file_name(name.trim())
      @heard = proof_only(@heard + [decoded])
      names.push(decoded)
    }
  }
}

pub data OpenForWriting {}

// Reads an announced file. Fails with `OpenForWriting`, or with `changed` if there's any other sign
// that it's still being written.
pub fn read_finished(name: Str) -> List<u8> {
  // It was read twice, and held these bytes both times.
  claim if succeeds {
    io.File.read_all.calls.size == 2
      and every io.File.read_all(_, _) returned bytes { bytes == result }
  }

  // Linux is asked before each read, and a file that it finds open for writing is refused.
  claim before io.File.read_all(_, _) {
    io.is_open_for_writing.calls.size == io.File.read_all.calls.size + 1
  }

  claim if succeeds { io.is_open_for_writing never returned some(true) }

  // So is one whose size or time changed.
  claim if succeeds { io.File.fail_if_changed returned _ }

  // Linux can't say whether a link is open for writing, so ask about the file that it leads to.
  path = system.any_path(io.real_path(system.any_path(name)))
  file = file_details.open_regular_file(path)
  file.fail_if_changed(() => {
    refuse_if_open(path)
    layout = file.read_all()
    refuse_if_open(path)

    // A quick rewrite can keep both the file's size and its time, so read it a second time too.
    if file.read_all() != layout { fail file.error(:changed) }
    layout
  })
}

// Some disks can't tell, and then only the other signs and the checker are left.
fn refuse_if_open(path: Path) {
  if io.is_open_for_writing(path) == true { fail OpenForWriting {} }
}

// Reads a file that's open for writing, so what it returns may be half a layout.
pub fn read_unfinished(name: Str) -> List<u8> {
  file = file_details.open_regular_file(system.any_path(io.real_path(system.any_path(name))))
  file.fail_if_changed(() => file.read_all())
}
