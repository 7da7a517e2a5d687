fn names_in(pieces: [[u8]]) -> List<Text> {
  var listener = Listener.new("LAYOUT "), names = List<Text>()
  for piece in pieces { names.append(listener.hear(copy piece, is_last: false)) }
  names + listener.hear([], is_last: true)
}

test "announcements are found wherever the output is split" {
  output = "round 1\r\nLAYOUT a.csv\r\nno LAYOUT here\nLAYOUTS 2\nLAYOUT  north field \nLAYOUT z"
  at = each(0..=output.size)
  expect names_in([output.bytes[..at], output.bytes[at..]]) == ["a.csv", "north field", "z"]
}

type Line = announcement(u8) | chatter | mention | blank

test "matches reading the lines by hand" (lines: List<(Line, Bool)>, piece_size: u8) {
  var output = "", expected = List<Text>()
  for (line, is_crlf) in lines {
    match line {
      :announcement(n) => {
        output.add("LAYOUT field {n}")
        expected.push("field {n}")
      }
      :chatter => output.add("LAYOUTS so far: 3")
      :mention => output.add(" LAYOUT indented")
      :blank => {}
    }

    output.add(if is_crlf { "\r\n" } else { "\n" })
  }

  expect names_in(output.bytes.chunks(Int(piece_size) + 1).list()) == expected
}

test "a huge line is skipped" {
  dots = ".".repeat(max_line_bytes)
  expect names_in(["LAYOUT ", dots, dots, "LAYOUT a\nLAYOUT b\n"]) == ["b"]
}
