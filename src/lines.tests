test "frames are grouped by identifier and size" {
  frames = parse("5 01A0 00FF\n9 01A0\n7 01A0 1234\n")
  expect frames.times == [5, 9, 7] and frames.order == [0, 1, 0]
  expect frames.tables == [
    Table { frame_type: FrameType { id: 0x1a0, size: 2 }, count: 2, bytes: [0, 0x12, 0xff, 0x34] },
    Table { frame_type: FrameType { id: 0x1a0, size: 0 }, count: 1 },
  ]
}

test "any frames come back as they were written" (frames: List<(Time, u16, List<u8>)>) {
  var text = ""
  for (time, id, payload) in frames {
    digits = payload.first_items(255).map(byte => Int(byte).hex(2)).join("")
    text += "{time} {Int(id).hex(4)} {digits}".trim().upper_ascii() + "\n"
  }

  expect format(parse(text)) == text.bytes
}

test "the shortest and longest lines" {
  text = each("", "0 0000\n", "9223372036854775807 FFFF {"FF".repeat(255)}\n")
  expect format(parse(text)) == text.bytes
}

test "edited text is refused, or comes back byte for byte" {
  original = "10 01A0 00FF\n0 0002\n".bytes
  for at in 0..original.size {
    for byte in 0..256 {
      var text = copy original
      text[at] = u8(byte)
      frames = parse(text) catch _ { continue }
      expect format(frames) == text
    }
  }
}

fn problem_in(line: Str) -> Problem? {
  _ = parse("1 0001 00\n{line}") catch bad {
    return if bad.number == 2 { bad.problem } else { none }
  }

  none
}

test problem_in {
  "\n"                          => :bad_time
  "-1 0001\n"                   => :bad_time
  "01 0001\n"                   => :bad_time
  "9223372036854775808 0001\n"  => :bad_time
  "1\n"                         => :bad_id
  "1 001\n"                     => :bad_id
  "1 00a1\n"                    => :bad_id
  "1 0001 \n"                   => :bad_payload
  "1 00012\n"                   => :bad_payload
  "1 0001 123\n"                => :bad_payload
  "1 0001 ff\n"                 => :bad_payload
  "1 0001 {"00".repeat(256)}\n" => :too_long
  "1 0001 {"00".repeat(999)}"   => :too_long
  "1 0001 00\r\n"               => :carriage_return
  "1 0001 00"                   => :unfinished
}
