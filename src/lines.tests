import random

pub fn parse(text: [u8]) -> Recording fails BadLine {
  var parser = Parser()
  parser.add(text)
  parser.finish()
}

pub fn format(frames: Recording) -> List<u8> {
  var text = List<u8>()
  format_with(frames, piece => text.extend(piece))
  text
}

test "frames are grouped by identifier and size" {
  frames = parse("5 01A0 00FF\n9 01A0\n7 01A0 1234\n")
  expect frames.times == [5, 9, 7] and frames.order == [0, 1, 0]
  expect frames.tables == [
    Table { frame_type: FrameType { id: 0x1a0, size: 2 }, count: 2, bytes: [0, 0x12, 0xff, 0x34] },
    Table { frame_type: FrameType { id: 0x1a0, size: 0 }, count: 1 },
  ]
}

test "any frames come back as they were written" (frames: List<(Time, u16, List<u8>)>) {
  var text = ""
  for (time, id, payload) in frames {
    digits = payload.first_items(255).map(byte => Int(byte).hex(2)).join("")
    text += "{time} {Int(id).hex(4)} {digits}".trim().upper_ascii() + "\n"
  }

  expect format(parse(text)) == text.bytes
}

test "the shortest and longest lines" {
  longest = "9223372036854775807 FFFF {"FF".repeat(255)}"
  text = each("", "0 0000\n", "{longest}\n", longest)
  expect format(parse(text)) == text.bytes
}

test "edited text is refused, or comes back byte for byte" {
  original = "10 01A0 00FF\n0 0002\n".bytes
  for at in 0..original.size {
    for byte in 0..256 {
      var text = copy original
      text[at] = u8(byte)
      frames = parse(text) catch _ { continue }
      expect format(frames) == text
    }
  }
}

fn problem_in(line: Str) -> Problem? {
  _ = parse("1 0001 00\n{line}") catch bad {
    return if bad.number == 2 { bad.problem } else { none }
  }

  none
}

test problem_in {
  "\n"                          => :bad_time
  "-1 0001\n"                   => :bad_time
  "01 0001\n"                   => :bad_time
  "9223372036854775808 0001\n"  => :bad_time
  "1\n"                         => :bad_id
  "1 001\n"                     => :bad_id
  "1 00a1\n"                    => :bad_id
  "1 0001 \n"                   => :bad_payload
  "1 00012\n"                   => :bad_payload
  "1 0001 123\n"                => :bad_payload
  "1 0001 ff\n"                 => :bad_payload
  "1 0001 {"00".repeat(256)}\n" => :too_long
  "1 0001 {"00".repeat(999)}"   => :too_long
  "1 0001 00\r\n"               => :carriage_return
  "1 0001 00"                   => none
  "1 0001 00\r"                 => :bad_payload
  "01"                          => :bad_time
  "9223372036854775808"         => :bad_time
  "1 01G"                       => :bad_id
  "1 00012"                     => :bad_payload
  "1 0001 {"0".repeat(511)}"    => :too_long
}

// Whether some ending of up to five characters makes a good line. No longer one is ever needed.
fn can_be_finished(line: [u8], room: Size = 5) -> Bool {
  _ = parse(concat([line, "\n"])) catch _ {
    return room > 0 and ["0", " "].any(more => can_be_finished(concat([line, more]), room - 1))
  }

  true
}

test "a last line is kept just if some ending would make it good" {
  whole = each("0 01A0 0F", "9223372036854775807 FFFF 00FF")
  for size in 1..=whole.size {
    for last in " 089AGa\r".bytes {
      line = concat([whole[..size - 1], [last]])
      if can_be_finished(line) {
        expect parse(line) == Recording { torn_line: line }
      } else {
        expect parse(line) fails BadLine { number: 1, .. }
      }
    }
  }
}

// A terminal can do this.
test "input that goes on after a torn line is refused" {
  var parser = Parser()
  parser.add("1 0001\n2")
  _ = parser.finish()
  expect parser.add("3 0001\n") fails BadLine { number: 2, problem: :unfinished }
}

// The first version's parser, which takes every line the same way.
fn plain_parse(text: [u8]) -> Recording fails BadLine {
  var frames = Recording {}, table_indexes = Map<Int, u32>(), at = 0
  while at < text.size {
    number = frames.times.size + 1
    end = at + text[at..].find_or_end('\n')
    line = text[at..end]
    if end == text.size and line.size < max_line_size {
      check_torn_line(line) catch problem { fail BadLine { number, problem } }
      frames.torn_line = line
      break
    }

    add_plain_frame(line, edit frames, edit table_indexes) catch problem {
      fail BadLine {
        number,
        problem: if line.ends_with("\r") { :carriage_return } else { problem },
      }
    }

    at = end + 1
  }

  for edit rows in frames.tables {
    rows = Table.of_rows(rows.frame_type, rows.count, rows.bytes)
  }

  frames
}

fn add_plain_frame(line: [u8], edit frames: Recording, edit table_indexes: Map<Int, u32>)
    fails Problem {
  time_end = line.find_or_end(' ')
  time = parse_time(line[..time_end]) else fail :bad_time

  var id = [u8(0); 2]
  id_digits = line.slice(time_end + 1, time_end + 5) else fail :bad_id
  if not decode_hex(id_digits, edit id) { fail :bad_id }

  rest = line[time_end + 5..]
  size = PayloadSize.of(rest.size / 2) else fail :too_long
  frame_type = FrameType { id: id.load_be16(0), size }
  index = table_indexes.get_or_insert(frame_type.key(), u32(frames.tables.size))
  if index == frames.tables.size { frames.tables.push(Table { frame_type }) }

  edit rows = frames.tables[index]
  if not rest.is_empty() {
    if rest[0] != ' ' or size == 0 or rest.size % 2 == 0 { fail :bad_payload }
    start = rows.bytes.size
    rows.bytes.grow_by(size, 0)
    if not decode_hex(rest[1..], edit rows.bytes[start..]) { fail :bad_payload }
  }

  rows.count += 1
  frames.order.push(index)
  frames.times.push(time)
}

fn expect_plain_answer(text: [u8]) {
  plain = plain_parse(text) catch bad {
    expect parse(text) fails BadLine { number: bad.number, problem: bad.problem }
    return
  }

  frames = parse(text)
  expect frames == plain and format(frames) == text
}

test "any edit to a line that the vector code would take gives the plain parser's answer" {
  time = each("7", "4321", "12345678", "1800000000000250", "9223372036854775801")
  line = "{time} 01A0{each("", " 9F", " {"0A".repeat(17)}")}\n"
  original = line.repeat(3) + "1 0001 {"00".repeat(40)}\n"
  for at in 2 * line.size..3 * line.size {
    for byte in "\n\r /09:@AFGa".bytes + [0, 0xb0, 0xc1] {
      var text = copy original.bytes
      text[at] = byte
      expect_plain_answer(text)
    }
  }
}

test "long runs of lines of any sizes and times give the plain parser's answer" (
  sizes: [u8; 3],
  seed: Int,
) {
  var rng = random.new(seed), text = List<u8>(), time = max(0, 10.pow(rng.below(19)) - 200)
  for _ in 0..rng.below(600) {
    time = max(0, time + rng.between(-1, 3))
    put_line(edit text, time, u16(rng.below(2)), rng.bytes(sizes[rng.below(3)] >> rng.below(2)))
  }

  expect_plain_answer(text)
}

test "a block may have more types than its table first has room for" {
  var text = List<u8>()
  for i in 0..3_000 { put_line(edit text, i, u16(i % 1_500 * 41), [u8.wrap(i)]) }
  expect_plain_answer(text)
}
