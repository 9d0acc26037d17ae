// A recording as text, with a line for each frame: its time, identifier and payload.
//
//   1800000000000250 01A0 07F3C210
//
// A frame has just one spelling, so text that's accepted comes back byte for byte.
import ./recording { FrameType, PayloadSize, Recording, Table, Time, max_payload_size }

const max_time_digits = 19

// All but the payload: the time, four digits of identifier, two spaces and a line feed.
const max_overhead = max_time_digits + 7
pub const min_line_size = "0 0000\n".size
const max_line_size = max_overhead + 2 * max_payload_size

pub table Problem | message: Str {
  bad_time        | "expected a time in microseconds, below 2^63 and with no leading zero"
  bad_id          | "expected one space and an identifier of four hex digits (0-9, A-F)"
  bad_payload     | "expected the line to end, or one space and pairs of hex digits (0-9, A-F)"
  too_long        | "a frame has at most 255 bytes"
  carriage_return | "the line ends with CR LF, and has to end with LF alone"
  unfinished      | "the last line has no line feed, so it may have been cut short"
}

// The first line is number 1.
pub data BadLine { number: Int, problem: Problem }

const hex_digits = "0123456789ABCDEF"
const not_hex: u8 = 0xff
const hex_values: List<u8> = List.filled_by(256, c => u8(hex_digits.bytes.find(u8(c)) else not_hex))

const hex_pairs: List<u16> = List.filled_by(256, byte => {
  (u16(hex_digits[byte / 16]) << 8) | u16(hex_digits[byte % 16])
})

pub fn parse(text: [u8]) -> Recording fails BadLine {
  var frames = Recording {}, table_indexes = Map<Int, u32>(), at = 0
  while at < text.size {
    number = frames.times.size + 1
    end = at + text[at..].find_or_end('\n')
    line = text[at..end]
    if end == text.size and line.size < max_line_size {
      fail BadLine { number, problem: :unfinished }
    }

    add_frame(line, edit frames, edit table_indexes) catch problem {
      fail BadLine {
        number,
        problem: if line.ends_with("\r") { :carriage_return } else { problem },
      }
    }

    at = end + 1
  }

  for edit rows in frames.tables {
    rows = Table.of_rows(rows.frame_type, rows.count, rows.bytes)
  }

  frames
}

fn add_frame(line: [u8], edit frames: Recording, edit table_indexes: Map<Int, u32>) fails Problem {
  time_end = line.find_or_end(' ')
  time = parse_time(line[..time_end]) else fail :bad_time

  var id = [u8(0); 2]
  id_digits = line.slice(time_end + 1, time_end + 5) else fail :bad_id
  if not decode_hex(id_digits, edit id) { fail :bad_id }

  rest = line[time_end + 5..]
  size = PayloadSize.of(rest.size / 2) else fail :too_long
  frame_type = FrameType { id: id.load_be16(0), size }
  index = table_indexes.get_or_insert(frame_type.key(), u32(frames.tables.size))
  if index == frames.tables.size { frames.tables.push(Table { frame_type }) }

  edit rows = frames.tables[index]
  if not rest.is_empty() {
    if rest[0] != ' ' or size == 0 or rest.size % 2 == 0 { fail :bad_payload }
    start = rows.bytes.size
    rows.bytes.grow_by(size, 0)
    if not decode_hex(rest[1..], edit rows.bytes[start..]) { fail :bad_payload }
  }

  rows.count += 1
  frames.order.push(index)
  frames.times.push(time)
}

fn parse_time(digits: [u8]) -> Time? {
  if digits.size > 1 and digits[0] == '0' { return none }
  Time.of(try digits.parse_digits(10))
}

// Returns false if any of the digits isn't one.
inline fn decode_hex(digits: [u8], edit bytes: [u8]) -> Bool {
  require digits.size == 2 * bytes.size

  var seen = u8(0)
  for i in 0..bytes.size {
    high = hex_values[digits[2 * i]]
    low = hex_values[digits[2 * i + 1]]
    seen |= high | low
    bytes[i] = (high <<% 4) | low
  }

  seen != not_hex
}

pub fn format(frames: Recording) -> List<u8> {
  var text = List<u8>(), next_rows = List.filled(frames.tables.size, 0)
  text.reserve(frames.tables.sum(rows => rows.count * max_overhead + 2 * rows.bytes.size))
  payloads = frames.tables.map(rows => rows.payloads())
  for i, index in frames.order {
    FrameType { id, size } = frames.tables[index].frame_type
    put_line(edit text, frames.times[i], id, payloads[index].chunk(next_rows[index], size))
    next_rows[index] += 1
  }

  text
}

pub inline fn put_line(edit text: List<u8>, time: Time, id: u16, payload: [u8]) {
  text.extend_number(time, 10)
  text.push(' ')
  text.put_be16(hex_pairs[id >> 8])
  text.put_be16(hex_pairs[id & 0xff])
  if not payload.is_empty() { text.push(' ') }
  for byte in payload { text.put_be16(hex_pairs[byte]) }
  text.push('\n')
}
