// A recording as text, with a line for each frame: its time, identifier and payload.
//
//   1800000000000250 01A0 07F3C210
//
// A frame has just one spelling, so text that's accepted comes back byte for byte.
part parsing, formatting

import ./fingerprint { Fingerprint }
import ./transpose
import ./recording { FrameType, PayloadSize, Recording, Table, Time, max_payload_size }

const max_time_digits = 19

// All but the payload: the time, four digits of identifier, two spaces and a line feed.
const max_overhead = max_time_digits + 7
pub const min_line_size = "0 0000\n".size
const max_line_size = max_overhead + 2 * max_payload_size

pub table Problem | message: Str {
  bad_time        | "expected a time in microseconds, below 2^63 and with no leading zero"
  bad_id          | "expected one space and an identifier of four hex digits (0-9, A-F)"
  bad_payload     | "expected the line to end, or one space and pairs of hex digits (0-9, A-F)"
  too_long        | "a frame has at most 255 bytes"
  carriage_return | "the line ends with CR LF, and has to end with LF alone"
  unfinished      | "the input ended in the middle of this line, and then went on"
}

// The first line is number 1.
pub data BadLine { number: Int, problem: Problem }

const hex_digits = "0123456789ABCDEF"
const not_hex: u8 = 0xff
const hex_values: List<u8> = List.filled_by(256, c => u8(hex_digits.bytes.find(u8(c)) else not_hex))

const hex_pairs: List<u16> = List.filled_by(256, byte => {
  (u16(hex_digits[byte / 16]) << 8) | u16(hex_digits[byte % 16])
})

// Payloads are converted this many bytes at a time.
const piece_size = 16

const hex_row: [u8; 16] = [
  '0', '1', '2', '3', '4', '5', '6', '7', '8', '9', 'A', 'B', 'C', 'D', 'E', 'F',
]

// A time's last eight digits are its tail. Those before them, its head, only change every 100 s.
const tail_digits = 8
const tail_values = 100_000_000

// A label is the six characters after the time, as a number with the first one lowest: a space, the
// identifier, and another space or a line feed.
const label_size = 6

fn label_of(frame_type: FrameType) -> u64 {
  var label = [u8(0); 8]
  label[0] = ' '
  label.store_be16(1, hex_pairs[frame_type.id >> 8])
  label.store_be16(3, hex_pairs[frame_type.id & 0xff])
  label[5] = if frame_type.size == 0 { '\n' } else { ' ' }
  label.load_le64(0)
}

pub inline fn put_line(edit text: List<u8>, time: Time, id: u16, payload: [u8]) {
  text.extend_number(time, 10)
  text.push(' ')
  text.put_be16(hex_pairs[id >> 8])
  text.put_be16(hex_pairs[id & 0xff])
  if not payload.is_empty() { text.push(' ') }
  for byte in payload { text.put_be16(hex_pairs[byte]) }
  text.push('\n')
}
