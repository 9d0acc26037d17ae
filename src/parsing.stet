// Nearly every line has a type that has been seen, and a time that differs from the last one only
// in its tail. Vector code takes those. Any other line goes to `add_line`, which alone finds fault.
part of lines

// Room is planned by how many frames the last recording had, of each type and in all.
pub type Parser {
  types: List<Rows> = [],
  order: List<u32> = [],
  times: List<Time> = [],
  labels: Labels = Labels(),
  batch: Batch = Batch {},
  last_counts: Map<FrameType, Size> = Map(),
  last_total: Size = 0,
  lines_before: Int = 0,
  torn_line: List<u8> = [],
}

// A type's payloads so far, `stride` apart, in the first `used` bytes.
type Rows { bytes: List<u8>, used: Int, stride: u16, frame_type: FrameType }

pub fn Parser.new() -> Parser { Parser {} }

// Takes whole lines, but the very last may be torn. A bad one is numbered from the first that this
// parser was given.
pub fn Parser.add(edit self, text: [u8]) fails BadLine {
  var at: Size = 0
  while at < text.size {
    number = @lines_before + @times.size + 1
    if not @torn_line.is_empty() { fail BadLine { number, problem: :unfinished } }

    end = at + text[at..].find_or_end('\n')
    line = text[at..end]
    if end == text.size and line.size < max_line_size {
      check_torn_line(line) catch problem { fail BadLine { number, problem } }
      @torn_line = line
      return
    }

    @add_line(line) catch problem {
      fail BadLine {
        number,
        problem: if line.ends_with("\r") { :carriage_return } else { problem },
      }
    }

    at = @add_usual_lines(text, end + 1, TimeShape.of(line, @times[@times.size - 1]))
  }
}

// Fails unless this is all or the start of a good line. If any ending makes it good, the shortest
// one of zeros does.
pub fn check_torn_line(line: [u8]) fails Problem {
  time_end = line.find_or_end(' ')
  (after_time, zero_id) = (line.size - time_end, " 0000")
  ending = if after_time <= zero_id.size {
    zero_id[after_time..]
  } else if after_time == label_size {
    "00"
  } else {
    "0"[..after_time % 2]
  }

  var scratch = Parser()
  scratch.add_line(concat([line, ending]))
}

// Returns the frames so far, and begins another recording.
pub fn Parser.finish(edit self) -> Recording {
  var frames = Recording { order: @order.take(), times: @times.take(), torn_line: @torn_line }
  @last_counts.clear()
  for rows in take @types.take() {
    count = rows.used / rows.stride
    frames.tables.push(transpose.to_table(rows.frame_type, count, rows.bytes))
    if count >= min_planned_count { @last_counts[rows.frame_type] = count }
  }

  @lines_before += frames.times.size
  @last_total = frames.times.size
  @labels = Labels()
  frames
}

// Lists of fewer frames are quick to grow.
const min_planned_count = 64

fn with_margin(count: Int) -> Int { count + count / 32 }

fn Parser.add_line(edit self, line: [u8]) fails Problem {
  time_end = line.find_or_end(' ')
  time = parse_time(line[..time_end]) else fail :bad_time

  var id = [u8(0); 2]
  id_digits = line.slice(time_end + 1, time_end + 5) else fail :bad_id
  if not decode_hex(id_digits, edit id) { fail :bad_id }

  rest = line[time_end + 5..]
  size = PayloadSize.of(rest.size / 2) else fail :too_long
  frame_type = FrameType { id: id.load_be16(0), size }
  key = key_of(label_of(frame_type), size)
  index = @labels.get(key) else @add_type(frame_type, key)

  edit rows = @types[index]
  if rows.bytes.size < rows.used + rows.stride + piece_size {
    rows.bytes.grow_to(rows.used + rows.used / 2 + rows.stride + piece_size, 0)
  }

  if not rest.is_empty() {
    if rest[0] != ' ' or size == 0 or rest.size % 2 == 0 { fail :bad_payload }
    if not decode_hex(rest[1..], edit rows.bytes[rows.used..rows.used + size]) { fail :bad_payload }
  }

  rows.used += rows.stride
  if @order.is_empty() {
    @order.reserve_exact(with_margin(@last_total))
    @times.reserve_exact(with_margin(@last_total))
  }

  @order.push(index)
  @times.push(time)
}

fn Parser.add_type(edit self, frame_type: FrameType, key: u64) -> u32 {
  index = u32(@types.size)
  stride = transpose.stride_for(frame_type.size)
  planned = with_margin(@last_counts.get(frame_type) else 0)
  @types.push(Rows { bytes: List.filled(planned * stride, u8(0)), used: 0, stride, frame_type })
  @labels.put(key, index)
  index
}

fn parse_time(digits: [u8]) -> Time? {
  if digits.size > 1 and digits[0] == '0' { return none }
  Time.of(try digits.parse_digits(10))
}

// Returns false if any of the digits isn't one.
inline fn decode_hex(digits: [u8], edit bytes: [u8]) -> Bool {
  require digits.size == 2 * bytes.size

  var seen = u8(0)
  for i in 0..bytes.size {
    high = hex_values[digits[2 * i]]
    low = hex_values[digits[2 * i + 1]]
    seen |= high | low
    bytes[i] = (high <<% 4) | low
  }

  seen != not_hex
}

// The times that have as many digits as one that was seen, and the same head. Each of a line's
// first characters has to be at most `spans` above `least`.
type TimeShape {
  digits: Int where 1 <= it <= max_time_digits,
  start: u64,
  least: [u8; 32],
  spans: [u8; 32],
}

fn TimeShape.of(line: [u8], time: Time) -> TimeShape {
  digits = line.find_or_end(' ')
  head_size = max(0, digits - tail_digits)
  var least = [u8(0); 32], spans = [u8.max_value(); 32]
  for k in 0..head_size { (least[k], spans[k]) = (line[k], 0) }
  for k in head_size..digits { (least[k], spans[k]) = ('0', 9) }
  if head_size == 0 and digits > 1 { (least[0], spans[0]) = ('1', 8) }
  TimeShape { digits, start: u64(time - time % tail_values), least, spans }
}

// The vector code reads up to this far from the start of a line.
const reach = 64

// It gathers this many frames before it adds them to the lists.
const batch_size = 256

// Returns where it stopped.
fn Parser.add_usual_lines(edit self, text: [u8], start: Size, shape: TimeShape) -> Size {
  // The last head has tails that are too large for a time.
  if shape.start > u64(Int.max_value() - tail_values) { return start }

  var at = start
  loop {
    (size, count) = read_lines(text[at..], shape, @labels, edit @types, edit @batch)
    @order.extend(@batch.order[..count])
    @times.extend(@batch.times[..count])
    at += size
    if count < batch_size { return at }
  }
}

type Batch {
  order: [u32; batch_size] = [0; batch_size],
  times: [Time; batch_size] = [0; batch_size],
  later_pieces: [u8; max_payload_size + 1] = [0; max_payload_size + 1],
}

// Returns the number of bytes that it took, and of lines.
simd fn read_lines(
  text: [u8],
  shape: TimeShape,
  labels: Labels,
  edit types: [Rows],
  edit batch: Batch,
) -> (Size, Size) {
  (digits, least, spans) = (shape.digits, shape.least, shape.spans)
  head_size = max(0, digits - tail_digits)
  missing_bits = 8 * max(0, tail_digits - digits)
  var at: Size = 0
  for count in 0..batch_size {
    if at + reach > text.size { return (at, count) }
    line = text[at..at + reach]

    var fitting = u32(0)
    for k in 0..32 {
      fitting |= if line[k] -% least[k] <= spans[k] { u32(1) << k } else { 0 }
    }

    if fitting != u32.max_value() { return (at, count) }
    time = shape.start +% tail_value(line.load_le64(head_size) <<% missing_bits)
    batch.times[count] = Int.wrap(time) & Int.max_value()

    label = line.load_le64(digits) <<% 16
    (first_piece, first_digits) = read_piece(line, digits + label_size)
    var payload_digits = first_digits
    if first_digits == 2 * piece_size {
      payload_digits = read_later_pieces(text[at + digits + label_size..], edit batch.later_pieces)
    }

    // If the label ends the line, those digits were the next line's.
    if label >> 56 == '\n' { payload_digits = -1 }
    end = at + digits + label_size + payload_digits
    if text.get(end) != '\n' { return (at, count) }

    index = labels.get(label | u64(u16.wrap(payload_digits))) else return (at, count)
    edit rows = types[index]
    (used, stride) = (rows.used, rows.stride)
    if not (0 <= used <= rows.bytes.size - piece_size - stride) { return (at, count) }
    edit room = rows.bytes[used..]
    for k in 0..piece_size { room[k] = first_piece[k] }
    if stride > piece_size { copy_later_pieces(batch.later_pieces, edit room[..stride]) }
    rows.used = used + stride
    batch.order[count] = index
    at = end + 1
  }

  (at, batch_size)
}

// The number that eight digits stand for, with the first in the lowest byte.
inline fn tail_value(digits: u64) -> u64 {
  pairs = (((digits & 0x0f0f_0f0f_0f0f_0f0f) *% (10 * 0x100 + 1)) >> 8) & 0x00ff_00ff_00ff_00ff
  fours = ((pairs *% (100 * 0x1_0000 + 1)) >> 16) & 0x0000_ffff_0000_ffff
  (fours *% (10_000 * 0x1_0000_0000 + 1)) >> 32
}

// Returns the bytes that 32 hex digits stand for, and how many of them really are hex digits.
inline fn read_piece(text: [u8], at: Size) -> ([u8; piece_size], Int) {
  require at + 2 * piece_size <= text.size

  var values = [u8(0); 2 * piece_size], bytes = [u8(0); piece_size], found = u32(0)
  for k in 0..2 * piece_size {
    character = text[at + k]
    values[k] = (character +% if i8.wrap(character) > '9' { 9 } else { 0 }) & 15
    found |= if hex_row[values[k] & 15] == character { u32(1) << k } else { 0 }
  }

  for k in 0..piece_size { bytes[k] = (values[2 * k] <<% 4) | values[2 * k + 1] }

  (bytes, (~found).trailing_zeros())
}

// Reads all but a long payload's first piece, and returns its number of digits. If that's too many
// or the text is about to end, it stops early.
inline fn read_later_pieces(text: [u8], edit pieces: [u8]) -> Int {
  var size = piece_size
  while size + piece_size <= pieces.size and 2 * (size + piece_size) <= text.size {
    (piece, digits) = read_piece(text, 2 * size)
    for k in 0..piece_size { pieces[size + k] = piece[k] }
    if digits < 2 * piece_size { return 2 * size + digits }
    size += piece_size
  }

  2 * size
}

inline fn copy_later_pieces(pieces: [u8], edit row: [u8]) {
  var at = piece_size
  while at + piece_size <= row.size {
    piece = pieces[at..at + piece_size]
    for k in 0..piece_size { row[at + k] = piece[k] }
    at += piece_size
  }
}

// A type's label, and the number of digits after it. An empty payload counts as -1, since the line
// feed is then in the label.
fn key_of(label: u64, size: PayloadSize) -> u64 {
  (label << 16) | u64(u16.wrap(if size == 0 { -1 } else { 2 * size }))
}

// A hash table of the types' indexes by their keys. Only a well-formed label
// and payload can match one, so finding it checks them too.
type Labels { entries: List<(u64, u32)>, count: Size }

// No payload has this many digits.
const no_key: u64 = 0x8000
const no_entry: (u64, u32) = (no_key, 0)

fn Labels.new() -> Labels { Labels { entries: List.filled(1_024, no_entry), count: 0 } }

inline fn Labels.home_of(self, key: u64) -> Int {
  Int.wrap((key *% 0x9e37_79b9_7f4a_7c15).mul_high(u64(@entries.size)))
}

inline fn Labels.place_of(self, key: u64) -> Int {
  var at = @home_of(key)
  while @entries[at].0 != key and @entries[at].0 != no_key {
    at = if at + 1 == @entries.size { 0 } else { at + 1 }
  }

  at
}

inline fn Labels.get(self, key: u64) -> u32? {
  (found, index) = @entries[@home_of(key)]
  if found == key { return index }

  (later, later_index) = @entries[@place_of(key)]
  if later == key { later_index } else { none }
}

fn Labels.put(edit self, key: u64, index: u32) {
  @count += 1
  if 2 * @count > @entries.size {
    for entry in replace(edit @entries, List.filled(2 * @entries.size, no_entry)) {
      if entry.0 != no_key { @entries[@place_of(entry.0)] = entry }
    }
  }

  @entries[@place_of(key)] = (key, index)
}
