// A stretch of bus traffic in memory. Payloads are grouped by frame type, since rules are found
// and applied for one type at a time.

pub const max_payload_size = 255

// Microseconds from any starting point.
pub type Time = Int where it >= 0
pub type PayloadSize = Int where 0 <= it <= max_payload_size

// A request and its reply often share an identifier, so the size is part of the type.
pub data FrameType { id: u16, size: PayloadSize }

pub const type_count = 65_536 * (max_payload_size + 1)

// A number that's different for each type, and sorts types by identifier and then by size.
pub fn FrameType.key(self) -> Int { Int(@id) * (max_payload_size + 1) + @size }

// The payloads of one type's frames, each of which is a row. `bytes` has a column at a time: the
// first byte of every payload, then the second, and so on.
pub data Table { frame_type: FrameType, count: Size = 0, bytes: List<u8> = [] }

// `payloads` has them end to end.
pub fn Table.of_rows(frame_type: FrameType, count: Size, payloads: [u8]) -> Table {
  size = frame_type.size
  bytes = List.filled_by(count * size, at => payloads[at % count * size + at / count])
  Table { frame_type, count, bytes }
}

pub fn Table.payloads(self) -> List<u8> {
  size = @frame_type.size
  List.filled_by(@bytes.size, at => @bytes[at % size * @count + at / size])
}

pub inline fn Table.column(self, index: Int) -> edit [u8] { @bytes.chunk(index, @count) }

pub spec fn Table.byte(self, index: Int, row: Int) -> u8 { @bytes.get(index * @count + row) else 0 }

// In how many rows two bytes differ.
pub spec fn Table.true_differences(self, index: Int, other: Int) -> Int {
  range_list(0, @count).count(row => @byte(index, row) != @byte(other, row))
}

// Frame i passed at times[i], and its payload is the next unused row of tables[order[i]].
// `torn_line` is the text of a last line that has no line feed, which isn't a frame.
pub data Recording {
  tables: List<Table> = [],
  order: List<u32> = [],
  times: List<Time> = [],
  torn_line: List<u8> = [],
}

// For each table, the positions of the frames that have its rows.
pub fn Recording.positions(self) -> List<List<u32>> {
  var positions = List.filled(@tables.size, List<u32>())
  for index, rows in @tables { positions[index].reserve_exact(rows.count) }
  for at, index in @order { positions[index].push(u32(at)) }
  positions
}

// The value of a byte that's the same in every row.
pub fn Table.constant_at(self, index: Int) -> u8? {
  claim if result is some(value) { @column(index) == repeated_byte(value, @count) }

  column = @column(index)
  if column.is_empty() or column[1..] != column[..column.size - 1] { return none }

  prove every row in 0..column.size { column[row] == column[0] }
  column[0]
}

pub simd fn count_differences(column: [u8], other: [u8]) -> Int {
  require other.size == column.size
  claim result == range_list(0, column.size).count(row => column[row] != other[row])

  var count = 0
  for row in 0..column.size { count += Int(column[row] != other[row]) }
  count
}
