// A stretch of bus traffic in memory. Payloads are grouped by frame type, since rules are found
// and applied for one type at a time.

pub const max_payload_size = 255

// Microseconds from any starting point.
pub type Time = Int where it >= 0
pub type PayloadSize = Int where 0 <= it <= max_payload_size

// A request and its reply often share an identifier, so the size is part of the type.
pub data FrameType { id: u16, size: PayloadSize }

// A number that's different for each type, and sorts types by identifier and then by size.
pub fn FrameType.key(self) -> Int { Int(@id) * (max_payload_size + 1) + @size }

// The payloads of one type's frames, end to end. Each frame is a row.
pub data Table { frame_type: FrameType, count: Size = 0, bytes: List<u8> = [] }

pub fn Table.at(self, index: Size) -> [u8] {
  size = @frame_type.size
  @bytes[index * size..(index + 1) * size]
}

// Frame i passed at times[i], and its payload is the next unused row of tables[order[i]].
pub data Recording { tables: List<Table> = [], order: List<u32> = [], times: List<Time> = [] }
