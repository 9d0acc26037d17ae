import ./recording { FrameType, Table }

// A table whose rows are the payloads that `payload` gives for 0..count.
pub fn table_of(count: Size, payload: fn(Int) -> List<Int>) -> Table {
  var bytes = List<u8>()
  for row in 0..count { bytes.extend(payload(row).map(number => u8.wrap(number))) }
  Table { frame_type: FrameType { id: 1, size: bytes.size / count }, count, bytes }
}
