// Turns rows of payload bytes into columns and back, sixteen rows at a time.
import ./recording { FrameType, PayloadSize, Table }

const side = 16

// Rows are padded to this size, so that whole vectors hold them.
pub fn stride_for(size: PayloadSize) -> u16 {
  u16(if size > side { size.round_up(side) } else { 1 << (max(size, 1) - 1).bit_width() })
}

pub simd fn to_table(frame_type: FrameType, count: Size, rows: [u8]) -> Table {
  (size, stride) = (frame_type.size, Int(stride_for(frame_type.size)))
  var columns = List.filled(count * size, u8(0))
  match stride {
    1 => columns.copy_from(rows[..columns.size])
    2 => split_tiles<2>(rows, count, size, stride, edit columns)
    4 => split_tiles<4>(rows, count, size, stride, edit columns)
    8 => split_tiles<8>(rows, count, size, stride, edit columns)
    else => split_tiles<side>(rows, count, size, stride, edit columns)
  }

  for row in count / side * side..count {
    for index in 0..size { columns[index * count + row] = rows[row * stride + index] }
  }

  Table { frame_type, count, bytes: columns }
}

// What it leaves in the padding is of no use.
pub simd fn to_rows(from: Table, edit rows: [u8]) {
  (columns, count, size) = (from.bytes[..], from.count, from.frame_type.size)
  stride = Int(stride_for(size))
  match stride {
    1 => rows[..columns.size].copy_from(columns)
    2 => join_tiles<2>(columns, count, size, stride, edit rows)
    4 => join_tiles<4>(columns, count, size, stride, edit rows)
    8 => join_tiles<8>(columns, count, size, stride, edit rows)
    else => join_tiles<side>(columns, count, size, stride, edit rows)
  }

  for row in count / side * side..count {
    for index in 0..size { rows[row * stride + index] = columns[index * count + row] }
  }
}

// A tile is n columns of sixteen rows. A perfect shuffle turns the bits of each byte's position one
// place to the left, so four of them take a tile from rows to columns, and log2(n) take it back.
inline fn split_tiles<n>(
  rows: [u8],
  count: Size,
  size: PayloadSize,
  stride: Int,
  edit columns: [u8],
) {
  var tile = [[u8(0); side]; n]
  for row in 0..count / side * side by side {
    for index in 0..size by n {
      var from = row * stride + index, to = index * count + row
      for r in 0..n {
        bytes = rows[from..from + side]
        for k in 0..side { tile[r][k] = bytes[k] }
        from += max(stride, side)
      }

      tile = shuffled(shuffled(shuffled(shuffled(tile))))
      for r in 0..n {
        if index + r < size {
          edit bytes = columns[to..to + side]
          for k in 0..side { bytes[k] = tile[r][k] }
          to += count
        }
      }
    }
  }
}

inline fn join_tiles<n>(
  columns: [u8],
  count: Size,
  size: PayloadSize,
  stride: Int,
  edit rows: [u8],
) {
  var tile = [[u8(0); side]; n]
  for row in 0..count / side * side by side {
    for index in 0..size by n {
      var from = index * count + row, to = row * stride + index
      for r in 0..n {
        bytes = columns[from..from + side]
        for k in 0..side { tile[r][k] = bytes[k] }
        if index + r + 1 < size { from += count }
      }

      tile = shuffled(tile)
      if n > 2 { tile = shuffled(tile) }
      if n > 4 { tile = shuffled(tile) }
      if n > 8 { tile = shuffled(tile) }
      for r in 0..n {
        edit bytes = rows[to..to + side]
        for k in 0..side { bytes[k] = tile[r][k] }
        to += max(stride, side)
      }
    }
  }
}

inline fn shuffled<n>(tile: [[u8; side]; n]) -> [[u8; side]; n] {
  var mixed = [[u8(0); side]; n]
  for r in 0..n / 2 {
    for k in 0..8 {
      mixed[2 * r][2 * k] = tile[r][k]
      mixed[2 * r][2 * k + 1] = tile[r + n / 2][k]
    }

    for k in 0..8 {
      mixed[2 * r + 1][2 * k] = tile[r][k + 8]
      mixed[2 * r + 1][2 * k + 1] = tile[r + n / 2][k + 8]
    }
  }

  mixed
}
