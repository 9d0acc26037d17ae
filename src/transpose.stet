// Turns payloads that lie end to end into a column for each of their bytes, and back.

const side = 16
type Tile = [[u8; side]; side]

// `rows` holds `count` payloads of `size` bytes. Any bytes after them are ignored.
pub simd fn to_columns(rows: [u8], count: Size, size: Size) -> List<u8> {
  var columns = List.filled(count * size, u8(0)), tile: Tile = [[0; side]; side]
  tiled = tiled_rows(count, size)
  for row in 0..tiled by side {
    for index in 0..size by side {
      var from = row * size + index, to = index * count + row
      for r in 0..side {
        bytes = rows[from..from + side]
        for k in 0..side { tile[r][k] = bytes[k] }
        from += size
      }

      flip(edit tile)
      for r in 0..side {
        if index + r < size {
          edit bytes = columns[to..to + side]
          for k in 0..side { bytes[k] = tile[r][k] }
          to += count
        }
      }
    }
  }

  for row in tiled..count {
    for index in 0..size { columns[index * count + row] = rows[row * size + index] }
  }

  columns
}

pub simd fn to_rows(columns: [u8], count: Size, size: Size, edit rows: [u8]) {
  var tile: Tile = [[0; side]; side]
  tiled = tiled_rows(count, size)
  for row in 0..tiled by side {
    // A payload's last tile spills into the next payload, so it has to be written first.
    for across in reverse 0..size.ceil_div(side) {
      index = across * side
      var from = index * count + row, to = row * size + index
      for r in 0..side {
        bytes = columns[from..from + side]
        for k in 0..side { tile[r][k] = bytes[k] }
        if index + r + 1 < size { from += count }
      }

      flip(edit tile)
      for r in 0..side {
        edit bytes = rows[to..to + side]
        for k in 0..side { bytes[k] = tile[r][k] }
        to += size
      }
    }
  }

  for row in tiled..count {
    for index in 0..size { rows[row * size + index] = columns[index * count + row] }
  }
}

// A tile may reach past its last payload, so the last few are left out.
fn tiled_rows(count: Size, size: Size) -> Int {
  if size == 0 { count } else { max(0, count - side.ceil_div(size)) / side * side }
}

// Four perfect shuffles swap each byte's row and column.
inline fn flip(edit tile: Tile) { tile = shuffled(shuffled(shuffled(shuffled(tile)))) }

inline fn shuffled(tile: Tile) -> Tile {
  var mixed: Tile = [[0; side]; side]
  for r in 0..8 {
    for k in 0..8 {
      mixed[2 * r][2 * k] = tile[r][k]
      mixed[2 * r][2 * k + 1] = tile[r + 8][k]
    }

    for k in 0..8 {
      mixed[2 * r + 1][2 * k] = tile[r][k + 8]
      mixed[2 * r + 1][2 * k + 1] = tile[r + 8][k + 8]
    }
  }

  mixed
}
