import random

test "each byte goes to its column, and back" {
  (count, size) = (each(0, 1, 16, 17, 32, 33, 70), each(0, 1, 2, 15, 16, 17, 32, 40))
  var rng = random.new(1), restored = List.filled(count * size, u8(0))
  rows = rng.bytes(count * size)
  columns = to_columns(rows, count, size)
  expect columns == List.filled_by(rows.size, at => rows[at % count * size + at / count])

  to_rows(columns, count, size, edit restored)
  expect restored == rows
}
