import random

test "each byte goes to its column, and back" {
  (count, size) = (each(0, 1, 16, 17, 32, 33, 70), each(0, 1, 2, 3, 5, 8, 15, 16, 17, 32, 40))
  stride = Int(stride_for(size))
  var rng = random.new(1), restored = List.filled(count * stride, u8(0))
  rows = rng.bytes(count * stride)
  found = to_table(FrameType { id: 1, size }, count, rows)
  expect found.bytes == List.filled_by(count * size, at => rows[at % count * stride + at / count])

  to_rows(found, edit restored)
  expect restored.size.all_below(at => at % stride >= size or restored[at] == rows[at])
}
