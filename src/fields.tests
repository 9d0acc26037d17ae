import ./helpers { table_of }

test "a field is read in either byte order" {
  rows = table_of(1, _ => [0x12, 0x34, 0x56])
  expect word(1, 2, :big).values(rows) == [0x3456]
  expect word(1, 2, :little).values(rows) == [0x5634]
  expect word(0, 3, :big).part(12, 24).values(rows) == [0x123]
  expect word(0, 3, :little).part(12, 24).values(rows) == [0x563]
  expect word(0, 3, :big).part(0, 8) == byte(2)
}

test "the two parts of a word fill it exactly" {
  whole = word(0, 4, each(ByteOrder.all))
  cut = each(1..32)
  rows = table_of(3, i => [0x9d * i, 0xff, 0x37 + i, 0xc1 - i])
  var rebuilt = table_of(3, _ => [0, 0, 0, 0])
  for part in [whole.part(0, cut), whole.part(cut, 32)] {
    part.fill(edit rebuilt, part.values(rows))
  }

  expect rebuilt == rows
}
