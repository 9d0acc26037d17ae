import ./recording { Time }

// With few identifiers and sizes, a type often has several frames.
type FewIds = u16 where it < 3
type ShortPayload = List<u8> where it.size <= 3

test "any frames come back, with times in any order" (frames: List<(Time, FewIds, ShortPayload)>) {
  var text = List<u8>()
  for (time, id, payload) in frames { lines.put_line(edit text, time, id, payload) }
  expect lines.format(unpack(pack(lines.parse(text)).bytes)) == text
}

test "the earliest and latest times come back" {
  text = "9223372036854775807 0001\n0 0001\n0 0001\n9223372036854775807 0001\n".repeat(20)
  expect lines.format(unpack(pack(lines.parse(text)).bytes)) == text.bytes
}

test "time may run backward inside a cycle" {
  text = "0 0001\n0 0000\n0 0001\n1 0000\n0 0001\n"
  expect lines.format(unpack(pack(lines.parse(text)).bytes)) == text.bytes
}

test "the check before writing notices other frames" {
  packed = pack(lines.parse("5 0001 AA\n")).bytes
  expect not unpacks_to(packed, lines.parse(each("6 0001 AA\n", "5 0002 AA\n", "5 0001 AB\n", "")))
  expect not unpacks_to(packed[1..], lines.parse("5 0001 AA\n"))
}

test "a block that claims more frames than a block can hold is refused" {
  var packed: List<u8> = [1, 0, 0]
  wire.put_number(edit packed, 1 << 50)
  packed.grow_by(20, 0)
  expect unpack(packed) fails Malformed {}
}
