import random
import ./recording { Time }
import ./sample

// With few identifiers and sizes, a type often has several frames.
type FewIds = u16 where it < 3
type ShortPayload = List<u8> where it.size <= 3

test "any frames come back, with times in any order" (frames: List<(Time, FewIds, ShortPayload)>) {
  var text = List<u8>()
  for (time, id, payload) in frames { lines.put_line(edit text, time, id, payload) }
  expect lines.format(unpack(pack(lines.parse(text)).bytes)) == text
}

test "the earliest and latest times come back" {
  text = "9223372036854775807 0001\n0 0001\n0 0001\n9223372036854775807 0001\n".repeat(20)
  expect lines.format(unpack(pack(lines.parse(text)).bytes)) == text.bytes
}

test "time may run backward inside a cycle" {
  text = "0 0001\n0 0000\n0 0001\n1 0000\n0 0001\n"
  expect lines.format(unpack(pack(lines.parse(text)).bytes)) == text.bytes
}

test "the check before writing notices other frames" {
  packed = pack(lines.parse("5 0001 AA\n")).bytes
  expect not unpacks_to(packed, lines.parse(each("6 0001 AA\n", "5 0002 AA\n", "5 0001 AB\n", "")))
  expect not unpacks_to(packed[1..], lines.parse("5 0001 AA\n"))
}

test "a block that claims more frames than a block can hold is refused" {
  var packed: List<u8> = [1, 0, 0]
  wire.put_number(edit packed, 1 << 50)
  packed.grow_by(20, 0)
  expect unpack(packed) fails Malformed {}
}

fn plant_text(seed: Int, seconds: Size) -> List<u8> {
  var plant = sample.Plant(seed)
  plant.record(seconds)
}

fn packed_lines(text: [[u8]]) -> Packed {
  whole = concat([text.join("\n"), "\n"])
  packed = pack(lines.parse(whole))
  expect lines.format(unpack(packed.bytes)) == whole
  packed
}

test "a missed poll costs a few bytes, though its type's counters skip too" {
  text = plant_text(1, 3)
  all = text.lines()
  at = each(100..117)
  expect packed_lines(all[..at] + all[at + 1..]).bytes.size <= packed_lines(all).bytes.size + 10
}

test "frames whose check byte is wrong come back, and count as its exceptions" {
  var text = List<u8>(), rng = random.new(1)
  for i in 0..200 {
    var payload = rng.bytes(3)
    payload.push(payload[0] +% payload[1] +% payload[2] +% u8(i % 20 == 0))
    lines.put_line(edit text, 1_000 * i, 1, payload)
  }

  [kept] = packed_lines(text.lines()).types[0].rules else panic("expected one rule")
  expect kept.column.rule.pattern is :check(_) and kept.column.exceptions == 10
}

// How a byte of a generated payload is made.
type Recipe = fixed(u8) | counting(u8) | noise(u8) | wandering | sum_so_far | xor_of_last_two
type Recipes = List<Recipe> where it.size <= 8

test "payloads of any make-up come back" (recipes: Recipes, count: u8, seed: u8) {
  var text = List<u8>(), rng = random.new(seed), payload = List.filled(recipes.size, u8(0))
  for row in 0..Int(count) {
    for at, recipe in recipes {
      payload[at] = match recipe {
        :fixed(value) => value
        :counting(step) => payload[at] +% step
        :noise(bits) => u8(rng.below(256)) & bits
        :wandering => u8.wrap(Int(payload[at]) + rng.between(-1, 1))
        :sum_so_far => u8.wrap(payload[..at].sum(byte => Int(byte)))
        :xor_of_last_two => if at < 2 { 0 } else { payload[at - 1] ^ payload[at - 2] }
      }

      if rng.below(50) == 0 { payload[at] = u8(rng.below(256)) }
    }

    lines.put_line(edit text, 1_000 * row + rng.below(9), 1, payload)
  }

  expect lines.format(unpack(pack(lines.parse(text)).bytes)) == text
}

// Someone could give a damaged block the right checksum.
test "a damaged block is refused or decoded, and never panics" {
  packed = pack(lines.parse(concat([plant_text(1, 1), "7 07F0 AA\n"]))).bytes
  for at in 0..packed.size {
    expect unpack(packed[..at]) fails Malformed {}
    for change in [0x01, 0x02, 0x04, 0x08, 0x10, 0x20, 0x40, 0x80, 0xff] {
      var damaged = copy packed
      damaged[at] ^= u8(change)
      frames = unpack(damaged) catch _ { continue }
      expect lines.format(frames).count(byte => byte == '\n') == frames.times.size
    }
  }
}
