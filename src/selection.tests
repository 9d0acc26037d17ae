import random
import ./lines

fn ids_in(text: Str) -> List<u16>? { Ids.read(text).map(ids => ids.all.keys()) }

test ids_in {
  "0110"           => [0x110]
  "01aB,FFFF,01Ab" => [0x1ab, 0xffff]
  ""               => none
  "110"            => none
  "00110"          => none
  "0110,"          => none
  ",0110"          => none
  "0110, 120"      => none
  "+110"           => none
  "0x10"           => none
  "011G"           => none
}

test "a selection is the matching lines of the whole, wherever they are" (seed: Int) {
  var rng = random.new(seed), whole = List<u8>(), matching = List<u8>()
  start = [0, 99_999_990, Int.max_value() - 20][rng.below(3)]
  from = rng.between(0, 20)
  selection = Selection {
    from: if rng.below(3) > 0 { start + from } else { none },
    to: if rng.below(3) > 0 { start + rng.between(from, 20) } else { none },
    ids: if rng.below(2) > 0 { Ids { all: Set.of([u16(rng.below(4)), 2]) } } else { none },
  }

  for _ in 0..rng.below(200) {
    (time, id) = (start + rng.between(0, 20), u16(rng.below(3)))
    payload = rng.bytes([0, 3, 17][rng.below(3)])
    lines.put_line(edit whole, time, id, payload)
    if selection.from is some(least) and time < least { continue }
    if selection.to is some(most) and time > most { continue }
    if selection.ids is some(ids) and not ids.all.has(id) { continue }
    lines.put_line(edit matching, time, id, payload)
  }

  expect lines.format(selection.of(lines.parse(whole))) == matching
  expect selection.keeps_all(lines.parse(whole)) == (matching == whole)
}
