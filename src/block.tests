import random
import ./fields { ByteOrder }
import ./helpers { bytes_of, pack_alone, rounded_text, sealed, table_of }
import ./recording { Time }
import ./rules { Checksum, Counter }
import ./sample

// With few identifiers and sizes, a type often has several frames.
type FewIds = u16 where it < 3
type ShortPayload = List<u8> where it.size <= 3

test "any frames come back, with times in any order" (frames: List<(Time, FewIds, ShortPayload)>) {
  var text = List<u8>()
  for (time, id, payload) in frames { lines.put_line(edit text, time, id, payload) }
  expect lines.format(unpack(pack_alone(lines.parse(text)).bytes)) == text
}

test "any frames come back if most of their times are rounded" (seed: Int) {
  var rng = random.new(seed), text = List<u8>()
  (tick, lap, gap) =
    ([10, 100, 1_000][rng.below(3)], rng.between(1, 4), rng.below(1 << rng.below(44)))
  (jitter, one_in) = (1 << rng.below(14), 1 << rng.between(1, 9))
  var time = i128([0, Int.max_value() - 100 * gap][rng.below(2)])
  for poll in 0..rng.below(400) {
    time += if rng.below(one_in) == 0 { rng.between(-1_000, 1_000) << rng.below(53) } else { gap }
    logged = Int(min(max(time + rng.below(jitter), 0), Int.max_value()))
    id = if rng.below(one_in) == 0 { rng.below(5) } else { poll % lap }
    lines.put_line(
      edit text,
      logged - if rng.below(one_in) == 0 { 0 } else { logged % tick },
      u16(id),
      [],
    )
  }

  expect lines.format(unpack(pack_alone(lines.parse(text)).bytes)) == text
}

test "the earliest and latest times come back" {
  text = "9223372036854775807 0001\n0 0001\n0 0001\n9223372036854775807 0001\n".repeat(20)
  expect lines.format(unpack(pack_alone(lines.parse(text)).bytes)) == text.bytes
}

test "time may run backward inside a cycle" {
  text = "0 0001\n0 0000\n0 0001\n1 0000\n0 0001\n"
  expect lines.format(unpack(pack_alone(lines.parse(text)).bytes)) == text.bytes
}

fn fingerprint_of(text: Str) -> Fingerprint {
  var found = Fingerprint {}
  found.add(text)
  found
}

test "the check before writing notices other frames, and text that was read or printed wrongly" {
  (text, other) = ("5 0001 AA\n", each("6 0001 AA\n", "5 0002 AA\n", "5 0001 AB\n", ""))
  packed = pack_alone(lines.parse(text)).bytes
  expect unpacks_to(packed, lines.parse(text), fingerprint_of(text))
  expect not unpacks_to(packed, lines.parse(other), fingerprint_of(text))
  expect not unpacks_to(packed, lines.parse(text), fingerprint_of(other))
  expect not unpacks_to(packed[1..], lines.parse(text), fingerprint_of(text))
}

test "a block that claims more frames than a block can hold is refused" {
  var packed: List<u8> = [1, 0, 0]
  wire.put_number(edit packed, 1 << 50)
  packed.grow_by(20, 0)
  expect unpack(packed) fails Malformed {}
}

test "a block whose torn line couldn't have been packed is refused" {
  var packed = pack_alone(lines.parse("5 0001\n")).bytes
  wire.put_bytes(edit packed, each("", "6 0001\n", "x"))
  expect unpack(packed) fails Malformed {}
}

fn plant_text(seed: Int, seconds: Size) -> List<u8> {
  var plant = sample.Plant(seed)
  plant.record(seconds)
}

fn packed_lines(text: [[u8]]) -> Packed {
  whole = concat([text.join("\n"), "\n"])
  packed = pack_alone(lines.parse(whole))
  expect lines.format(unpack(packed.bytes)) == whole
  packed
}

test "a missed poll costs a few bytes, though its type's counters skip too" {
  text = plant_text(1, 3)
  all = text.lines()
  at = each(100..117)
  expect packed_lines(all[..at] + all[at + 1..]).bytes.size <= packed_lines(all).bytes.size + 10
}

test "frames whose check byte is wrong come back, and count as its exceptions" {
  var text = List<u8>(), rng = random.new(1)
  for i in 0..200 {
    var payload = rng.bytes(3)
    payload.push(payload[0] +% payload[1] +% payload[2] +% u8(i % 20 == 0))
    lines.put_line(edit text, 1_000 * i, 1, payload)
  }

  [kept] = packed_lines(text.lines()).types[0].rules else panic("expected one rule")
  expect kept.column.rule.pattern is :check(_) and kept.column.exceptions == 10
}

// How a byte of a generated payload is made.
type Recipe = fixed(u8) | counting(u8) | noise(u8) | wandering | sum_so_far | xor_of_last_two
type Recipes = List<Recipe> where it.size <= 8

test "payloads of any make-up come back" (recipes: Recipes, count: u8, seed: u8) {
  var text = List<u8>(), rng = random.new(seed), payload = List.filled(recipes.size, u8(0))
  for row in 0..Int(count) {
    for at, recipe in recipes {
      payload[at] = match recipe {
        :fixed(value) => value
        :counting(step) => payload[at] +% step
        :noise(bits) => u8(rng.below(256)) & bits
        :wandering => u8.wrap(Int(payload[at]) + rng.between(-1, 1))
        :sum_so_far => u8.wrap(payload[..at].sum(byte => Int(byte)))
        :xor_of_last_two => if at < 2 { 0 } else { payload[at - 1] ^ payload[at - 2] }
      }

      if rng.below(50) == 0 { payload[at] = u8(rng.below(256)) }
    }

    lines.put_line(edit text, 1_000 * row + rng.below(9), 1, payload)
  }

  expect lines.format(unpack(pack_alone(lines.parse(text)).bytes)) == text
}

// Someone could give a damaged block the right checksum.
test "a damaged block is refused or decoded, and never panics" {
  // A block that has lost just its torn line is another good one, which only the checksum shows.
  whole_lines = rounded_text.strip_suffix("1171000") else panic("that's its torn line")
  text = each(concat([plant_text(1, 1), "7 07F0 AA\n"]), copy whole_lines)
  packed = pack_alone(lines.parse(text)).bytes
  for at in 0..packed.size {
    expect unpack(packed[..at]) fails Malformed {}
    for change in [0x01, 0x02, 0x04, 0x08, 0x10, 0x20, 0x40, 0x80, 0xff] {
      var damaged = copy packed
      damaged[at] ^= u8(change)
      frames = unpack(damaged) catch _ { continue }
      expect lines.format(frames).count(byte => byte == '\n') == frames.times.size
    }
  }
}

// A device's payload is one number, in either byte order, with a counter somewhere in the middle.
// On each side of the counter is a constant, a reading or noise.
data Device { size: Int, order: ByteOrder, shift: Int, width: Int, counter: Counter }

// What can happen to a counter in place of its step.
type Upset = missed_poll | repeat | reset | any_value

type Neighbor = zero | constant | reading | noise

fn draw_device(edit rng: random.Rng, max_width: Int) -> Device {
  width = rng.between(3, max_width)
  shift = 8 + if rng.below(2) == 0 { 0 } else { rng.below(min(8, 33 - width)) }
  values = 1 << width
  modulus = if rng.below(2) == 0 { values } else { rng.between(values / 2 + 1, values) }
  low = if rng.below(2) == 0 { 0 } else { rng.between(0, values - modulus) }

  // An odd step, up or down, that passes through all of the counter's values.
  var pace = 2 * rng.below(min(4, modulus / 4)) + 1
  if pace.gcd(modulus) > 1 { pace = 1 }
  step = if rng.below(2) == 0 { pace } else { modulus - pace }
  Device {
    size: (shift + width + 15) / 8,
    order: ByteOrder.all[rng.below(2)],
    shift,
    width,
    counter: Counter { step: u32(step), low: u32(low), high: u32(low + modulus - 1) },
  }
}

fn Device.payload(self, number: Int) -> List<Int> { bytes_of(number, @size, @order) }

// The rules that are kept for frames in which the counter takes these values.
fn Device.rules_for(self, edit rng: random.Rng, values: [Int], sides: [Neighbor; 2]) -> List<Kept> {
  widths = [@shift, 8 * @size - @shift - @width]
  var beside = [0, 0]
  rows = table_of(values.size, row => {
    for i, side in sides {
      if side is :noise or (row == 0 and side is not :zero) {
        beside[i] = rng.below(1 << widths[i])
      }

      if side is :reading and rng.below(30) == 0 {
        beside[i] = (beside[i] + rng.between(-2, 2)).floor_mod(1 << widths[i])
      }
    }

    @payload(beside[0] | (values[row] << @shift) | (beside[1] << (@shift + @width)))
  })

  var known = Constants()
  discover(rows, edit known)
}

// Whether the rule covers that bit of the counter.
fn Device.has_bit_under(self, kept: Kept, bit: Int) -> Bool {
  field = kept.column.rule.field
  marked = @payload(1 << (@shift + bit))
  any place in 0..field.byte_count() { marked[field.byte_at(place)] & field.bits_at(place) != 0 }
}

// The counter's values, with an upset in place of every so many steps.
fn Device.counts(self, edit rng: random.Rng, frames: Int, upset: Upset, one_in: Int) -> List<Int> {
  (step, modulus) = (Int(@counter.step), @counter.modulus())
  var count = rng.below(modulus)
  List.filled_by(frames, row => {
    count = if row == 0 or row % one_in != 0 {
      (count + step) % modulus
    } else {
      match upset {
        :missed_poll => (count + 2 * step) % modulus
        :repeat => count
        :reset => 0
        :any_value => rng.below(modulus)
      }
    }

    count + @counter.low
  })
}

test "a field that takes one step nine times in ten never counts under a slow rule" (
  seed: Int,
  sides: [Neighbor; 2],
  upset: Upset,
) {
  var rng = random.new(seed)
  device = draw_device(edit rng, 32)
  one_in = [10, 11, 100, 1_000][rng.below(4)]
  frames = rng.between(payloads.min_frames, 700)
  values = device.counts(edit rng, frames, upset, one_in)
  for kept in device.rules_for(edit rng, values, sides) {
    if kept.column.rule.pattern is :slow { expect not device.has_bit_under(kept, 0) }
  }
}

test "a counter that wraps often is kept whole, and apart from the bytes beside it" (
  seed: Int,
  sides: [Neighbor; 2],
) {
  var rng = random.new(seed)
  device = draw_device(edit rng, 10)
  one_in = rng.between(10, 1_000)
  frames = max(400, 6 * device.counter.modulus())
  values = device.counts(edit rng, frames, each(Upset.missed_poll, Upset.repeat), one_in)
  found = device.rules_for(edit rng, values, sides).filter(kept => device.has_bit_under(kept, 0))

  expect found.size == 1
  column = found[0].column
  expect column.rule.pattern is :counter(_)
  expect device.width.all_below(bit => device.has_bit_under(found[0], bit))
  expect column.rule.field.byte_count() == (device.shift % 8 + device.width).ceil_div(8)
}

// One to four whole bytes. It counts by `step`, or if that's 0, wanders now and then.
data Word { size: Int, order: ByteOrder, step: Int, value: Int }

fn draw_word(edit rng: random.Rng) -> Word {
  size = rng.between(1, 4)
  values = 1 << (8 * size)
  pace = [0, 0, 1, rng.between(1, 20), rng.between(1, 1_000), rng.below(values)][rng.below(6)]
  Word {
    size,
    order: ByteOrder.all[rng.below(2)],
    step: (if rng.below(3) == 0 { -pace } else { pace }).floor_mod(values),
    value: rng.below(values),
  }
}

test "counters of any step, side by side and under a check byte, aren't under slow rules" (
  seed: Int,
  checksum: Checksum?,
) {
  var rng = random.new(seed)
  var words = List.filled_by(rng.between(1, 4), _ => draw_word(edit rng))
  one_missed_in = [10, 11, 30, 1_000][rng.below(4)]
  rows = table_of(rng.between(payloads.min_frames, 700), row => {
    var payload = List<Int>()
    for edit word in words {
      word.value += word.step * if row % one_missed_in == 0 { 2 } else { 1 }
      if word.step == 0 and rng.below(20) == 0 { word.value += rng.between(-3, 3) }
      payload.extend(bytes_of(word.value, word.size, word.order))
    }

    if checksum is some(kind) { sealed(payload, kind, 0) } else { payload }
  })

  var known = Constants(), not_slow = List.filled(rows.frame_type.size, u8.max_value()), first = 0
  for kept in discover(rows, edit known) {
    if kept.column.rule.pattern is :slow { kept.column.rule.field.remove_from(edit not_slow) }
  }

  for word in words {
    if word.step != 0 {
      lowest = word.step.trailing_zeros()
      expect fields.word(first, word.size, word.order).part(lowest, lowest + 1).is_within(not_slow)
    }

    first += word.size
  }
}

// Two counters side by side, with these sizes in bytes. The second is `lead` ahead of the first.
data CounterPair { step: Int, start: Int, lead: Int, sizes: (Int, Int), frames: Size }

fn draw_counter_pair(edit rng: random.Rng) -> CounterPair {
  step = [1, -1, 10, 100, 1_000, 2 * rng.below(2_500) + 1][rng.below(6)]
  start = rng.below(2) * rng.below(1 << 32)
  lead = [0, 5, 256, 1_000, rng.below(1 << 32)][rng.below(5)]
  sizes = (rng.between(1, 4), rng.between(1, 4))
  CounterPair { step, start, lead, sizes, frames: rng.between(600, 2_000) }
}

// With a checksum, they're followed by a byte of noise, and then by the check.
fn expect_two_counters(
  pair: CounterPair,
  order: ByteOrder,
  checksum: Checksum? = none,
  noise_seed: Int = 1,
) {
  CounterPair { step, start, lead, sizes: (first_size, second_size), frames } = pair
  var rng = random.new(noise_seed)
  rows = table_of(frames, row => {
    count = start + step * row
    payload = bytes_of(count, first_size, order) + bytes_of(count + lead, second_size, order)
    if checksum is some(kind) { sealed(payload + [rng.below(256)], kind, 0) } else { payload }
  })

  var known = Constants(), uncounted = List.filled(rows.frame_type.size, u8.max_value())
  for kept in discover(rows, edit known) {
    Rule { field, pattern } = kept.column.rule
    if pattern is :counter(_) { field.remove_from(edit uncounted) }
    if pattern is :counter(_) | :check(_) { expect kept.column.exceptions == 0 }
  }

  for index in 0..first_size + second_size {
    column = rows.column(index)
    expect column.all(byte => (byte ^ column[0]) & uncounted[index] == 0)
  }
}

test "counters with the same step have all the bits that they change, and no faults" (
  seed: Int,
  order: ByteOrder,
  checksum: Checksum?,
) {
  var rng = random.new(seed)
  expect_two_counters(draw_counter_pair(edit rng), order, checksum, noise_seed: seed)
}

test "an XOR over two equal counters covers a top byte that only changes once" {
  pair = CounterPair { step: -1, start: 0, lead: 0, sizes: (2, 3), frames: 671 }
  expect_two_counters(pair, :big, :xor)
}

test "a counter's low byte isn't a sum because a quiet byte happens to equal its lead" {
  (step, start, lead, sizes, frames, order) = each(
    (1_000, 0, 2_135_024_255, (2, 4), 1_062, ByteOrder.big),
    (-1, 0, 1_216_521_674, (1, 4), 777, ByteOrder.big),
    (479, 4_220_036_737, 5, (4, 2), 1_712, ByteOrder.little),
  )

  expect_two_counters(CounterPair { step, start, lead, sizes, frames }, order)
}

test "a counter doesn't take a neighbor's top byte for its lowest" {
  (step, start, lead, sizes, frames, order) = each(
    (4_161, 0, 5, (4, 3), 1_960, ByteOrder.big),
    (3_463, 3_640_406_284, 5, (2, 3), 818, ByteOrder.big),
    (2_731, 0, 256, (3, 2), 617, ByteOrder.little),
  )

  expect_two_counters(CounterPair { step, start, lead, sizes, frames }, order)
}
