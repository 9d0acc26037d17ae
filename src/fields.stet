// A field is a run of bits that has the same place in each payload of a type.
import ./recording { Table }

pub const max_bytes = 4

pub type ByteOrder = little | big
pub type Shift = Int where 0 <= it < 8
pub type Width = Int where 1 <= it <= 8 * max_bytes

// Read the bytes from `first` on as a number. The field is `width` bits of it, from bit `shift` up.
pub data Field { first: u8, order: ByteOrder, shift: Shift, width: Width }

pub fn byte(index: Int) -> Field { word(index, 1, :little) }

pub fn word(first: Int, byte_count: Int, order: ByteOrder) -> Field {
  claim every at: Size {
    result.has(at) == (8 * first <= at < 8 * (first + byte_count))
  }

  Field { first: u8(first), order, shift: 0, width: 8 * byte_count }
}

pub fn Field.byte_count(self) -> Int { (@shift + @width + 7) / 8 }
pub fn Field.end(self) -> Int { Int(@first) + @byte_count() }
pub fn Field.mask(self) -> u64 { (u64(1) << @width) - 1 }

// Claims number a payload's bits so that bit b of byte i is 8i + b. This is which of the field's
// bits that is, from 0 for its lowest, if it's one of them.
pub spec fn Field.rank_of(self, at: Int) -> Int {
  place = if @order is :little { at / 8 - @first } else { @end() - 1 - at / 8 }
  8 * place + at % 8 - @shift
}

pub spec fn Field.has(self, at: Int) -> Bool { 0 <= at and 0 <= @rank_of(at) < @width }

pub spec fn Field.overlaps(self, other: Field) -> Bool {
  any at: Size { @has(at) and other.has(at) }
}

// `bits` has a set of bits for each byte of a payload.
pub spec fn is_set(bits: [u8], at: Int) -> Bool {
  0 <= at < 8 * bits.size and byte_has(bits[at / 8], at % 8)
}

pub spec fn byte_has(bits: u8, bit: Int) -> Bool { 0 <= bit < 8 and (bits >> bit) & 1 == 1 }

pub proof fn same_bits_make_same_byte(a: u8, b: u8) {
  require every bit in 0..8 { byte_has(a, bit) == byte_has(b, bit) }
  claim a == b by bits
}

// Where one of the field's bytes is in the payload. Place 0 is the least significant.
pub fn Field.byte_at(self, place: Int) -> Int {
  if @order is :little { Int(@first) + place } else { @end() - 1 - place }
}

// Which bits of that byte are the field's.
pub fn Field.bits_at(self, place: Int) -> u8 {
  claim every bit in 0..8 {
    byte_has(result, bit) == (0 <= 8 * place + bit - @shift < @width)
  }

  u8.wrap((@mask() << @shift) >> (8 * place))
}

// The field's bits low..high, as a field. The same bits give an equal field whatever they're from.
pub fn Field.part(self, low: Int, high: Int) -> Field {
  require 0 <= low < high <= @width
  claim every at: Size { result.has(at) == (low <= @rank_of(at) < high) }
  claim result.width == high - low

  low_byte = @byte_at((@shift + low) / 8)
  high_byte = @byte_at((@shift + high - 1) / 8)
  Field {
    first: u8(min(low_byte, high_byte)),
    order: if low_byte == high_byte { :little } else { @order },
    shift: (@shift + low) % 8,
    width: high - low,
  }
}

// The field with `more` bits below its lowest, if a word in that order, in a payload of `size`
// bytes, has them all.
pub fn Field.extended_down(self, more: Int, order: ByteOrder, size: Int) -> Field? {
  more_bytes = (more - @shift).ceil_div(8)
  byte_count = @byte_count() + more_bytes
  first = if order is :little { @first - more_bytes } else { Int(@first) }
  if first < 0 or first + byte_count > size or byte_count > max_bytes { return none }
  if @byte_count() > 1 and order != @order { return none }

  low = 8 * more_bytes + @shift - more
  word(first, byte_count, order).part(low, low + more + @width)
}

pub fn Field.is_within(self, bits: [u8]) -> Bool {
  claim if result {
    every at: Size {
      if @has(at) { is_set(bits, at) }
    }
  }

  for place in 0..@byte_count() {
    invariant every at: Size {
      if @has(at) and @rank_of(at) + @shift < 8 * place { is_set(bits, at) }
    }

    if @bits_at(place) & ~bits[@byte_at(place)] != 0 { return false }
    prove every bit in 0..8 {
      if byte_has(@bits_at(place), bit) { byte_has(bits[@byte_at(place)], bit) }
    }
  }

  true
}

pub fn Field.add_to(self, edit bits: [u8]) {
  claim bits.size == old bits.size
  claim every at: Size { is_set(bits, at) == (is_set(old bits, at) or @has(at)) }

  for place in 0..@byte_count() {
    invariant bits.size == old bits.size
    invariant every at: Size {
      is_set(bits, at) == (is_set(old bits, at) or (@has(at) and @rank_of(at) + @shift < 8 * place))
    }

    bits[@byte_at(place)] |= @bits_at(place)
  }
}

pub fn Field.remove_from(self, edit bits: [u8]) {
  claim bits.size == old bits.size
  claim every at: Size { is_set(bits, at) == (is_set(old bits, at) and not @has(at)) }

  for place in 0..@byte_count() {
    invariant bits.size == old bits.size
    invariant every at: Size {
      is_set(bits, at)
        == (is_set(old bits, at) and not (@has(at) and @rank_of(at) + @shift < 8 * place))
    }

    bits[@byte_at(place)] &= ~@bits_at(place)
  }
}

pub fn Field.values(self, rows: Table) -> List<u32> {
  var values = List<u32>()
  @append_values(rows, edit values)
  values
}

pub simd fn Field.append_values(self, rows: Table, edit values: List<u32>) {
  (shift, mask) = (@shift, u32(@mask()))
  values.reserve_exact(rows.count)
  low = rows.column(@byte_at(0))
  if @byte_count() == 1 {
    for byte in low { values.push((u32(byte) >> shift) & mask) }
    return
  }

  second = rows.column(@byte_at(1))[..low.size]
  if @byte_count() == 2 {
    for row in 0..low.size {
      values.push(((u32(low[row]) | (u32(second[row]) << 8)) >> shift) & mask)
    }

    return
  }

  // With three bytes, the mask drops the repeat of the third.
  third = rows.column(@byte_at(2))[..low.size]
  top = rows.column(@byte_at(@byte_count() - 1))[..low.size]
  for row in 0..low.size {
    number =
      u32(low[row]) | (u32(second[row]) << 8) | (u32(third[row]) << 16) | (u32(top[row]) << 24)
    values.push((number >> shift) & mask)
  }
}

// Fills in the field, whose bits have to be zero so far.
pub simd fn Field.fill(self, edit rows: Table, values: [u32]) {
  shift = @shift
  for place in 0..@byte_count() {
    edit column = rows.column(@byte_at(place))[..values.size]
    down = (8 * place) & 31
    for row in 0..values.size { column[row] |= u8.wrap((values[row] <<% shift) >> down) }
  }
}
