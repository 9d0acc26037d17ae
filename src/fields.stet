// A field is a run of bits that has the same place in each payload of a type.
part proofs/fields

import ./recording { Table }

pub const max_bytes = 4

pub type ByteOrder = little | big
pub type Shift = Int where 0 <= it < 8
pub type Width = Int where 1 <= it <= 8 * max_bytes

// Read the bytes from `first` on as a number. The field is `width` bits of it, from bit `shift` up.
pub data Field { first: u8, order: ByteOrder, shift: Shift, width: Width }

pub fn byte(index: Int) -> Field { word(index, 1, :little) }

pub fn word(first: Int, byte_count: Int, order: ByteOrder) -> Field {
  claim every at: Size {
    result.has(at) == (8 * first <= at < 8 * (first + byte_count))
  }

  Field { first: u8(first), order, shift: 0, width: 8 * byte_count }
}

pub fn Field.byte_count(self) -> Int { (@shift + @width + 7) / 8 }
pub fn Field.end(self) -> Int { Int(@first) + @byte_count() }
pub fn Field.has_byte(self, index: Int) -> Bool { @first <= index < @end() }
pub fn Field.mask(self) -> u64 { (u64(1) << @width) - 1 }

// Claims number a payload's bits so that bit b of byte i is 8i + b. This is which of the field's
// bits that is, from 0 for its lowest, if it's one of them.
pub spec fn Field.rank_of(self, at: Int) -> Int {
  place = if @order is :little { at / 8 - @first } else { @end() - 1 - at / 8 }
  8 * place + at % 8 - @shift
}

pub spec fn Field.has(self, at: Int) -> Bool { 0 <= at and 0 <= @rank_of(at) < @width }

pub spec fn Field.overlaps(self, other: Field) -> Bool {
  any at: Size { @has(at) and other.has(at) }
}

// `bits` has a set of bits for each byte of a payload.
pub spec fn is_set(bits: [u8], at: Int) -> Bool {
  0 <= at < 8 * bits.size and byte_has(bits[at / 8], at % 8)
}

pub spec fn byte_has(bits: u8, bit: Int) -> Bool { 0 <= bit < 8 and (bits >> bit) & 1 == 1 }

// Where one of the field's bytes is in the payload. Place 0 is the least significant.
pub fn Field.byte_at(self, place: Int) -> Int {
  if @order is :little { Int(@first) + place } else { @end() - 1 - place }
}

// Which bits of that byte are the field's.
pub fn Field.bits_at(self, place: Int) -> u8 {
  claim every bit in 0..8 {
    byte_has(result, bit) == (0 <= 8 * place + bit - @shift < @width)
  }

  u8.wrap((@mask() << @shift) >> (8 * place))
}

// The field's bits low..high, as a field. The same bits give an equal field whatever they're from.
pub fn Field.part(self, low: Int, high: Int) -> Field {
  require 0 <= low < high <= @width
  claim every at: Size { result.has(at) == (low <= @rank_of(at) < high) }
  claim result.width == high - low

  low_byte = @byte_at((@shift + low) / 8)
  high_byte = @byte_at((@shift + high - 1) / 8)
  Field {
    first: u8(min(low_byte, high_byte)),
    order: if low_byte == high_byte { :little } else { @order },
    shift: (@shift + low) % 8,
    width: high - low,
  }
}

// The field with `more` bits below its lowest, if a word in that order, in a payload of `size`
// bytes, has them all.
pub fn Field.extended_down(self, more: Int, order: ByteOrder, size: Int) -> Field? {
  more_bytes = (more - @shift).ceil_div(8)
  byte_count = @byte_count() + more_bytes
  first = if order is :little { @first - more_bytes } else { Int(@first) }
  if first < 0 or first + byte_count > size or byte_count > max_bytes { return none }
  if @byte_count() > 1 and order != @order { return none }

  low = 8 * more_bytes + @shift - more
  word(first, byte_count, order).part(low, low + more + @width)
}

pub fn Field.is_within(self, bits: [u8]) -> Bool {
  claim if result {
    every at: Size {
      if @has(at) { is_set(bits, at) }
    }
  }

  for place in 0..@byte_count() {
    invariant every at: Size {
      if @has(at) and @rank_of(at) + @shift < 8 * place { is_set(bits, at) }
    }

    if @bits_at(place) & ~bits[@byte_at(place)] != 0 { return false }
  }

  true
}

pub fn Field.add_to(self, edit bits: [u8]) {
  claim bits.size == old bits.size
  claim every at: Size { is_set(bits, at) == (is_set(old bits, at) or @has(at)) }

  for place in 0..@byte_count() {
    invariant every at: Size {
      is_set(bits, at) == (is_set(old bits, at) or (@has(at) and @rank_of(at) + @shift < 8 * place))
    }

    bits[@byte_at(place)] |= @bits_at(place)
  }
}

pub fn Field.remove_from(self, edit bits: [u8]) {
  claim bits.size == old bits.size
  claim every at: Size { is_set(bits, at) == (is_set(old bits, at) and not @has(at)) }

  for place in 0..@byte_count() {
    invariant every at: Size {
      is_set(bits, at)
        == (is_set(old bits, at) and not (@has(at) and @rank_of(at) + @shift < 8 * place))
    }

    bits[@byte_at(place)] &= ~@bits_at(place)
  }
}

// The field's bytes in a row, as a number.
spec fn Field.word_in(self, rows: Table, row: Int) -> u32 {
  u32(@byte_in(rows, row, 0))
    | (u32(@byte_in(rows, row, 1)) << 8)
    | (u32(@byte_in(rows, row, 2)) << 16)
    | (u32(@byte_in(rows, row, 3)) << 24)
}

spec fn Field.byte_in(self, rows: Table, row: Int, place: Int) -> u8 {
  if 0 <= place < @byte_count() { rows.byte(@byte_at(place), row) } else { 0 }
}

pub spec fn Field.value_in(self, rows: Table, row: Int) -> u32 {
  (@word_in(rows, row) >> @shift) & u32(@mask())
}

pub fn Field.values(self, rows: Table) -> List<u32> {
  claim result.size == rows.count
  claim if @byte_count() <= max_bytes {
    every row in 0..rows.count { result[row] == @value_in(rows, row) }
  }

  var values = List<u32>()
  @append_values(rows, edit values)
  values
}

pub simd fn Field.append_values(self, rows: Table, edit values: List<u32>) {
  spec start = old values.size
  claim values.size == start + rows.count and values[..start] == old values
  claim if @byte_count() <= max_bytes {
    every row in 0..rows.count { values[start + row] == @value_in(rows, row) }
  }

  (shift, mask) = (@shift, u32(@mask()))
  values.reserve_exact(rows.count)
  low = rows.column(@byte_at(0))
  if @byte_count() == 1 {
    for byte in low { values.push((u32(byte) >> shift) & mask) }
    return
  }

  second = rows.column(@byte_at(1))[..low.size]
  if @byte_count() == 2 {
    for row in 0..low.size {
      values.push(((u32(low[row]) | (u32(second[row]) << 8)) >> shift) & mask)
    }

    return
  }

  // With three bytes, the mask drops the repeat of the third.
  third = rows.column(@byte_at(2))[..low.size]
  top = rows.column(@byte_at(@byte_count() - 1))[..low.size]
  for row in 0..low.size {
    number =
      u32(low[row]) | (u32(second[row]) << 8) | (u32(third[row]) << 16) | (u32(top[row]) << 24)
    proof if @byte_count() <= max_bytes {
      prove low[row] == @byte_in(rows, row, 0) and second[row] == @byte_in(rows, row, 1)
      prove third[row] == @byte_in(rows, row, 2)
      prove @byte_in(rows, row, 3) == if @byte_count() == 4 { top[row] } else { 0 }
      prove (number >> shift) & mask == @value_in(rows, row)
    }

    values.push((number >> shift) & mask)
  }
}

// Which of the field's bytes has this index in the payload.
spec fn Field.place_of(self, index: Int) -> Int {
  if @order is :little { index - @first } else { @end() - 1 - index }
}

// What a value puts in the payload's byte with this index.
pub spec fn Field.share_of(self, value: u32, index: Int) -> u8 {
  place = @place_of(index)
  if 0 <= place < min(@byte_count(), max_bytes) {
    u8.wrap((value <<% @shift) >> (8 * place))
  } else {
    0
  }
}

// The bits of that byte which are the field's.
pub spec fn Field.bits_in(self, index: Int) -> u8 {
  place = @place_of(index)
  if 0 <= place < @byte_count() { @bits_at(place) } else { 0 }
}

// Fills in the field, whose bits have to be zero so far.
pub simd fn Field.fill(self, edit rows: Table, values: [u32]) {
  spec before = old rows
  claim rows.count == before.count and rows.frame_type == before.frame_type
  claim if @byte_count() <= max_bytes and values.size == rows.count {
    every index: Size {
      every row in 0..rows.count {
        rows.byte(index, row) == before.byte(index, row) | @share_of(values[row], index)
      }
    }
  }

  shift = @shift
  for place in 0..@byte_count() {
    invariant if @byte_count() <= max_bytes and values.size == rows.count {
      every index: Size {
        every row in 0..rows.count {
          rows.byte(index, row)
            == before.byte(index, row)
              | if @place_of(index) < place { @share_of(values[row], index) } else { 0 }
        }
      }
    }

    fill_column(edit rows, @byte_at(place), values, shift, (8 * place) & 31)
  }
}

inline fn fill_column(edit rows: Table, filled: Int, values: [u32], up: Shift, down: Int) {
  spec before = old rows
  require 0 <= down < 32
  claim rows.count == before.count and rows.frame_type == before.frame_type
  claim if values.size == rows.count {
    every index: Size {
      every row in 0..rows.count {
        rows.byte(index, row)
          == if index == filled {
            before.byte(index, row) | u8.wrap((values[row] <<% up) >> down)
          } else {
            before.byte(index, row)
          }
      }
    }
  }

  edit column = rows.column(filled)[..values.size]
  for row in 0..values.size { column[row] |= u8.wrap((values[row] <<% up) >> down) }
}
