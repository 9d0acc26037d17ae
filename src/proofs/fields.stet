// Lemmas for fields.stet.
part of fields

pub proof fn a_value_has_its_bits(field: Field, rows: Table, index: Int, row: Int) {
  require field.byte_count() <= max_bytes
  claim field.share_of(field.value_in(rows, row), index)
    == rows.byte(index, row) & field.bits_in(index)

  place = field.place_of(index)
  if 0 <= place < field.byte_count() {
    word = field.word_in(rows, row)
    in_and_out(word, field.shift, field.width, place)
  }
}

proof fn in_and_out(word: u32, shift: Shift, width: Width, place: Int) {
  spec mask = (u64(1) << width) - 1

  require 0 <= place < max_bytes, shift + width <= 32

  claim u8.wrap((((word >> shift) & u32(mask)) <<% shift) >> (8 * place))
    == u8.wrap(word >> (8 * place)) & u8.wrap((mask << shift) >> (8 * place)) by bits
}
