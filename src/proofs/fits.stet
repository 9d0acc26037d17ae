// Lemmas for fits.stet.
part of fits

proof fn ones_are_bits(word: u32, start: Int, count: Int) {
  require 0 <= count <= 32,
    every at in start + count..start + 32 { not has_bit32(word, at - start) }
  claim word.count_ones()
    == range_list(start, start + count).count(at => has_bit32(word, at - start))

  prove u64(word) >> count == 0

  ones_below(word, start, count)
}

proof fn ones_below(word: u32, start: Int, count: Int) {
  require 0 <= count <= 32
  claim (u64(word) & ((u64(1) << count) - 1)).count_ones()
    == range_list(start, start + count).count(at => has_bit32(word, at - start))

  if count > 0 {
    ones_below(word, start, count - 1)
    one_more_bit(word, count - 1)
  }
}

proof fn one_more_bit(word: u32, bit: Int) {
  require 0 <= bit < 32
  claim (u64(word) & ((u64(1) << (bit + 1)) - 1)).count_ones()
    == (u64(word) & ((u64(1) << bit) - 1)).count_ones() + Int(has_bit32(word, bit)) by bits
}

proof fn wrong_steps_agree(values: Values, counter: Counter, rows: Table) {
  spec field = values.field

  require values.are_from(rows)

  claim true_wrong_steps(field, counter, rows, rows.count)
    == if field.byte_count() == 1 {
      range_list(1, rows.count).count(
        row => not counter.steps(
          in_byte(field, values.column[row - 1]),
          in_byte(field, values.column[row]),
        )
      )
    } else {
      range_list(1, rows.count)
        .count(row => not counter.steps(values.words[row - 1], values.words[row]))
    }

  if field.byte_count() == 1 {
    prove every row in 0..rows.count {
      field.value_in(rows, row) == in_byte(field, values.column[row])
    }
  }
}

proof fn byte_is_shifted(field: Field, byte: u8) {
  require field.byte_count() == 1
  claim byte & field.bits_at(0) == Int(in_byte(field, byte)) << field.shift
}

proof fn one_step_in_place(
  in_place: ByteCounter,
  counter: Counter,
  field: Field,
  value: u32,
  byte: u8,
) {
  require field.byte_count() == 1,
    counter.high <= field.mask(),
    in_place == ByteCounter(counter, field)
  require counter.low <= value <= counter.high, byte == Int(value) << field.shift
  claim counter.low <= counter.after(value) <= counter.high
  claim in_place.after(byte) == Int(counter.after(value)) << field.shift by { cases field.shift }
}
