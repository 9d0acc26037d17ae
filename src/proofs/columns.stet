// Lemmas for columns.stet.
part of columns

pub proof fn one_more_plain(rows: Table, bits: [u8], index: Int) {
  require 0 <= index < bits.size
  claim plain_total(rows, bits[..index + 1])
    == plain_total(rows, bits[..index]) + (plain_size(rows, index, bits[index]) else 0)
}

pub proof fn is_uncovered(bits: [u8], all: [Rule]) {
  require bits.size <= 255
  require every at: Size {
    if at < 8 * bits.size { is_set(bits, at) == (covering(all, at) == 0) }
  }

  claim bits == uncovered(bits.size, all)

  prove every index in 0..bits.size { bits[index] == uncovered_in(all, index) }
}
