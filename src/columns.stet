// A column is the packed form of the same bits from every payload of a type.
//
// A rule's column has its field, its pattern and its coded departures. A plain column has the bits
// of one byte that no rule covers.
part proofs/columns

import ./departures
import ./fields { ByteOrder, Field, is_set }
import ./recording { PayloadSize, Table }
import ./rules { Check, Checksum, Counter, Pattern, Rule, covering }
import ./wire { Malformed }

type Tag = constant | slow | counter | check | copy_of

// `bytes` is all that the rule adds to the block, so its size is the rule's whole cost.
pub data Column { rule: Rule, exceptions: Size, bytes: List<u8> }

pub fn encode(rule: Rule, rows: Table) -> Column {
  claim result.rule == rule

  series = rule.departures_in(rows)
  var bytes = describe(rule)
  wire.put_bytes(edit bytes, departures.encode(series))
  Column { rule, exceptions: series.count_nonzero(rule.first_predicted()), bytes }
}

pub fn describe(rule: Rule) -> List<u8> {
  field = rule.field
  var out: List<u8> = [field.first, u8((field.width - 1) * 8 + field.shift)]
  match rule.pattern {
    :constant(value) => put_pattern(edit out, field.order, :constant, [value])
    :slow => put_pattern(edit out, field.order, :slow, [])
    :counter(Counter { step, low, high }) => {
      put_pattern(edit out, field.order, :counter, [high, low, step])
    }
    :check(Check { checksum, from, to, seed }) => {
      put_pattern(edit out, field.order, :check, [Int(checksum), to, from, seed])
    }
    :copy_of(source) => put_pattern(edit out, field.order, :copy_of, [source])
  }

  out
}

fn put_pattern(edit out: List<u8>, order: ByteOrder, tag: Tag, numbers: [Int]) {
  wire.put_number(edit out, Int(tag) * 2 + Int(order))
  for number in numbers { wire.put_number(edit out, number) }
}

// Reads what `describe` wrote, for payloads of this size.
pub fn read_rule(edit input: wire.Reader, size: PayloadSize) -> Rule fails Malformed {
  first = input.byte()
  shape = Int(input.byte())
  kind = input.number(2 * Tag.all.size - 1)
  field = Field { first, order: ByteOrder.all[kind % 2], shift: shape % 8, width: shape / 8 + 1 }
  if field.end() > size { fail Malformed {} }

  pattern: Pattern = match Tag.all[kind / 2] {
    :constant => :constant(u32(input.number(Int(field.mask()))))
    :slow => :slow
    :counter => {
      high = u32(input.number(Int(field.mask())))
      low = u32(input.number(high))
      :counter(Counter { step: u32(input.number(high - low)), low, high })
    }
    :check => {
      checksum = Checksum.all[input.number(Checksum.all.size - 1)]
      to = u8(input.number(size))
      from = u8(input.number(to))
      :check(Check { checksum, from, to, seed: u8(input.number(u8.max_value())) })
    }
    :copy_of => :copy_of(u8(input.number(size - 1)))
  }

  Rule { field, pattern }
}

// Noise would grow if it were coded, so it's stored as it is, which a byte for each row signals.
pub simd fn encode_plain(column: [u8], bits: u8) -> List<u8> {
  var out = List<u8>()
  if bits == 0 { return out }

  shift = bits.trailing_zeros() & 7
  values = column.map(byte => (byte & bits) >> shift)
  coded = departures.encode_bytes(values)
  wire.put_bytes(edit out, if coded.size < column.size { coded } else { values })
  out
}

// These results are optional only so that claims can add them up.
pub fn plain_size(rows: Table, index: Int, bits: u8) -> Int? {
  plain_size_of(rows.column(index), bits)
}

pub fn plain_size_of(column: [u8], bits: u8) -> Int? { encode_plain(column, bits).size }

// The size of all the plain columns, if they have these bits.
pub spec fn plain_total(rows: Table, bits: [u8]) -> Int {
  range_list(0, bits.size).sum(index => plain_size(rows, index, bits[index]) else 0)
}

// For each byte of a payload, the bits that none of the rules cover.
pub spec fn uncovered(size: Int, all: [Rule]) -> [u8] {
  range_list(0, size).map(index => uncovered_in(all, index))
}

spec fn uncovered_in(all: [Rule], index: Int) -> u8 {
  opaque

  claim every bit in 0..8 {
    fields.byte_has(result, bit) == (covering(all, 8 * index + bit) == 0)
  }

  var bits = u8(0)
  for bit in 0..8 {
    if covering(all, 8 * index + bit) == 0 { bits |= u8(1) << bit }
  }

  bits
}

// Fills in the bits of a plain column from its values.
pub simd fn restore_plain(edit rows: Table, index: Int, bits: u8, values: [u8]) {
  shift = bits.trailing_zeros() & 7
  edit column = rows.column(index)[..values.size]
  for row, value in values { column[row] = value <<% shift }
}

// For each byte of a payload, the bits that none of the rules cover.
pub fn plain_bits(size: Size, all: [Rule]) -> List<u8> {
  claim result.size == size
  claim every at: Size {
    is_set(result, at) == (at < 8 * size and covering(all, at) == 0)
  }

  var bits = List.filled(size, u8.max_value())
  for done, rule in all {
    invariant every at: Size {
      is_set(bits, at) == (at < 8 * size and covering(all[..done], at) == 0)
    }

    rule.field.remove_from(edit bits)
  }

  bits
}
