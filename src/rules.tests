import random
import ./helpers { table_of }

fn last_byte_rule(pattern: Pattern) -> Rule { Rule { field: fields.byte(2), pattern } }

test "a counter that skips a value departs once" {
  rows = table_of(7, i => [0, 0, [1, 2, 3, 1, 3, 1, 2][i]])
  rule = last_byte_rule(:counter(Counter { step: 1, low: 1, high: 3 }))
  expect rule.departures_in(rows).words() == [0, 0, 0, 0, 2, 0, 0]
}

fn check_byte(checksum: Checksum, seed: u8) -> u8 {
  Check { checksum, from: 1, to: 4, seed }.expected(2, table_of(1, _ => [9, 0xf0, 9, 0x31, 9]))[0]
}

test check_byte {
  :sum, 0         => 0x21
  :sum, 5         => 0x26
  :negated_sum, 0 => 0xdf
  :xor, 0xff      => 0x3e
}

test "a field comes back however badly its rule fits" (values: List<u8>, any_pattern: Pattern) {
  var pattern = any_pattern
  if edit pattern is :check(check) { check.to %= 4 }
  if edit pattern is :copy_of(source) { source %= 2 }
  rows = table_of(values.size + 1, i => [i, 7, values.get(i) else 0])
  var rebuilt = table_of(rows.count, i => [i, 7, 0])
  rule = last_byte_rule(pattern)
  rule.restore(edit rebuilt, rule.departures_in(rows))
  expect rebuilt == rows
}

// A row at a time, as the first version did it.
fn plain_departures(rule: Rule, rows: Table) -> List<u32> {
  field = rule.field
  var last = 0
  List.filled_by(rows.count, row => {
    word = List
      .filled_by(field.byte_count(), place => {
        Int(rows.column(field.byte_at(place))[row]) << (8 * place)
      })
      .sum()

    value = (word >> field.shift) % (1 << field.width)
    predicted = match rule.pattern {
      :constant(constant) => Int(constant)
      :slow => last
      :counter(counter) => last
        + counter.step
        - if last + counter.step > counter.high { counter.modulus() } else { 0 }
      :check(check) => Int(check.expected(field.first, rows)[row])
      :copy_of(source) => Int(rows.column(source)[row]) >> field.shift
    }

    last = value
    u32(departures.between(u64(predicted), u64(value), field.mask()))
  })
}

test "a field of any shape departs as it would a row at a time, and comes back" (
  seed: Int,
  count: u8,
) {
  var rng = random.new(seed), number = 0
  low = rng.below(32)
  field = fields.word(0, 4, fields.ByteOrder.all[rng.below(2)]).part(low, rng.between(low + 1, 32))
  top = Int(field.mask())
  high = rng.between(1, top)
  pattern: Pattern = each(
    Pattern.constant(u32(high)),
    Pattern.slow,
    Pattern.counter(Counter { step: u32(high), low: 0, high: u32(top) }),
    Pattern.counter(Counter { step: 1, low: u32(high / 2), high: u32(high) }),
  )

  rows = table_of(Int(count) + 1, _ => {
    number += if rng.below(4) == 0 { rng.below(1 << rng.below(33)) } else { 1 << low }
    [number, number >> 8, number >> 16, number >> 24]
  })

  rule = Rule { field, pattern }
  series = rule.departures_in(rows)
  expect series.words() == plain_departures(rule, rows)

  var rebuilt = table_of(rows.count, _ => [0, 0, 0, 0])
  rule.restore(edit rebuilt, series)
  expect field.values(rebuilt) == field.values(rows)
}

test "a departure of any width moves a field as it did in the first version" (departure: u64) {
  field = fields.word(0, 4, :little)
  var series = Series {}, rows = table_of(1, _ => [0, 0, 0, 0])
  series.push(departure)
  Rule { field, pattern: :constant(7) }.restore(edit rows, series)
  expect field.values(rows) == [u32(departures.apply(7, departure, field.mask()))]
}
