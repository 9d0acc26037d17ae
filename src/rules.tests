import ./helpers { table_of }

fn last_byte_rule(pattern: Pattern) -> Rule { Rule { field: fields.byte(2), pattern } }

test "a counter that skips a value departs once" {
  rows = table_of(7, i => [0, 0, [1, 2, 3, 1, 3, 1, 2][i]])
  rule = last_byte_rule(:counter(Counter { step: 1, low: 1, high: 3 }))
  expect rule.departures_in(rows) == [0, 0, 0, 0, 2, 0, 0]
}

fn check_byte(checksum: Checksum, seed: u8) -> u8 {
  Check { checksum, from: 1, to: 4, seed }.expected(2, table_of(1, _ => [9, 0xf0, 9, 0x31, 9]))[0]
}

test check_byte {
  :sum, 0         => 0x21
  :sum, 5         => 0x26
  :negated_sum, 0 => 0xdf
  :xor, 0xff      => 0x3e
}

test "a field comes back however badly its rule fits" (values: List<u8>, any_pattern: Pattern) {
  var pattern = any_pattern
  if edit pattern is :check(check) { check.to %= 4 }
  rows = table_of(values.size + 1, i => [i, 7, values.get(i) else 0])
  var rebuilt = table_of(rows.count, i => [i, 7, 0])
  rule = last_byte_rule(pattern)
  rule.restore(edit rebuilt, rule.departures_in(rows))
  expect rebuilt == rows
}
