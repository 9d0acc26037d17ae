import random
import ./fields { byte }
import ./helpers { table_of }

fn may_count(value: fn(Int) -> Int) -> Bool {
  rows = table_of(1_000, row => [value(row)])
  var common = CommonSteps(byte(0), Survey(rows))
  for _ in 0..8 { common.add_bit() }
  common.may_count()
}

test "the sample lets counters through, however often they wrap" {
  expect may_count(row => -row)
  expect may_count(row => 3 * row % 7)
  expect may_count(row => 2 * row % 7)
}

test "the sample rules out noise, a slow field, and one that only counts in its top bits" {
  var rng = random.new(1)
  expect not may_count(_ => rng.below(256))
  expect not may_count(row => row / 2)
  expect not may_count(row => 16 * row)
}
