import ./helpers { table_of }

test "flips are counted in every row" {
  rows = table_of(1_025, row => [row >> 8, row])
  expect Survey(rows).flips(fields.word(0, 2, :big).part(0, 12))
    == [1_024, 512, 256, 128, 64, 32, 16, 8, 4, 2, 1, 0]
}

test "a sampled cost is close to the real one" {
  var rng = random.new(1)
  rows = table_of(5_000, _ => [100 + rng.below(5)])
  rule = Rule { field: fields.byte(0), pattern: :slow }
  real = columns.encode(rule, rows).bytes.size
  facts = Survey(rows)
  var costs = Costs(facts)
  expect (costs.of_rule(rule) - real).abs() < real / 4
}

test "a byte is nearly constant up to one frame in eight, whether alone or in a spell" {
  rows = table_of(800, row => [7 + Int(row % 100 == 50), 7 + Int(row < 100), 7 + Int(row <= 100)])
  facts = Survey(rows)
  expect facts.near_constant(0) == NearConstant { usual: 7, unusual: 8, has_spells: false }
  expect facts.near_constant(1) == NearConstant { usual: 7, unusual: 100, has_spells: true }
  expect facts.near_constant(2) is none
}
