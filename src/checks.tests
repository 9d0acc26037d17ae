import random
import ./helpers { bytes_of, sealed, table_of }

fn rules_in(rows: Table) -> List<Rule> {
  facts = Survey(rows)
  var search = layout.Search(facts), counter_search = counters.Search(facts)
  counting = counter_search.find(List.filled(rows.frame_type.size, u8.max_value()))
  (found, lookalikes) = find(edit search, counting)
  copies.added_to(found, lookalikes, counting, edit search).rules
}

// The checks in 100 payloads of six random bytes, each of which `seal` has then changed.
fn checks_in(seal: fn(Int, edit List<Int>)) -> List<Rule> {
  var rng = random.new(1)
  rows = table_of(100, row => {
    var payload = List.filled_by(6, _ => rng.below(256))
    seal(row, edit payload)
    payload
  })

  rules_in(rows)
}

fn check_at(position: Int, checksum: Checksum, from: u8, to: u8, seed: u8) -> Rule {
  Found { position, check: Check { checksum, from, to, seed } }.rule()
}

test "a check byte is found after, before or among the bytes that it covers" {
  expect checks_in((_, edit p) => { p[5] = p[1..4].sum() + 7 }) == [check_at(5, :sum, 1, 4, 7)]
  expect checks_in((_, edit p) => { p[0] = p[2..].sum() }) == [check_at(0, :sum, 2, 6, 0)]
  expect checks_in((_, edit p) => { p[2] = p.sum() - p[2] }) == [check_at(2, :sum, 0, 6, 0)]
}

test "of bytes that each follow from the others, only the last is the check" {
  expect checks_in((_, edit p) => { p[3] = p[0] ^ p[1] ^ p[2] ^ 0x5a })
    == [check_at(3, :xor, 0, 3, 0x5a)]
  expect checks_in((_, edit p) => { p[5] = ~p[..5].sum() })
    == [check_at(5, :negated_sum, 0, 5, 0xff)]
}

test "a check is found though one frame in five has it wrong" {
  expect checks_in((row, edit p) => {
    if row % 5 > 0 { p[5] = p[..5].sum() }
  }) == [check_at(5, :sum, 0, 5, 0)]
}

test "a check comes after another that it covers" {
  found = checks_in((_, edit p) => {
    p[5] = p[3] ^ p[4]
    p[0] = p[1..].sum()
  })

  expect found == [check_at(5, :xor, 3, 5, 0), check_at(0, :sum, 1, 6, 0)]
}

expect checks_in((_, edit _) => {}) == []

// The checks in so many polls, of which every hundredth is missed.
fn checks_in_polls(polls: Size, payload: fn(Int) -> List<Int>) -> List<Rule> {
  rows = table_of(polls, row => payload(row + row / 100))
  rules_in(rows)
}

test "a counter that keeps pace with another isn't its check" {
  expect checks_in_polls(300, poll => [poll, poll + 5]) == []
  expect checks_in_polls(300, poll => [poll, 0x40, -poll]) == []
  expect checks_in_polls(300, poll => [poll, 0, poll, poll >> 8]) == []
}

test "a sum that counts is still a check if it follows a reading too, or needs no seed" {
  expect checks_in_polls(each(150, 300), poll => [poll, poll / 70, poll + poll / 70 + 9])
    == [check_at(2, :sum, 0, 2, 9)]
  expect checks_in_polls(300, poll => [poll, 0x40, poll + 0x40]) == [check_at(2, :sum, 0, 2, 0)]
}

test "a status byte that a check doesn't cover isn't put under it" {
  var rng = random.new(1)
  expect checks_in_polls(3_000, poll => {
    (first, second) = (rng.below(256), rng.below(256))
    [first, second, first + second, Int(1_005 <= poll < 1_025)]
  }) == [check_at(2, :sum, 0, 2, 0)]
}

test "a check that's right in every frame is found with a range that's right in every frame" (
  seed: Int,
  checksum: Checksum,
) {
  var rng = random.new(seed)
  (before, covered, after) = (rng.below(3), rng.between(2, 6), rng.below(3))
  position = before + covered

  // Each byte around it has a usual value, and may have another for a while.
  spells = List.filled_by(position + 1 + after, _ => {
    start = rng.below(900)
    (rng.below(256), start, start + [0, 3, 10, 100][rng.below(4)])
  })

  rows = table_of(1_000, row => {
    var payload = spells.map(((usual, start, end)) => usual + Int(start <= row < end))
    for at in position - 2..position { payload[at] = rng.below(256) }
    payload[..before] + sealed(payload[before..position], checksum, 0) + payload[position + 1..]
  })

  found = rules_in(rows).filter(each => position - 2 <= each.field.first <= position)
  expect found.size == 1 and found[0].pattern is :check(_)
  expect found[0].departures_in(rows).count_nonzero() == 0
}

fn copy_at(position: Int, source: u8) -> Rule {
  Rule { field: fields.byte(position), pattern: :copy_of(source) }
}

test "a sum that only repeats one byte is a copy, until one frame shows that it's more" {
  var rng = random.new(1)
  for (flagged, rule) in [(-1, copy_at(2, 0)), (50, check_at(2, :sum, 0, 2, 0))] {
    expect checks_in_polls(300, poll => {
      (reading, flag) = (rng.below(256) | 1, Int(poll == flagged))
      [reading, flag, reading + flag]
    }) == [rule]
  }
}

test "a copy is restored before a check that covers it" {
  found = checks_in((row, edit p) => {
    p[1] = p[0] + Int(row % 20 == 0)
    p[5] = p[..5].sum()
  })

  expect found == [copy_at(1, 0), check_at(5, :sum, 0, 5, 0)]
}

test "no bit of a counter is a copy" {
  var rng = random.new(1)
  expect checks_in_polls(600, poll => bytes_of(100 * poll, 2, :little).repeat(2)) == []
  expect checks_in_polls(600, poll => List.filled(2, poll % 16 + 16 * rng.below(16)))
    == [Rule { field: fields.byte(1).part(4, 8), pattern: :copy_of(0) }]
}
