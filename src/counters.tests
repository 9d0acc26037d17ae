import random
import ./fields { byte, word }
import ./helpers { bytes_of, counting, table_of }
import ./rules { Counter, Rule }

// The counters in so many polls, of which one in 97 is missed.
fn counters_in(polls: Size, payload: fn(Int) -> List<Int>) -> List<Rule> {
  rows = table_of(polls, row => payload(row + row / 97))
  facts = Survey(rows)
  var search = Search(facts)
  found = search.find(List.filled(rows.frame_type.size, u8.max_value()))
  found.map(fit => fit.rule()).sorted_by(rule => (rule.field.first, rule.field.shift))
}

test "a counter ends where its wraps stop carrying" {
  expect counters_in(each(100, 600), poll => [poll / 40, poll, 0x40 + poll / 70])
    == [counting(byte(1), 1, 0, 255)]
  expect counters_in(600, poll => [poll % 16 + poll / 50 * 16])
    == [counting(byte(0).part(0, 4), 1, 0, 15)]
}

test "a wide counter keeps a top byte that it reaches just once" {
  // From 159, the carry comes at a missed poll.
  start = each(159, 200)
  expect counters_in(200, poll => [(start + poll) >> 8, start + poll])
    == [counting(word(0, 2, :big), 1, 0, 0xffff)]
}

test "a wide counter keeps its top bytes when its device restarts" {
  expect counters_in(600, poll => {
    count = if poll < 300 { 0x4567_1234 + poll } else { poll - 300 }
    bytes_of(count, 4, :little)
  }).map(rule => rule.field) == [word(0, 4, :little)]
}

test "a wide counter keeps its top byte though frames are garbled" {
  expect counters_in(600, poll => [(poll >> 8) ^ if poll % 50 == 7 { 0x42 } else { 0 }, poll])
    == [counting(word(0, 2, :big), 1, 0, 0xffff)]
}

test "a range is found though it wraps too seldom for the sample" {
  expect counters_in(5_000, poll => [poll % 1_000, (poll % 1_000) >> 8])
    == [counting(word(0, 2, :little), 1, 0, 999)]
}

test "counters side by side stay apart" {
  expect counters_in(each(100, 600), poll => [poll, 3 * poll, ~(3 * poll)])
    == [counting(byte(0), 1, 0, 255), counting(byte(1), 3, 0, 255), counting(byte(2), 253, 0, 255)]
}

test "a large step isn't read in the wrong byte order" {
  expect counters_in(each(30, 600), poll => [(1_000 * poll) >> 8, 1_000 * poll])
    == [counting(word(0, 2, :big), 1_000, 0, 0xffff)]
}

test "an even step takes in the low bits that its wraps or slips change" {
  expect counters_in(600, poll => [2 * poll % 255]) == [counting(byte(0), 2, 0, 254)]
  expect counters_in(600, poll => [4 * poll + poll / 20]) == [counting(byte(0), 4, 0, 255)]
  expect counters_in(600, poll => [16 * poll + poll / 50])
    == [counting(byte(0).part(4, 8), 1, 0, 15)]
}

test "a sender's clock is one counter, though only its top bits are exact enough" {
  var rng = random.new(1), drift = 0
  expect counters_in(600, poll => {
    if rng.below(3) == 0 { drift += rng.between(-2, 2) }
    [(1_000 * poll + drift) >> 8, 1_000 * poll + drift]
  }) == [counting(word(0, 2, :big), 1_000, 0, 0xffff)]
}

test "a bit that toggles is a counter, unless it's the end of a reading that goes up and down" {
  var rng = random.new(1), reading = 0
  expect counters_in(600, poll => [poll % 2 + poll / 50 * 2])
    == [counting(byte(0).part(0, 1), 1, 0, 1)]
  expect counters_in(600, poll => [3 * (poll % 100 - 50).abs()]) == []
  expect counters_in(600, _ => {
    reading += 2 * rng.below(2) - 1
    [reading]
  }) == []
}

test "eight steps in ten are only enough in a short block" {
  expect counters_in(600, poll => [poll - poll / 5]) == []
  expect counters_in(11, poll => [poll - poll / 5]) == [counting(byte(0), 1, 0, 255)]
}

test "noise has no counter" {
  var rng = random.new(1)
  expect counters_in(600, _ => List.filled_by(4, _ => rng.below(256))) == []
}
