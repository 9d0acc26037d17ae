import random
import ./fields { byte, word }
import ./helpers { counting, table_of }
import ./rules { Counter }

// The smaller table is measured whole, and the larger one is sampled.
fn rules_for(payload: fn(Int) -> List<Int>) -> List<Rule> {
  rows = table_of(each(400, 1_500), payload)
  facts = Survey(rows)
  var search = Search(facts)
  search.payload([]).rules
}

fn slow(field: Field) -> Rule { Rule { field, pattern: :slow } }

test "a counter is found at any bit of a byte, among noise" {
  shift = each(0..=5)
  var rng = random.new(1)
  expect rules_for(row => [(rng.below(256) & ~(7 << shift)) | ((row % 8) << shift)])
    == [counting(byte(0).part(shift, shift + 3), 1, 0, 7)]
}

test "counters may restart early, count down or take larger steps" {
  expect rules_for(row => [1 + row % 10, -row, 7 * row])
    == [counting(byte(0), 1, 1, 10), counting(byte(1), 255, 0, 255), counting(byte(2), 7, 0, 255)]
}

test "wide counters are found in either byte order" {
  expect rules_for(row => [row >> 8, row, 0x55, 300 * row, (300 * row) >> 8]) == [
    counting(word(0, 2, :big), 1, 0, 0xffff),
    Rule { field: byte(2), pattern: :constant(0x55) },
    counting(word(3, 2, :little), 300, 0, 0xffff),
  ]
}

test "a counter and a slow reading can share a word" {
  var rng = random.new(1), reading = 0x700
  found = rules_for(row => {
    reading += rng.between(-9, 9)
    [(row % 16) * 16 + reading / 256, reading]
  })

  expect found == [slow(word(0, 2, :big).part(0, 12)), counting(byte(0).part(4, 8), 1, 0, 15)]
}

test "a garbled frame doesn't join a constant to its neighbor" {
  expect rules_for(row => [if row == 99 { 0x54 } else { 0x55 }, 0xff]) == [
    Rule { field: byte(0), pattern: :constant(0x55) },
    Rule { field: byte(1), pattern: :constant(0xff) },
  ]
}

test "a reading below a counter isn't taken for jitter in its step" {
  var rng = random.new(1), reading = 128
  found = rules_for(row => {
    reading += rng.between(-1, 1)
    [reading, 3 * row]
  })

  expect found == [slow(byte(0)), counting(byte(1), 3, 0, 255)]
}

test "a sender's clock is a counter, though it jitters" {
  var rng = random.new(1), clock = 0
  found = rules_for(_ => {
    clock += 1_000 + if rng.below(3) == 0 { rng.between(-2, 2) } else { 0 }
    [clock >> 8, clock]
  })

  expect found == [counting(word(0, 2, :big), 1_000, 0, 0xffff)]
}

test "noise gets no rule" {
  var rng = random.new(1)
  expect rules_for(_ => List.filled_by(4, _ => rng.below(256))) == []
}
