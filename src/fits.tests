import random
import ./fields { byte }
import ./helpers { bytes_of, table_of }

fn fit_for(values: [Int], step: u32) -> Fit {
  best(byte(0), table_of(values.size, row => [values[row]]), step)
}

fn range_in(values: [Int], step: u32) -> (u32, u32) {
  counter = fit_for(values, step).counter
  (counter.low, counter.high)
}

test range_in {
  [254, 255, 0, 1], 1             => (0, 255)
  [3, 4, 5, 0, 1, 2], 1           => (0, 5)
  [2, 1, 3, 2, 1, 3], 255         => (1, 3)
  [50, 51, 52, 50, 51, 52, 50], 1 => (50, 52)
  [0, 7, 4, 1, 8, 5, 2, 9], 253   => (0, 9)
}

test "a rare restart is found among many missed polls" {
  fit = fit_for(List.filled_by(500, row => (row + row / 30) % 200), 1)
  expect fit.counter == Counter { step: 1, low: 0, high: 199 } and fit.wrong_steps == 16
}

test "one odd restart doesn't make a range" {
  expect fit_for(List.filled_by(40, row => 235 + row + row / 20), 1).counter.high == 255
  expect fit_for(List.filled_by(40, row => 50 + row % 30), 1).counter.high == 255
}

test "a garbled frame is two wrong steps and no jump, and a missed poll is one of each" {
  garbled = fit_for([1, 2, 99, 4, 5], 1)
  expect (garbled.wrong_steps, garbled.jumps) == (2, 0)
  missed = fit_for([1, 2, 4, 5, 6], 1)
  expect (missed.wrong_steps, missed.jumps) == (1, 1)
}

test "nine steps in ten make a counter, and fewer don't" {
  expect fit_for(List.filled_by(101, row => row + row / 10), 1).is_counter()
  expect not fit_for(List.filled_by(100, row => row + (row + 1) / 10), 1).is_counter()
  expect not fit_for(List.filled(100, 7), 0).is_counter()
}

// The first version's measurements, a row at a time.
fn plain_measure(field: Field, values: [u32], counter: Counter) -> (Fit, List<Int>) {
  var wrong_steps = 0, jump_rows = List<Int>()
  for row in 1..values.size {
    before = values[row - 1]
    if counter.low <= before <= counter.high and values[row] == counter.after(before) { continue }
    wrong_steps += 1
    if not is_garbled(values, row, counter) and not is_garbled(values, row - 1, counter) {
      jump_rows.push(row)
    }
  }

  (Fit { field, counter, steps: values.size - 1, wrong_steps, jumps: jump_rows.size }, jump_rows)
}

fn is_garbled(values: [u32], row: Int, counter: Counter) -> Bool {
  0 < row < values.size - 1
    and counter.low <= values[row - 1] <= counter.high
    and values[row + 1] == counter.after(counter.after(values[row - 1]))
}

fn plain_restarting_counters(
  overflowing: Counter,
  values: [u32],
  jump_rows: [Int],
) -> List<(Counter, Int)> {
  size = overflowing.modulus()
  step = Int(overflowing.step)
  var restarts = Map<(Int, Int), List<Int>>()  // The lower value of each, by its rise and modulus.
  for row in jump_rows {
    (before, after) = (Int(values[row - 1]), Int(values[row]))
    (rise, fall) = if after < before {
      (step, before - after)
    } else {
      (after - before, size - step)
    }

    usual = if after < before { rise } else { fall }
    if 0 < usual < 2 * (rise + fall - usual) and rise + fall < size {
      restarts.get_or_insert((rise, rise + fall), []).push(min(before, after))
    }
  }

  (rise, modulus) = restarts.keys().max_by(key => restarts[key].size * key.1) else return []
  pace = min(rise, modulus - rise)
  lowest = restarts[(rise, modulus)].sorted()
  if 2 * (lowest.size + 1) * modulus < (values.size - 1) * pace { return [] }

  var distinct = copy lowest
  distinct.dedup()
  highest_low = distinct.max_by(low => {
    lowest.partition_point(each => each < low + pace) - lowest.partition_point(each => each < low)
  }) else panic("each kind of restart was seen")

  limit = min(highest_low, size - modulus)
  var counters = List<Counter>()
  for low in [0, 1, limit] {
    if highest_low - pace < low <= limit {
      counters.push_unique(Counter { step: u32(rise), low: u32(low), high: u32(low + modulus - 1) })
    }
  }

  counters.map(counter => (counter, lowest.size))
}

test "a field of any shape is measured as it would be a row at a time" (seed: Int, count: u8) {
  var rng = random.new(seed)
  shift = rng.below(8)
  field = fields.word(0, 4, :little).part(shift, shift + rng.between(1, each(8, 32) - shift))
  size = Int(field.mask()) + 1
  modulus = rng.between(2, size)
  (low, step) = (rng.below(size - modulus + 1), rng.below(modulus))
  var position = 0
  rows = table_of(Int(count) + 2, _ => {
    position = (position + step * if rng.below(9) == 0 { rng.below(3) } else { 1 }) % modulus
    number = if rng.below(20) == 0 { rng.below(1 << 32) } else { (low + position) << shift }
    bytes_of(number, 4, :little)
  })

  var jump_rows = List<u32>()
  values = Values(field, rows)
  overflowing = Counter { step: u32(step), low: 0, high: u32(size - 1) }
  for counter in [
    Counter { step: u32(step), low: u32(low), high: u32(low + modulus - 1) },
    overflowing,
  ] {
    fit = values.measure(counter, edit jump_rows)
    expect (fit, jump_rows.map(row => Int(row)))
      == plain_measure(field, field.values(rows), counter)
  }

  expect restarting_counters(overflowing, values, jump_rows)
    == plain_restarting_counters(overflowing, field.values(rows), jump_rows.map(row => Int(row)))
}
