import ./fields { byte }
import ./helpers { table_of }

fn fit_for(values: [Int], step: u32) -> Fit {
  best(byte(0), table_of(values.size, row => [values[row]]), step)
}

fn range_in(values: [Int], step: u32) -> (u32, u32) {
  counter = fit_for(values, step).counter
  (counter.low, counter.high)
}

test range_in {
  [254, 255, 0, 1], 1             => (0, 255)
  [3, 4, 5, 0, 1, 2], 1           => (0, 5)
  [2, 1, 3, 2, 1, 3], 255         => (1, 3)
  [50, 51, 52, 50, 51, 52, 50], 1 => (50, 52)
  [0, 7, 4, 1, 8, 5, 2, 9], 253   => (0, 9)
}

test "a rare restart is found among many missed polls" {
  fit = fit_for(List.filled_by(500, row => (row + row / 30) % 200), 1)
  expect fit.counter == Counter { step: 1, low: 0, high: 199 } and fit.misses == 16
}

test "one odd restart doesn't make a range" {
  expect fit_for(List.filled_by(40, row => 235 + row + row / 20), 1).counter.high == 255
  expect fit_for(List.filled_by(40, row => 50 + row % 30), 1).counter.high == 255
}

test "a garbled frame is two misses and no jump, and a missed poll is one of each" {
  garbled = fit_for([1, 2, 99, 4, 5], 1)
  expect (garbled.misses, garbled.jumps) == (2, 0)
  missed = fit_for([1, 2, 4, 5, 6], 1)
  expect (missed.misses, missed.jumps) == (1, 1)
}

test "nine steps in ten make a counter, and fewer don't" {
  expect fit_for(List.filled_by(101, row => row + row / 10), 1).is_counter()
  expect not fit_for(List.filled_by(100, row => row + (row + 1) / 10), 1).is_counter()
  expect not fit_for(List.filled(100, 7), 0).is_counter()
}
