// Measures how well a counter fits a field, and finds its range. It reads all of a type's frames,
// since a sample would miss a rare wrap.
import ./fields { Field }
import ./recording { Table }
import ./rules { Counter, Rule }

pub data Fit {
  field: Field,
  counter: Counter,
  steps: Int,
  misses: Int,        // The steps that it got wrong, or that began outside its range.
  jumps: Int,         // The misses that a single garbled frame doesn't explain.
  restarts: Int = 0,  // The wraps that its range was worked out from, unless it just overflows.
}

pub fn Fit.rule(self) -> Rule { Rule { field: @field, pattern: :counter(@counter) } }

pub fn Fit.is_counter(self) -> Bool { @counter.step != 0 and 10 * @misses <= @steps }

// About how often it started over.
pub fn Fit.wraps(self) -> Int {
  (@steps - @misses) * @counter.signed_step().abs() / @counter.modulus()
}

// The restarts that may as well have been jumps.
pub fn Fit.doubtful_restarts(self) -> Int {
  if @restarts == 1 or (@restarts <= 3 and @is_one_step_short()) { @restarts } else { 0 }
}

// Such a counter restarts just as an overflowing one seems to, if a poll is missed at its wrap.
fn Fit.is_one_step_short(self) -> Bool {
  @counter.modulus() + @counter.signed_step().abs() == Int(@field.mask()) + 1
}

// Whether it's wrong at a step where `low_part`, a counter in its low bits, wraps.
pub fn Fit.drops_a_carry(self, low_part: Fit, rows: Table) -> Bool {
  values = @field.values(rows)
  mask = u32(low_part.field.mask())
  counts_down = low_part.counter.signed_step() < 0
  not @steps.all_below(row => {
    (before, after) = (values[row], values[row + 1])
    wraps = follows(before & mask, after & mask, low_part.counter)
      and (after & mask > before & mask) == counts_down
    not wraps or follows(before, after, @counter)
  })
}

// The steps that it got wrong by more than `slack`.
pub fn Fit.misses_beyond(self, slack: Int, rows: Table) -> Int {
  @rule().departures_in(rows).words()[1..].count(departure => departure > 2 * slack)
}

// The counter with the fewest misses, of those that usually add `step` in the field's width.
pub fn best(field: Field, rows: Table, step: u32) -> Fit {
  values = field.values(rows)
  overflowing = Counter { step, low: 0, high: u32(field.mask()) }
  var jump_rows = List<Int>()
  var found = measure(field, values, overflowing, row => jump_rows.push(row))
  can_do_without_range = found.is_counter()
  for (counter, restarts) in restarting_counters(overflowing, values, jump_rows) {
    fit = Fit { ..measure(field, values, counter, _ => {}), restarts }

    // One restart isn't enough to go on, unless it's a typical one.
    is_fluke = restarts == 1 and (counter.low > 1 or fit.is_one_step_short())
    if fit.misses < found.misses and not (is_fluke and can_do_without_range) { found = fit }
  }

  found
}

// How often the field changes, apart from garbled frames.
pub fn lasting_changes(field: Field, rows: Table) -> Int {
  standing = Counter { step: 0, low: 0, high: u32(field.mask()) }
  measure(field, field.values(rows), standing, _ => {}).jumps
}

simd fn measure(field: Field, values: [u32], counter: Counter, on_jump: fn(Int)) -> Fit {
  var fit = Fit { field, counter, steps: values.size - 1, misses: 0, jumps: 0 }
  for start in 1..values.size by 32 {
    // Misses are rare, so a whole run of rows is compared without a branch.
    var missed = u32(0)
    if start + 32 <= values.size {
      for k in 0..32 {
        missed |= if follows(values[start - 1 + k], values[start + k], counter) {
          0
        } else {
          u32(1) << k
        }
      }
    } else {
      for row in start..values.size {
        missed |= u32(not follows(values[row - 1], values[row], counter)) << (row - start)
      }
    }

    fit.misses += missed.count_ones()
    while missed != 0 {
      row = start + missed.trailing_zeros()
      missed &= missed - 1
      if not is_garbled(values, row, counter) and not is_garbled(values, row - 1, counter) {
        fit.jumps += 1
        on_jump(row)
      }
    }
  }

  fit
}

inline fn follows(before: u32, after: u32, counter: Counter) -> Bool {
  (before -% counter.low <= counter.high -% counter.low) & (after == counter.after(before))
}

// Whether the counter runs on from the row before this one to the row after, whatever lies between.
fn is_garbled(values: [u32], row: Int, counter: Counter) -> Bool {
  0 < row < values.size - 1
    and counter.low <= values[row - 1] <= counter.high
    and values[row + 1] == counter.after(counter.after(values[row - 1]))
}

// A counter such as 0 to 14 always rises by one amount or falls by another, and the two add up to
// its modulus. One is the overflowing counter's step, and the other shows among its jumps.
fn restarting_counters(
  overflowing: Counter,
  values: [u32],
  jump_rows: [Int],
) -> List<(Counter, Int)> {
  size = overflowing.modulus()
  step = Int(overflowing.step)
  var restarts = Map<(Int, Int), List<Int>>()  // The lower value of each, by its rise and modulus.
  for row in jump_rows {
    (before, after) = (Int(values[row - 1]), Int(values[row]))
    (rise, fall) = if after < before {
      (step, before - after)
    } else {
      (after - before, size - step)
    }

    usual = if after < before { rise } else { fall }
    if 0 < usual < 2 * (rise + fall - usual) and rise + fall < size {
      restarts.get_or_insert((rise, rise + fall), []).push(min(before, after))
    }
  }

  // The real restart is the one whose laps account for most of the counting.
  (rise, modulus) = restarts.keys().max_by(key => restarts[key].size * key.1) else return []
  pace = min(rise, modulus - rise)
  lowest = restarts[(rise, modulus)].sorted()
  if 2 * (lowest.size + 1) * modulus < (values.size - 1) * pace { return [] }

  // A lap's lowest value is less than a step above `low`. Of the ranges that allow, those from 0
  // and 1 are the likeliest.
  var distinct = copy lowest
  distinct.dedup()
  highest_low = distinct.max_by(low => {
    lowest.partition_point(each => each < low + pace) - lowest.partition_point(each => each < low)
  }) else panic("each kind of restart was seen")

  limit = min(highest_low, size - modulus)
  var counters = List<Counter>()
  for low in [0, 1, limit] {
    if highest_low - pace < low <= limit {
      counters.push_unique(Counter { step: u32(rise), low: u32(low), high: u32(low + modulus - 1) })
    }
  }

  counters.map(counter => (counter, lowest.size))
}
