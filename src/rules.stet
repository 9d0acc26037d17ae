// The ways to predict a field. A rule never has to be right: where it isn't, the departure from its
// prediction is recorded.
part proofs/rules

import ./departures { apply32, between32 }
import ./fields { Field }
import ./recording { Table }
import ./series { Series, escape }

// Counts from low to high, and then starts over. One that counts down by 1 has a step of one less
// than its modulus.
pub data Counter { step: u32, low: u32, high: u32 } where Int(low) + step <= high

pub type Checksum = sum | negated_sum | xor

// Covers the bytes from..to, apart from the check byte itself. The seed stands for all that's the
// same in each frame, such as a starting value, the identifier or a final inversion.
pub data Check { checksum: Checksum, from: u8, to: u8, seed: u8 }

// A slow field is predicted to keep the value that it had in the last frame of its type. A copy
// is predicted to equal the same bits of the frame's byte at `source`.
pub type Pattern = constant(u32) | slow | counter(Counter) | check(Check) | copy_of(source: u8)

// Whether it goes by this other byte of the same frame, which then has to be restored first.
pub fn Pattern.reads(self, index: Int) -> Bool {
  match self {
    :check(check) => check.from <= index < check.to
    :copy_of(source) => index == source
    :constant(_) | :slow | :counter(_) => false
  }
}

pub data Rule { field: Field, pattern: Pattern }

// How many of the rules have this bit of the payload in their fields.
pub spec fn covering(all: [Rule], at: Int) -> Int { all.count(rule => rule.field.has(at)) }

pub spec fn are_apart(all: [Rule]) -> Bool {
  every at: Size { covering(all, at) <= 1 }
}

pub fn Counter.modulus(self) -> Int { Int(@high) - @low + 1 }

pub fn Counter.signed_step(self) -> Int {
  if 2 * Int(@step) > @modulus() { @step - @modulus() } else { @step }
}

// Whether it's in its range, and takes one step from there.
pub spec fn Counter.steps(self, before: u32, after: u32) -> Bool {
  @low <= before <= @high and after == @low + (Int(before) - @low + @step) % @modulus()
}

// The modulus may be 2^32, but the result always fits.
pub inline fn Counter.after(self, value: u32) -> u32 {
  claim if @low <= value <= @high { result == @low + (Int(value) - @low + @step) % @modulus() }

  value +% if value > @high -% @step { @step -% (@high -% @low +% 1) } else { @step }
}

pub inline fn Checksum.add(self, total: u8, byte: u8) -> u8 {
  match self {
    :sum => total +% byte
    :negated_sum => total -% byte
    :xor => total ^ byte
  }
}

// The seed, and the bytes that it covers before `end`.
spec fn Check.total(self, position: Int, rows: Table, row: Int, end: Int) -> u8 {
  decreases end - @from

  if end <= @from { return @seed }
  so_far = @total(position, rows, row, end - 1)
  if end - 1 == position { so_far } else { @checksum.add(so_far, rows.byte(end - 1, row)) }
}

pub spec fn Check.true_exceptions(self, position: Int, rows: Table) -> Int {
  range_list(0, rows.count)
    .count(row => rows.byte(position, row) != @total(position, rows, row, @to))
}

// What the check byte at `position` should be in each row.
pub simd fn Check.expected(self, position: Int, rows: Table) -> List<u8> {
  claim result.size == rows.count
  claim every row in 0..rows.count { result[row] == @total(position, rows, row, @to) }

  var totals = List.filled(rows.count, @seed)
  for index in Int(@from)..@to {
    if index == position { continue }
    column = rows.column(index)[..totals.size]
    match @checksum {
      :sum => add_column(:sum, column, edit totals)
      :negated_sum => add_column(:negated_sum, column, edit totals)
      :xor => add_column(:xor, column, edit totals)
    }
  }

  totals
}

inline fn add_column(checksum: Checksum, column: [u8], edit totals: [u8]) {
  require column.size == totals.size
  claim totals.size == old totals.size
  claim every row in 0..totals.size { totals[row] == checksum.add((old totals)[row], column[row]) }

  for row in 0..totals.size { totals[row] = checksum.add(totals[row], column[row]) }
}

// What a row's value should be, if the row before it had `last`.
spec fn Rule.prediction(self, last: u32, rows: Table, row: Int) -> u32 {
  match @pattern {
    :constant(value) => value
    :slow => last
    :counter(counter) => counter.after(last)
    :check(check) => check.total(@field.first, rows, row, check.to)
    :copy_of(source) => rows.byte(source, row) >> @field.shift
  }
}

// It goes by this row and the one before, and by no other.
spec fn Rule.departure_at(self, rows: Table, row: Int) -> u32 {
  last = if row == 0 { 0 } else { @field.value_in(rows, row - 1) }
  between32(@prediction(last, rows, row), @field.value_in(rows, row), u32(@field.mask()))
}

pub spec fn Rule.departs_by(self, series: Series, rows: Table) -> Bool {
  series.is_whole()
    and series.small.size == rows.count
    and every row in 0..rows.count { series.number(row) == @departure_at(rows, row) }
}

// Whatever polls were missed earlier, a frame in which a counter takes its step is no exception.
pub proof fn a_counter_recovers_at_once(field: Field, counter: Counter, rows: Table, row: Int) {
  spec rule = Rule { field, pattern: :counter(counter) }

  require row > 0, counter.steps(field.value_in(rows, row - 1), field.value_in(rows, row))

  claim rule.departure_at(rows, row) == 0
}

// Predictions start from real values, so a counter that skips is wrong just once. Before the first
// row, a field is taken to have been 0.
pub simd fn Rule.departures_in(self, rows: Table) -> Series {
  claim if @field.byte_count() <= fields.max_bytes { @departs_by(result, rows) }

  var padded: List<u32> = [0]
  @field.append_values(rows, edit padded)
  values = padded[1..]
  lasts = padded[..values.size]
  mask = u32(@field.mask())
  match @pattern {
    :constant(value) => Series.of(values.size, row => between32(value, values[row], mask))
    :slow => Series.of(values.size, row => between32(lasts[row], values[row], mask))
    :counter(counter) => {
      Series.of(values.size, row => between32(counter.after(lasts[row]), values[row], mask))
    }
    :check(check) => {
      totals = check.expected(@field.first, rows)
      expected = totals[..values.size]
      Series.of(values.size, row => between32(expected[row], values[row], mask))
    }
    :copy_of(source) => {
      expected = rows.column(source)[..values.size]
      Series.of(
        values.size,
        row => between32(u32(expected[row]) >> @field.shift, values[row], mask),
      )
    }
  }
}

// If a pattern goes by the frame before, its first departure is only a starting value.
pub fn Rule.first_predicted(self) -> Size { Int(@pattern is :slow | :counter(_)) }

pub data Exception { row: Size, value: u32, expected: u32 }

spec fn found_in(all: [Exception], row: Int) -> Int { all.count(each => each.row == row) }

spec fn Rule.is_right(self, exception: Exception, rows: Table) -> Bool {
  Exception { row, value, expected } = exception
  last = if row == 0 { 0 } else { @field.value_in(rows, row - 1) }
  row < rows.count
    and value == @field.value_in(rows, row)
    and expected == @prediction(last, rows, row) & u32(@field.mask())
    and value != expected
}

// The rows in which the field isn't as predicted.
pub fn Rule.exceptions_in(self, rows: Table) -> List<Exception> {
  // They're just the rows that the list counts, each with its own value and the prediction.
  claim if @field.byte_count() <= fields.max_bytes {
    every row in 0..rows.count {
      found_in(result, row) == Int(row >= @first_predicted() and @departure_at(rows, row) != 0)
    }
  }

  claim if @field.byte_count() <= fields.max_bytes {
    every exception in result { @is_right(exception, rows) }
  }

  (values, moves) = (@field.values(rows), @departures_in(rows).words())
  var found = List<Exception>()
  for row, departure in moves {
    invariant if @field.byte_count() <= fields.max_bytes {
      (every exception in found { @is_right(exception, rows) }) and every other in 0..rows.count {
        found_in(found, other) == Int(@first_predicted() <= other < row and moves[other] != 0)
      }
    }

    if departure == 0 or row < @first_predicted() { continue }
    expected = departures.prediction_for(values[row], departure, u32(@field.mask()))
    found.push(Exception { row, value: values[row], expected })
  }

  found
}

// Whether the tables are alike in all that the rule reads, apart from its own field.
spec fn Rule.reads_the_same(self, rows: Table, original: Table) -> Bool {
  rows.count == original.count
    and (if @pattern is :copy_of(source) {
      every row in 0..rows.count { rows.byte(source, row) == original.byte(source, row) }
    })
    and if @pattern is :check(check) {
      every index in Int(check.from)..check.to {
        every row in 0..rows.count {
          index == @field.first or rows.byte(index, row) == original.byte(index, row)
        }
      }
    }
}

// Fills in the field from its departures. The bytes that it reads have to be there already.
pub simd fn Rule.restore(self, edit rows: Table, series: Series) {
  // Each row gets back the bits that the field had, and nothing else changes.
  claim every original: Table {
    if @field.byte_count() <= fields.max_bytes
        and @departs_by(series, original)
        and @reads_the_same(old rows, original) {
      every index: Size {
        every row in 0..original.count {
          rows.byte(index, row)
            == (old rows).byte(index, row) | (original.byte(index, row) & @field.bits_in(index))
        }
      }
    }
  }

  var values = series.words_by(departures.narrowed)
  spec moves = values
  @apply_all(edit values, rows)
  prove every original: Table {
    if @field.byte_count() <= fields.max_bytes
        and @departs_by(series, original)
        and @reads_the_same(rows, original) {
      every index: Size {
        every row in 0..original.count {
          @field.share_of(values[row], index) == original.byte(index, row) & @field.bits_in(index)
        }
      }
    }
  } by {
    bits_come_back(self, values, moves, rows, original, series)
  }

  @field.fill(edit rows, values)
}

// Turns departures into values.
inline fn Rule.apply_all(self, edit values: [u32], rows: Table) {
  claim if values.size == rows.count { @follows(values, old values, rows) }
  claim values.size == old values.size

  mask = u32(@field.mask())
  match @pattern {
    :constant(constant) => for edit value in values { value = apply32(constant, value, mask) }
    :slow => add_up(edit values, 0, mask)
    :counter(counter) if counter.low == 0 and counter.high == mask => {
      add_up(edit values, counter.step, mask)
      prove every row in 0..values.size {
        values[row] == apply32(counter.after(last_before(values, row)), (old values)[row], mask)
      } by {
        overflowing_adds(counter, last_before(values, row), (old values)[row])
      }
    }
    :counter(counter) => {
      var last = u32(0)
      for row, edit value in values {
        invariant last == last_before(values, row) and values[row..] == (old values)[row..]
        invariant every done in 0..row {
          values[done]
            == apply32(counter.after(last_before(values, done)), (old values)[done], mask)
        }

        last = apply32(counter.after(last), value, mask)
        value = last
      }
    }
    :check(check) => {
      totals = check.expected(@field.first, rows)
      expected = totals[..values.size]
      for row, edit value in values { value = apply32(expected[row], value, mask) }
    }
    :copy_of(source) => {
      expected = rows.column(source)[..values.size]
      for row, edit value in values {
        value = apply32(u32(expected[row]) >> @field.shift, value, mask)
      }
    }
  }
}

// Turns departures into values, each of which was predicted to be `step` more than the last. Such a
// value is a running total, which takes three additions for eight rows.
inline fn add_up(edit values: [u32], step: u32, mask: u32) {
  proved require departures.is_mask(mask)
  claim add_up_to(values, old values, step, mask, values.size)

  var last = u32(0), start: Size = 0
  while start + 8 <= values.size {
    invariant add_up_to(values, old values, step, mask, start)
      and last & mask == last_before(values, start)

    var totals = [u32(0); 8]
    for k in 0..8 {
      totals[k] = apply32(step, values[start + k], u32.max_value())
    }

    spec rises = totals
    totals = running_totals(totals)
    for k in 0..8 { values[start + k] = (last +% totals[k]) & mask }
    prove every row in start..start + 8 {
      values[row] == apply32(last_before(values, row) +% step, (old values)[row], mask)
    } by {
      k = row - start
      before = if k == 0 { last } else { last +% totals[k - 1] }
      prove last +% totals[k] == before +% rises[k]
      masking_can_wait(before, step, (old values)[row], mask)
    }

    last = last +% totals[7]
    start += 8
  }

  for row in start..values.size {
    invariant add_up_to(values, old values, step, mask, row)
      and last & mask == last_before(values, row)

    proof masking_can_wait(last, step, values[row], mask)
    last = apply32(last +% step, values[row], mask)
    values[row] = last
  }
}

inline fn running_totals(rises: [u32; 8]) -> [u32; 8] {
  claim result[0] == rises[0] and every k in 1..8 { result[k] == result[k - 1] +% rises[k] }

  add_earlier(add_earlier(add_earlier(rises, 1), 2), 4)
}

inline fn add_earlier(totals: [u32; 8], distance: Int) -> [u32; 8] {
  var earlier = [u32(0); 8], sums = totals
  for k in distance..8 { earlier[k] = totals[k - distance] }
  for k in 0..8 { sums[k] = sums[k] +% earlier[k] }
  sums
}
