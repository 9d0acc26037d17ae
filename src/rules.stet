// The ways to predict a field. A rule never has to be right: where it isn't, the departure from its
// prediction is recorded.
import ./departures { apply32, between32 }
import ./fields { Field }
import ./recording { Table }
import ./series { Series }

// Counts from low to high, and then starts over. One that counts down by 1 has a step of one less
// than its modulus.
pub data Counter { step: u32, low: u32, high: u32 } where Int(low) + step <= high

pub type Checksum = sum | negated_sum | xor

// Covers the bytes from..to, apart from the check byte itself. The seed stands for all that's the
// same in each frame, such as a starting value, the identifier or a final inversion.
pub data Check { checksum: Checksum, from: u8, to: u8, seed: u8 }

// A slow field is predicted to keep the value that it had in the last frame of its type.
pub type Pattern = constant(u32) | slow | counter(Counter) | check(Check)

pub data Rule { field: Field, pattern: Pattern }

// How many of the rules have this bit of the payload in their fields.
pub spec fn covering(all: [Rule], at: Int) -> Int { all.count(rule => rule.field.has(at)) }

pub spec fn are_apart(all: [Rule]) -> Bool {
  every at: Size { covering(all, at) <= 1 }
}

pub proof fn none_overlap(all: [Rule], a: Rule, b: Rule) {
  require are_apart(all), all.has(a), all.has(b)
  claim a == b or not a.field.overlaps(b.field)
}

pub fn Counter.modulus(self) -> Int { Int(@high) - @low + 1 }

pub fn Counter.signed_step(self) -> Int {
  if 2 * Int(@step) > @modulus() { @step - @modulus() } else { @step }
}

// The modulus may be 2^32, but the result always fits.
pub inline fn Counter.after(self, value: u32) -> u32 {
  claim if @low <= value <= @high { result == @low + (Int(value) - @low + @step) % @modulus() }

  value +% if value > @high -% @step { @step -% (@high -% @low +% 1) } else { @step }
}

pub inline fn Checksum.add(self, total: u8, byte: u8) -> u8 {
  match self {
    :sum => total +% byte
    :negated_sum => total -% byte
    :xor => total ^ byte
  }
}

// What the check byte at `position` should be in each row.
pub simd fn Check.expected(self, position: Int, rows: Table) -> List<u8> {
  var totals = List.filled(rows.count, @seed)
  for index in Int(@from)..@to {
    if index == position { continue }
    column = rows.column(index)[..totals.size]
    match @checksum {
      :sum => add_column(:sum, column, edit totals)
      :negated_sum => add_column(:negated_sum, column, edit totals)
      :xor => add_column(:xor, column, edit totals)
    }
  }

  totals
}

inline fn add_column(checksum: Checksum, column: [u8], edit totals: [u8]) {
  require column.size == totals.size

  for row in 0..totals.size { totals[row] = checksum.add(totals[row], column[row]) }
}

// Predictions start from real values, so a counter that skips is wrong just once. Before the first
// row, a field is taken to have been 0.
pub simd fn Rule.departures_in(self, rows: Table) -> Series {
  var padded: List<u32> = [0]
  @field.append_values(rows, edit padded)
  values = padded[1..]
  lasts = padded[..values.size]
  mask = u32(@field.mask())
  match @pattern {
    :constant(value) => Series.of(values.size, row => between32(value, values[row], mask))
    :slow => Series.of(values.size, row => between32(lasts[row], values[row], mask))
    :counter(counter) => {
      Series.of(values.size, row => between32(counter.after(lasts[row]), values[row], mask))
    }
    :check(check) => {
      totals = check.expected(@field.first, rows)
      expected = totals[..values.size]
      Series.of(values.size, row => between32(expected[row], values[row], mask))
    }
  }
}

// Fills in the field from its departures. The bytes that a check covers have to be there already.
pub simd fn Rule.restore(self, edit rows: Table, series: Series) {
  var values = series.words_by(departures.narrowed)
  mask = u32(@field.mask())
  match @pattern {
    :constant(constant) => for edit value in values { value = apply32(constant, value, mask) }
    :slow => add_up(edit values, 0, mask)
    :counter(counter) if counter.low == 0 and counter.high == mask => {
      add_up(edit values, counter.step, mask)
    }
    :counter(counter) => {
      var last = u32(0)
      for edit value in values {
        last = apply32(counter.after(last), value, mask)
        value = last
      }
    }
    :check(check) => {
      totals = check.expected(@field.first, rows)
      expected = totals[..values.size]
      for row, edit value in values { value = apply32(expected[row], value, mask) }
    }
  }

  @field.fill(edit rows, values)
}

// Turns departures into values, each of which was predicted to be `step` more than the last. Such a
// value is a running total, which takes three additions for eight rows.
inline fn add_up(edit values: [u32], step: u32, mask: u32) {
  var last = u32(0), start: Size = 0
  while start + 8 <= values.size {
    var totals = [u32(0); 8]
    for k in 0..8 {
      totals[k] = apply32(step, values[start + k], u32.max_value())
    }

    totals = add_earlier(add_earlier(add_earlier(totals, 1), 2), 4)
    for k in 0..8 { values[start + k] = (last +% totals[k]) & mask }
    last = last +% totals[7]
    start += 8
  }

  for edit value in values[start..] {
    last = apply32(last +% step, value, mask)
    value = last
  }
}

inline fn add_earlier(totals: [u32; 8], distance: Int) -> [u32; 8] {
  var earlier = [u32(0); 8], sums = totals
  for k in distance..8 { earlier[k] = totals[k - distance] }
  for k in 0..8 { sums[k] = sums[k] +% earlier[k] }
  sums
}
