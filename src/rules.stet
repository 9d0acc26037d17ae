// The ways to predict a field. A rule never has to be right: where it isn't, the departure from its
// prediction is recorded.
import ./departures
import ./fields { Field }
import ./recording { Table }

// Counts from low to high, and then starts over. One that counts down by 1 has a step of one less
// than its modulus.
pub data Counter { step: u32, low: u32, high: u32 } where Int(low) + step <= high

pub type Checksum = sum | negated_sum | xor

// Covers the bytes from..to, apart from the check byte itself. The seed stands for all that's the
// same in each frame, such as a starting value, the identifier or a final inversion.
pub data Check { checksum: Checksum, from: u8, to: u8, seed: u8 }

// A slow field is predicted to keep the value that it had in the last frame of its type.
pub type Pattern = constant(u32) | slow | counter(Counter) | check(Check)

pub data Rule { field: Field, pattern: Pattern }

pub fn Counter.modulus(self) -> Int { Int(@high) - @low + 1 }

pub fn Counter.signed_step(self) -> Int {
  if 2 * Int(@step) > @modulus() { @step - @modulus() } else { @step }
}

// The modulus may be 2^32, but the result always fits.
pub inline fn Counter.after(self, value: u32) -> u32 {
  tested claim if @low <= value <= @high {
    result == @low + (Int(value) - @low + @step) % @modulus()
  }

  value +% if value > @high -% @step { @step -% (@high -% @low +% 1) } else { @step }
}

pub inline fn Checksum.add(self, total: u8, byte: u8) -> u8 {
  match self {
    :sum => total +% byte
    :negated_sum => total -% byte
    :xor => total ^ byte
  }
}

// What the check byte at `position` should be in each row.
pub simd fn Check.expected(self, position: Int, rows: Table) -> List<u8> {
  var totals = List.filled(rows.count, @seed)
  for index in Int(@from)..@to {
    if index == position { continue }
    column = rows.column(index)[..totals.size]
    match @checksum {
      :sum => add_column(:sum, column, edit totals)
      :negated_sum => add_column(:negated_sum, column, edit totals)
      :xor => add_column(:xor, column, edit totals)
    }
  }

  totals
}

inline fn add_column(checksum: Checksum, column: [u8], edit totals: [u8]) {
  require column.size == totals.size

  for row in 0..totals.size { totals[row] = checksum.add(totals[row], column[row]) }
}

// Passes each row and its prediction to `actual`, which returns the field's real value there.
// Predictions start from real values, so a counter that skips is wrong just once.
inline fn Rule.predict(self, rows: Table, actual: fn(Int, u64) -> u64) {
  var last = u64(0)
  match @pattern {
    :constant(value) => for row in 0..rows.count { _ = actual(row, value) }
    :slow => for row in 0..rows.count { last = actual(row, last) }
    :counter(counter) => for row in 0..rows.count { last = actual(row, counter.after(u32(last))) }
    :check(check) => for row, total in check.expected(@field.first, rows) { _ = actual(row, total) }
  }
}

pub fn Rule.departures_in(self, rows: Table) -> List<u64> {
  var series = @field.values(rows).map(value => u64(value))
  mask = @field.mask()
  @predict(rows, (row, predicted) => {
    value = series[row]
    series[row] = departures.between(predicted, value, mask)
    value
  })

  series
}

// Fills in the field from its departures. The bytes that a check covers have to be there already.
pub fn Rule.restore(self, edit rows: Table, take series: List<u64>) {
  mask = @field.mask()
  @predict(rows, (row, predicted) => {
    series[row] = departures.apply(predicted, series[row], mask)
    series[row]
  })

  @field.fill(edit rows, series.map(value => u32(value)))
}
