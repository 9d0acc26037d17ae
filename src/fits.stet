// Measures how well a counter fits a field, and finds its range. It reads all of a type's frames,
// since a sample would overlook a rare wrap.
part proofs/fits

import ./fields { Field }
import ./recording { Table }
import ./rules { Counter, Rule }

pub data Fit {
  field: Field,
  counter: Counter,
  steps: Int,
  wrong_steps: Int,   // They include any that began outside its range.
  jumps: Int,         // The wrong steps that a single garbled frame doesn't explain.
  restarts: Int = 0,  // The wraps that its range was worked out from, unless it just overflows.
}

pub fn Fit.rule(self) -> Rule { Rule { field: @field, pattern: :counter(@counter) } }

pub fn Fit.is_counter(self) -> Bool { @counter.step != 0 and 10 * @wrong_steps <= @steps }

// About how often it started over.
pub fn Fit.wraps(self) -> Int {
  (@steps - @wrong_steps) * @counter.signed_step().abs() / @counter.modulus()
}

// The restarts that may as well have been jumps.
pub fn Fit.doubtful_restarts(self) -> Int {
  if @restarts == 1 or (@restarts <= 3 and @is_one_step_short()) { @restarts } else { 0 }
}

// Such a counter restarts just as an overflowing one seems to, if a poll is missed at its wrap.
fn Fit.is_one_step_short(self) -> Bool {
  @counter.modulus() + @counter.signed_step().abs() == Int(@field.mask()) + 1
}

// Whether it's wrong at a step where `low_part`, a counter in its low bits, wraps.
pub fn Fit.drops_a_carry(self, low_part: Fit, rows: Table) -> Bool {
  values = @field.values(rows)
  mask = u32(low_part.field.mask())
  counts_down = low_part.counter.signed_step() < 0
  not @steps.all_below(row => {
    (before, after) = (values[row], values[row + 1])
    wraps = leads(low_part.counter, before & mask, after & mask, 1)
      and (after & mask > before & mask) == counts_down
    not wraps or leads(@counter, before, after, 1)
  })
}

// The steps that it got wrong by more than `slack`.
pub fn Fit.wrong_steps_beyond(self, slack: Int, rows: Table) -> Int {
  @rule().departures_in(rows).words()[1..].count(departure => departure > 2 * slack)
}

// In how many of the rows up to `end` the field doesn't take the counter's step.
pub spec fn true_wrong_steps(field: Field, counter: Counter, rows: Table, end: Int) -> Int {
  range_list(1, end)
    .count(row => not counter.steps(field.value_in(rows, row - 1), field.value_in(rows, row)))
}

pub spec fn Fit.is_true_of(self, rows: Table) -> Bool {
  @steps == rows.count - 1 and @wrong_steps == true_wrong_steps(@field, @counter, rows, rows.count)
}

// The counter with the fewest wrong steps, of those that usually add `step` in the field's width.
pub fn best(field: Field, rows: Table, step: u32) -> Fit {
  claim result.field == field
  claim if field.byte_count() <= fields.max_bytes { result.is_true_of(rows) }

  // It's never worse than the plain counter that uses all of the field's values.
  claim if field.byte_count() <= fields.max_bytes {
    result.wrong_steps <= true_wrong_steps(
      field,
      Counter { step, low: 0, high: u32(field.mask()) },
      rows,
      rows.count,
    )
  }

  values = Values(field, rows)
  overflowing = Counter { step, low: 0, high: u32(field.mask()) }
  var jump_rows = List<u32>()
  var found = values.measure(overflowing, edit jump_rows)
  can_do_without_range = found.is_counter()
  for (counter, restarts) in restarting_counters(overflowing, values, jump_rows) {
    fit = Fit { ..values.measure(counter, edit jump_rows), restarts }

    // One restart isn't enough to go on, unless it's a typical one.
    is_fluke = restarts == 1 and (counter.low > 1 or fit.is_one_step_short())
    if fit.wrong_steps < found.wrong_steps and not (is_fluke and can_do_without_range) {
      found = fit
    }
  }

  found
}

// How often the field changes, apart from garbled frames.
pub fn lasting_changes(field: Field, rows: Table) -> Int {
  standing = Counter { step: 0, low: 0, high: u32(field.mask()) }
  var jump_rows = List<u32>()
  Values(field, rows).measure(standing, edit jump_rows).jumps
}

// A field in each row. One that's within a byte is read where it is, 32 rows to a vector.
type Values { field: Field, count: Size, column: [u8], words: List<u32> }

spec fn Values.are_from(self, rows: Table) -> Bool {
  @count == rows.count
    and @column.size == @count
    and (every row in 0..@count { @column[row] == rows.byte(@field.first, row) })
    and if @field.byte_count() == 1 {
      @words.is_empty()
    } else {
      @words.size == @count and every row in 0..@count { @words[row] == @field.value_in(rows, row) }
    }
}

fn Values.new(field: Field, rows: Table) -> Values {
  claim result.field == field
    and if field.byte_count() <= fields.max_bytes { result.are_from(rows) }

  words = if field.byte_count() == 1 { [] } else { field.values(rows) }
  Values { field, count: rows.count, column: rows.column(field.first), words }
}

inline fn Values.at(self, row: Int) -> Int {
  if @words.is_empty() {
    (Int(@column[row]) >> @field.shift) & Int(@field.mask())
  } else {
    @words[row]
  }
}

// How much it changed from the row before, at each of these.
inline fn Values.changes_at(self, rows: [u32]) -> List<Int> {
  if not @words.is_empty() { return rows.map(row => Int(@words[row]) - @words[row - 1]) }
  (column, bits, shift) = (@column, @field.bits_at(0), @field.shift)
  rows.map(row => (Int(column[row] & bits) - (column[row - 1] & bits)) >> shift)
}

// Replaces `jump_rows` with the row after each jump.
simd fn Values.measure(self, counter: Counter, edit jump_rows: List<u32>) -> Fit {
  claim result.field == @field and result.counter == counter
  claim every rows: Table {
    if @are_from(rows) { result.is_true_of(rows) }
  }

  jump_rows.clear()
  wrong_steps = if @field.byte_count() == 1 {
    byte_wrong_steps(@column, @field, counter, edit jump_rows)
  } else {
    word_wrong_steps(@words, counter, edit jump_rows)
  }

  prove every rows: Table {
    if @are_from(rows) {
      wrong_steps == true_wrong_steps(@field, counter, rows, rows.count)
    }
  } by {
    wrong_steps_agree(self, counter, rows)
  }

  Fit { field: @field, counter, steps: @count - 1, wrong_steps, jumps: jump_rows.size }
}

inline fn byte_wrong_steps(
  bytes: [u8],
  field: Field,
  counter: Counter,
  edit jump_rows: List<u32>,
) -> Int {
  require field.byte_count() == 1, counter.high <= field.mask()
  claim result == range_list(1, bytes.size)
    .count(row => not counter.steps(in_byte(field, bytes[row - 1]), in_byte(field, bytes[row])))

  in_place = ByteCounter(counter, field)
  prove every before: u8 {
    every after: u8 {
      in_place.leads(before, after, 1)
        == counter.steps(in_byte(field, before), in_byte(field, after))
    }
  } by {
    steps_in_place(in_place, counter, field, before, after)
  }

  find_wrong_steps(
    bytes,
    edit jump_rows,
    (before, after, steps) => in_place.leads(before, after, steps),
  )
}

inline fn word_wrong_steps(words: [u32], counter: Counter, edit jump_rows: List<u32>) -> Int {
  claim result
    == range_list(1, words.size).count(row => not counter.steps(words[row - 1], words[row]))

  find_wrong_steps(
    words,
    edit jump_rows,
    (before, after, steps) => leads(counter, before, after, steps),
  )
}

spec fn in_byte(field: Field, byte: u8) -> u32 { (u32(byte) >> field.shift) & u32(field.mask()) }

// Whether the counter is in its range at `before`, and is at `after` one or two steps later.
inline fn leads(counter: Counter, before: u32, after: u32, steps: Int) -> Bool {
  claim if steps == 1 { result == counter.steps(before, after) }

  next = counter.after(before)
  (before -% counter.low <= counter.high -% counter.low)
    & (after == if steps == 1 { next } else { counter.after(next) })
}

// A counter with all its numbers shifted up to its `bits` of a byte. Above `last`, it wraps.
data ByteCounter { bits: u8, low: u8, span: u8, last: u8, step: u8, wrap: u8 }

// Stepping a counter where it lies in its byte is the same as stepping its value.
proof fn steps_in_place(
  in_place: ByteCounter,
  counter: Counter,
  field: Field,
  before: u8,
  after: u8,
) {
  require field.byte_count() == 1,
    counter.high <= field.mask(),
    in_place == ByteCounter(counter, field)
  claim in_place.leads(before, after, 1)
    == counter.steps(in_byte(field, before), in_byte(field, after))
  claim in_place.leads(before, after, 2)
    == leads(counter, in_byte(field, before), in_byte(field, after), 2)

  value = in_byte(field, before)
  byte_is_shifted(field, before)
  byte_is_shifted(field, after)
  prove ((before & in_place.bits) -% in_place.low <= in_place.span)
    == (counter.low <= value <= counter.high)

  if counter.low <= value <= counter.high {
    one_step_in_place(in_place, counter, field, value, before & in_place.bits)
    one_step_in_place(
      in_place,
      counter,
      field,
      counter.after(value),
      in_place.after(before & in_place.bits),
    )
    prove in_place.leads(before, after, 1) == (in_byte(field, after) == counter.after(value))

    prove in_place.leads(before, after, 2)
      == (in_byte(field, after) == counter.after(counter.after(value)))
  }
}

fn ByteCounter.new(counter: Counter, field: Field) -> ByteCounter {
  Counter { step, low, high } = counter
  shift = field.shift
  ByteCounter {
    bits: field.bits_at(0),
    low: u8(low << shift),
    span: u8((high - low) << shift),
    last: u8((high - step) << shift),
    step: u8(step << shift),
    wrap: u8.wrap((Int(step) - counter.modulus()) * (1 << shift)),
  }
}

inline fn ByteCounter.after(self, value: u8) -> u8 {
  value +% if value > @last { @wrap } else { @step }
}

inline fn ByteCounter.leads(self, before: u8, after: u8, steps: Int) -> Bool {
  next = @after(before & @bits)
  ((before & @bits) -% @low <= @span)
    & (after & @bits == if steps == 1 { next } else { @after(next) })
}

// Returns the number of steps that a counter got wrong. A wrong step is a jump unless the frame at
// either end was garbled, which means that the counter ran on from the row before it to the row
// after.
inline fn find_wrong_steps<T: Plain>(
  values: [T],
  edit jump_rows: List<u32>,
  leads_to: fn(T, T, Int) -> Bool,
) -> Int {
  claim result
    == range_list(1, values.size).count(at => not leads_to(values[at - 1], values[at], 1))

  var wrong_steps = 0, row = 1
  while row < values.size {
    invariant 1 <= row <= max(1, values.size)
    invariant wrong_steps
      == range_list(1, row).count(at => not leads_to(values[at - 1], values[at], 1))

    var wrong = u32(0), explained = u32(0), count = 1
    if 2 <= row < values.size - 1 and values.size >= 35 {
      // The last run overlaps the one before.
      start = min(row, values.size - 33)
      near = values[start - 2..start + 33]
      for k in 0..32 {
        wrong |= if leads_to(near[k + 1], near[k + 2], 1) { 0 } else { u32(1) << k }
      }

      prove every at in start..start + 32 {
        has_bit32(wrong, at - start) == not leads_to(values[at - 1], values[at], 1)
      }

      if wrong == 0 {
        row = start + 32
        continue
      }

      for k in 0..32 {
        is_explained = leads_to(near[k], near[k + 2], 2) | leads_to(near[k + 1], near[k + 3], 2)
        explained |= if is_explained { u32(1) << k } else { 0 }
      }

      (wrong, explained, count) =
        (wrong >> (row - start), explained >> (row - start), start + 32 - row)
    } else {
      wrong = u32(not leads_to(values[row - 1], values[row], 1))
      explained = u32(
        (row >= 2 and leads_to(values[row - 2], values[row], 2))
          or (row + 1 < values.size and leads_to(values[row - 1], values[row + 1], 2))
      )
    }

    prove every at in row..row + 32 {
      has_bit32(wrong, at - row)
        == (at < row + count and not leads_to(values[at - 1], values[at], 1))
    }

    proof ones_are_bits(wrong, row, count)
    prove wrong.count_ones()
      == range_list(row, row + count).count(at => not leads_to(values[at - 1], values[at], 1))
    wrong_steps += wrong.count_ones()
    var jumped = wrong & ~explained
    while jumped != 0 {
      jump_rows.push(u32(row + jumped.trailing_zeros()))
      jumped &= jumped - 1
    }

    row += count
  }

  wrong_steps
}

// A counter such as 0 to 14 always rises by one amount or falls by another, and the two add up to
// its modulus. One is the overflowing counter's step, and the other shows among its jumps.
simd fn restarting_counters(
  overflowing: Counter,
  values: Values,
  jump_rows: [u32],
) -> List<(Counter, Int)> {
  size = overflowing.modulus()
  step = Int(overflowing.step)
  if size == 2 or jump_rows.is_empty() { return [] }
  changes = values.changes_at(jump_rows)

  // The real restart is the one whose laps account for most of the counting.
  var change = 0, restarts = 0, rise = 0, modulus = 0
  for (each, count) in frequencies(changes) {
    (up, down, usual) = if each < 0 {
      (step, -each, step)
    } else {
      (each, size - step, size - step)
    }

    is_restart = 0 < usual < 2 * each.abs() and up + down < size
    if is_restart and count * (up + down) > restarts * modulus {
      (change, restarts, rise, modulus) = (each, count, up, up + down)
    }
  }

  pace = min(rise, modulus - rise)
  if restarts == 0 or 2 * (restarts + 1) * modulus < (values.count - 1) * pace { return [] }

  var lowest = List<Int>()
  for i, row in jump_rows {
    if changes[i] == change { lowest.push(values.at(row) - max(change, 0)) }
  }

  if not lowest.is_sorted() { lowest.sort() }

  // A lap's lowest value is less than a step above `low`. Of the ranges that allow, those from 0
  // and 1 are the likeliest.
  var distinct = copy lowest
  distinct.dedup()
  highest_low = distinct.max_by(low => {
    lowest.partition_point(each => each < low + pace) - lowest.partition_point(each => each < low)
  }) else panic("each kind of restart was seen")

  limit = min(highest_low, size - modulus)
  var counters = List<Counter>()
  for low in [0, 1, limit] {
    if highest_low - pace < low <= limit {
      counters.push_unique(Counter { step: u32(rise), low: u32(low), high: u32(low + modulus - 1) })
    }
  }

  counters.map(counter => (counter, lowest.size))
}

// Each different number and how often it comes, in the order that they first do.
fn frequencies(numbers: [Int]) -> List<(Int, Int)> {
  var counts = List<(Int, Int)>(), places = Map<Int, Int>()

  // The place of the last number with each remainder saves most lookups.
  var recent = [u32(0); 256]
  for number in numbers {
    var place = Int(recent[number & 255])
    if place >= counts.size or counts[place].0 != number {
      place = places.get_or_insert(number, counts.size)
      if place == counts.size { counts.push((number, 0)) }
      recent[number & 255] = u32(place)
    }

    counts[place].1 += 1
  }

  counts
}
