// Guesses a field's pattern from a sample of its values, in which 2i and 2i + 1 were neighbors.
import ./rules { Counter }

// The value that the field has in most frames, if there is one.
pub simd fn constant(values: [u32]) -> u32? {
  // A guess is quicker to check than a vote is to take.
  first = try values.first()
  if is_majority(first, values) { return first }

  var vote = Vote {}
  for value in values { vote.add(value) }
  if is_majority(vote.leader, values) { vote.leader } else { none }
}

inline fn is_majority(candidate: u32, values: [u32]) -> Bool {
  2 * values.count(value => value == candidate) > values.size
}

// A counter that's close to right for three pairs in four, if there is one. `mask` has the field's
// bits.
pub simd fn counter(values: [u32], mask: u32) -> Counter? {
  var best: Counter? = none, needed = (values.size / 2 * 3).ceil_div(4)

  // No counter is close to right for a pair that doesn't move.
  var moves = 0
  each_pair(values, (before, after) => { moves += Int(before != after) })
  if moves < needed { return none }

  for guess in [overflowing_counter(values, mask), restarting_counter(values, mask)] {
    some(candidate) = guess else continue
    hits = count_near_hits(candidate, values)
    if hits >= needed and not has_idle_low_bits(candidate) {
      best = candidate
      needed = hits + 1
    }
  }

  best
}

// A counter that uses all of its field's values.
fn overflowing_counter(values: [u32], mask: u32) -> Counter? {
  var steps = Vote {}
  each_pair(values, (before, after) => steps.add((after -% before) & mask))
  if steps.leader == 0 { return none }
  Counter { step: steps.leader, low: 0, high: mask }
}

// A counter such as 0 to 14, or 1 to 10. It always rises by one amount or falls by another, and the
// two add up to its modulus.
fn restarting_counter(values: [u32], mask: u32) -> Counter? {
  var rises = Vote {}, falls = Vote {}
  each_pair(values, (before, after) => {
    if after > before { rises.add(after - before) }
    if after < before { falls.add(before - after) }
  })

  (rise, fall) = (rises.leader, falls.leader)
  if rise == 0 or fall == 0 { return none }

  var low = mask
  each_pair(values, (before, after) => {
    if Int(after) - before == rise or Int(before) - after == fall {
      low = min(low, min(before, after))
    }
  })

  // If it stays well inside one half of the field, the top bits belong to something else.
  high = u64(low) + rise + fall - 1
  if high > mask or (low > 1 and (u64(low) ^ high) <= mask >> 1) { return none }
  Counter { step: rise, low, high: u32(high) }
}

// A byte that goes up by 16, or by 48, is really a counter in its high half.
fn has_idle_low_bits(candidate: Counter) -> Bool {
  step = candidate.signed_step().abs()
  unit = 1 << step.trailing_zeros()
  step / unit < unit and candidate.modulus() % unit == 0
}

// A large step may be a little off, as in a frame that carries its sender's clock. But steps
// that scatter around a round binary number come from an exact counter with another field below it.
pub fn count_near_hits(candidate: Counter, values: [u32]) -> Int {
  step = candidate.signed_step().abs()
  round = 1 << max(0, step.bit_width() - 3)
  slack = min(step % round, round - step % round) / 2
  var hits = 0
  each_pair(values, (before, after) => {
    hits += Int((Int(after) - Int(candidate.after(before))).abs() <= slack)
  })

  hits
}

inline fn each_pair(values: [u32], visit: fn(u32, u32)) {
  for i in 0..values.size / 2 { visit(values[2 * i], values[2 * i + 1]) }
}

// Boyer and Moore's majority vote. A value that has most of the votes ends up as the leader.
type Vote { leader: u32 = 0, lead: Int = 0 }

fn Vote.add(edit self, value: u32) {
  if @lead == 0 { @leader = value }
  @lead += if value == @leader { 1 } else { -1 }
}
