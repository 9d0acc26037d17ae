// Lemmas for schedule.stet.
part of schedule

proof fn splits(laps: Int, at: Int, size: Int) {
  require laps >= 0, 0 <= at < size
  claim (laps * size + at) / size == laps and (laps * size + at) % size == at and laps * size >= 0
}

proof fn offsets_rise(slots: [Slot], slack: Int, from: Int, to: Int) {
  require is_well_spaced(slots, slack), 0 <= from <= to <= slots.size
  decreases to
  claim from == to or offset(slots, to) > offset(slots, from) + 2 * slack

  if from < to { offsets_rise(slots, slack, from, to - 1) }
}

proof fn later_is_due_later(slots: [Slot], slack: Int, a: Int, b: Int) {
  require is_well_spaced(slots, slack), slots.size > 0, 0 <= a < b
  claim due(slots, b) > due(slots, a) + 2 * slack

  // The two are in the same lap, or a lap's end lies between them.
  size = slots.size
  if a / size == b / size {
    offsets_rise(slots, slack, a % size + 1, b % size + 1)
  } else {
    offsets_rise(slots, slack, 0, size)
  }
}

proof fn times_differ(slots: [Slot], slack: Int, a: Int, b: Int) {
  require is_well_spaced(slots, slack), slots.size > 0, a >= 0, b >= 0
  claim a == b or (due(slots, a) - due(slots, b)).abs() > 2 * slack

  if a < b { later_is_due_later(slots, slack, a, b) }
  if b < a { later_is_due_later(slots, slack, b, a) }
}

spec fn number_at_turn(places: [Int], size: Int, turn: Int) -> Int {
  if places.is_empty() or turn < 0 { return 0 }
  turn / places.size * size + places[turn % places.size]
}

// A slot that's on time has one of the two turns that the binary searches find.
proof fn turn_is_near(
  slots: [Slot],
  slack: Int,
  places: [Int],
  index: u32,
  next: Int,
  number: Int,
  target: Int,
  lap: Int,
  earliest: Int,
  early: Int,
) {
  spec period = offset(slots, slots.size)
  spec not_early = lap * places.size + early

  require is_well_spaced(slots, slack),
    are_places(places, slots, index),
    0 <= next < slots.size,
    next <= number
  require slots[number % slots.size].index == index, -slack <= due(slots, number) - target <= slack
  require period > 0, lap == max(0, target - 1) / period
  require 0 <= earliest <= places.size, earliest == 0 or places[earliest - 1] < next
  require 0 <= early <= places.size,
    early == 0 or lap * period + offset(slots, places[early - 1] + 1) < target
  require early == places.size or lap * period + offset(slots, places[early] + 1) >= target

  claim number == number_at_turn(places, slots.size, max(earliest, not_early - 1))
    or number == number_at_turn(places, slots.size, max(earliest, not_early))

  (laps, at) = (number / slots.size, number % slots.size)
  if places.find(at) is some(nth) {
    turn = laps * places.size + nth
    splits(laps, nth, places.size)
    prove number == number_at_turn(places, slots.size, turn)
    prove earliest <= turn

    offsets_rise(slots, slack, 0, at + 1)
    offsets_rise(slots, slack, at + 1, slots.size)
    rest = target - 1 - laps * period
    if rest < period {
      splits(laps, rest, period)
      if early < nth { offsets_rise(slots, slack, places[early] + 1, at + 1) }
    } else {
      splits(laps + 1, rest - period, period)
      prove lap == laps + 1 and at == slots.size - 1
    }
  }
}

proof fn one_more_placement(
  cycle: Cycle,
  frames: Recording,
  earlier: Series,
  codes: Series,
  count: Int,
) {
  spec next = next_after(earlier, cycle.slots.size, count)

  require count >= 0, every i in 0..count { earlier.number(i) == codes.number(i) }

  claim next_after(codes, cycle.slots.size, count) == next
  claim if are_well_placed(cycle, frames, earlier, count)
      and (count == 0
        or codes.number(count - 1) == extra_code
        or is_well_placed(cycle, frames, count, next, codes.number(count))) {
    are_well_placed(cycle, frames, codes, count + 1)
  }
}

// No poll can have been missed before a frame that isn't late.
proof fn a_run_in_turn(
  cycle: Cycle,
  frames: Recording,
  gaps: [i32],
  codes: Series,
  start: Int,
  count: Int,
  next: Int,
) {
  spec size = cycle.slots.size

  require gap_samples.are_gaps(gaps, frames.times),
    frames.order.size == gaps.size,
    codes.small.size == gaps.size
  require start > 0, count >= 0, start + count <= gaps.size, codes.is_zero_from(start)
  require 0 <= next < size, next == next_after(codes, size, start)
  require every k in 0..count { gaps[start + k] <= latest(cycle, next + k) }
  decreases count

  claim next_after(codes, size, start + count) == (next + count) % size
  claim if is_well_spaced(cycle.slots, cycle.slack)
      and are_well_placed(cycle, frames, codes, start) {
    are_well_placed(cycle, frames, codes, start + count)
  }

  if count > 0 {
    a_run_in_turn(cycle, frames, gaps, codes, start, count - 1, next)
    (i, slot) = (start + count - 1, (next + count - 1) % size)
    if is_well_spaced(cycle.slots, cycle.slack) { not_late_is_in_turn(cycle, frames, i, slot) }
  }
}

proof fn not_late_is_in_turn(cycle: Cycle, frames: Recording, i: Int, next: Int) {
  spec elapsed = gap_between(frames.times[i - 1], frames.times[i])

  require is_well_spaced(cycle.slots, cycle.slack),
    0 <= next < cycle.slots.size,
    0 < i < min(frames.order.size, frames.times.size)
  require elapsed <= cycle.slots[next].gap + cycle.slack

  claim is_well_placed(cycle, frames, i, next, 0)
}
