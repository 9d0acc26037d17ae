// Lemmas for schedule.stet.
part of schedule

proof fn splits(laps: Int, at: Int, size: Int) {
  require laps >= 0, 0 <= at < size
  claim (laps * size + at) / size == laps and (laps * size + at) % size == at and laps * size >= 0
}

proof fn offsets_rise(slots: [Slot], slack: Int, from: Int, to: Int) {
  require is_well_spaced(slots, slack), 0 <= from <= to <= slots.size
  decreases to
  claim from == to or offset(slots, to) > offset(slots, from) + 2 * slack

  if from < to { offsets_rise(slots, slack, from, to - 1) }
}

proof fn later_is_due_later(slots: [Slot], slack: Int, a: Int, b: Int) {
  require is_well_spaced(slots, slack), slots.size > 0, 0 <= a < b
  claim due(slots, b) > due(slots, a) + 2 * slack

  size = slots.size
  if a / size == b / size {
    offsets_rise(slots, slack, a % size + 1, b % size + 1)
  } else {
    prove a / size < b / size
    offsets_rise(slots, slack, 0, size)
    offsets_rise(slots, slack, a % size + 1, size)
    offsets_rise(slots, slack, 0, b % size + 1)
    mul_monotonic(a / size + 1, b / size, offset(slots, size))
  }
}

proof fn times_differ(slots: [Slot], slack: Int, a: Int, b: Int) {
  require is_well_spaced(slots, slack), slots.size > 0, a >= 0, b >= 0
  claim a == b or (due(slots, a) - due(slots, b)).abs() > 2 * slack

  if a < b { later_is_due_later(slots, slack, a, b) }
  if b < a { later_is_due_later(slots, slack, b, a) }
}

proof fn next_is_due_first(slots: [Slot], slack: Int, next: Int, missed: Int) {
  require is_well_spaced(slots, slack), 0 <= next < slots.size, missed >= 0
  claim due(slots, next) == offset(slots, next) + slots[next].gap and next % slots.size == next
  claim missed == 0 or due(slots, next + missed) > due(slots, next) + 2 * slack

  splits(0, next, slots.size)
  if missed > 0 { later_is_due_later(slots, slack, next, next + missed) }
}

spec fn number_at_turn(places: [Int], size: Int, turn: Int) -> Int {
  if places.is_empty() or turn < 0 { return 0 }
  turn / places.size * size + places[turn % places.size]
}

// A slot that's on time has one of the two turns that the binary searches find.
proof fn turn_is_near(
  slots: [Slot],
  slack: Int,
  places: [Int],
  index: u32,
  next: Int,
  number: Int,
  target: Int,
  lap: Int,
  earliest: Int,
  early: Int,
) {
  spec period = offset(slots, slots.size)
  spec not_early = lap * places.size + early

  require is_well_spaced(slots, slack),
    are_places(places, slots, index),
    0 <= next < slots.size,
    next <= number
  require slots[number % slots.size].index == index, -slack <= due(slots, number) - target <= slack
  require period > 0, lap == max(0, target - 1) / period
  require 0 <= earliest <= places.size, earliest == 0 or places[earliest - 1] < next
  require 0 <= early <= places.size,
    early == 0 or lap * period + offset(slots, places[early - 1] + 1) < target
  require early == places.size or lap * period + offset(slots, places[early] + 1) >= target

  claim number == number_at_turn(places, slots.size, max(earliest, not_early - 1))
    or number == number_at_turn(places, slots.size, max(earliest, not_early))

  (laps, at) = (number / slots.size, number % slots.size)
  prove places.has(at)
  if places.find(at) is some(nth) {
    turn = laps * places.size + nth
    splits(laps, nth, places.size)
    prove number == number_at_turn(places, slots.size, turn)
    prove earliest <= turn by {
      if laps > 0 { mul_monotonic(1, laps, places.size) }
    }

    offsets_rise(slots, slack, 0, at + 1)
    offsets_rise(slots, slack, at + 1, slots.size)
    mul_nonnegative(laps, period)
    rest = target - 1 - laps * period
    prove 0 <= rest < period + slack
    if rest < period {
      splits(laps, rest, period)
      prove lap == laps
      if early < nth { offsets_rise(slots, slack, places[early] + 1, at + 1) }
      if early > nth + 1 { offsets_rise(slots, slack, at + 1, places[early - 1] + 1) }
      prove turn <= not_early <= turn + 1
    } else {
      splits(laps + 1, rest - period, period)
      prove lap == laps + 1 and at == slots.size - 1
      prove nth == places.size - 1 by {
        if nth < places.size - 1 { prove places[nth] < places[nth + 1] }
      }

      if early > 0 { offsets_rise(slots, slack, 0, places[early - 1] + 1) }
      prove early == 0
      prove not_early == turn + 1
    }
  }
}
