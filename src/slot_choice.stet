// Chooses a slot for one frame, from its time if that fits one, and otherwise from the order of the
// frames after it. Whether the frame fills that slot or is an extra is for extras.stet to say.
part of schedule

// A frame that's out of turn is tried in this many of its type's slots, against the frames after
// it.
const max_slots_tried = 32
const lookahead = 256

// Their types are compared for at least a lap, since nothing less may show which round it is.
fn types_compared(lap: Size) -> Size { max(lap, lookahead) }

// Whether jitter can't make one slot's time look like another's.
spec fn is_well_spaced(slots: [Slot], slack: Int) -> Bool {
  slack >= 0 and every slot in slots { slot.gap > 2 * slack }
}

// Whether a frame of this type, so long after the last one, is on time for the slot that comes
// after `missed` others from slot `next` on.
spec fn is_on_time(
  slots: [Slot],
  slack: Int,
  next: Int,
  missed: Int,
  index: u32,
  elapsed: Int,
) -> Bool {
  0 <= next < slots.size
    and missed >= 0
    and slots[(next + missed) % slots.size].index == index
    and -slack <= due(slots, next + missed) - offset(slots, next) - elapsed <= slack
}

// Whether these are all of a type's slots, in order.
spec fn are_places(places: [Int], slots: [Slot], index: u32) -> Bool {
  (every at in places { 0 <= at < slots.size and slots[at].index == index })
    and (every j in 0..places.size {
      every i in 0..j { places[i] < places[j] }
    })
    and every at in 0..slots.size {
      if slots[at].index == index { places.has(at) }
    }
}

// How late a frame that's in turn may be, before it's asked whether polls were missed. Rounding
// alone can delay it past the slots that follow.
inline fn most_lateness(slack: Int, gap_after: Int, is_rounded: Bool) -> Int {
  if is_rounded { slack } else { min(slack, gap_after / 2) }
}

// Places frame `current`. `places` are the slots of its type, and `types` are a timetable's.
inline fn Schedule.placement_for(
  self,
  places: [Int],
  types: [u32],
  frames: Recording,
  current: Int,
  last_filled: Time?,
  start: Mark,
) -> Placement {
  proved require 0 <= current < frames.order.size

  // However many polls were just missed, a frame that's on time gets its own slot.
  claim every missed: Size {
    if last_filled is some(time)
        and current < frames.times.size
        and not @is_rounded
        and is_well_spaced(@slots, @slack)
        and are_places(places, @slots, frames.order[current])
        and is_on_time(
          @slots,
          @slack,
          @next,
          missed,
          frames.order[current],
          gap_between(time, frames.times[current]),
        ) {
      result == :skip(missed)
    }
  }

  if is_outside_cycle(places, current, last_filled, start) { return :extra }
  some(last_time) = last_filled else return :skip(start.slot)

  elapsed = gap_between(last_time, frames.times[current])
  is_in_turn = @slots[@next].index == frames.order[current]
  late = elapsed - @slots[@next].gap
  prove every missed: Size {
    if is_well_spaced(@slots, @slack)
        and is_on_time(@slots, @slack, @next, missed, frames.order[current], elapsed) {
      if missed == 0 { is_in_turn and -@slack <= late <= @slack } else { late > @slack }
    }
  }

  if is_in_turn
      and -@slack <= late <= most_lateness(@slack, @slots[@after(@next)].gap, @is_rounded) {
    return :skip(0)
  }

  choice = @choose_slot(places, types, frames, current, elapsed)
  if @is_extra(choice, places, types, frames, current, last_time) {
    :extra
  } else {
    :skip(choice.skip)
  }
}

// The skip to the slot that a frame fills, unless it's an extra.
data SlotChoice { skip: Size, basis: Basis }

type Basis =
  | confirmed            // The frame is on time for the slot, and so are the coming ones after it.
  | likely               // Its time, its turn or the coming frames' times point to the slot.
  | order(in_turn: Int)  // Nothing does but that so many of the coming frames are then in turn.

// For a frame that's out of turn, or isn't on time for the next slot.
inline fn Schedule.choose_slot(
  self,
  places: [Int],
  types: [u32],
  frames: Recording,
  current: Int,
  elapsed: Int,
) -> SlotChoice {
  if @is_rounded {
    if @choose_by_rounded_time(places, types, frames, current, elapsed) is some(choice) {
      return choice
    }
  } else if @skip_by_time(places, elapsed) is some(skip) {
    return SlotChoice { skip, basis: :likely }
  }

  if @slots[@next].index == frames.order[current] {
    return SlotChoice { skip: @skip_by_spacing(places, frames, current) else 0, basis: :likely }
  }

  (skip, in_turn) = @skip_by_order(places, types, frames, current)
  SlotChoice { skip, basis: :order(in_turn) }
}

// The skip to whichever of these slots, in any lap, is due nearest to `elapsed`, if that's on time.
fn Schedule.skip_by_time(self, places: [Int], elapsed: Int) -> Int? {
  claim every missed: Size {
    every index: u32 {
      if is_well_spaced(@slots, @slack)
          and are_places(places, @slots, index)
          and is_on_time(@slots, @slack, @next, missed, index, elapsed) {
        result == missed
      }
    }
  }

  if @period() == 0 { return none }

  // Turns count the type's slots through all laps, from the start of this one.
  target = @offsets[@next] + elapsed
  lap = max(0, target - 1) / @period()
  earliest = places.partition_point(at => at < @next)
  not_early =
    lap * places.size + places.partition_point(at => lap * @period() + @offsets[at + 1] < target)

  first = max(earliest, not_early - 1)
  last = max(earliest, not_early)
  (early_slot, early_error) = @slot_at_turn(places, first, target)
  (late_slot, late_error) = @slot_at_turn(places, last, target)
  prove every missed: Size {
    every index: u32 {
      if is_well_spaced(@slots, @slack)
          and are_places(places, @slots, index)
          and is_on_time(@slots, @slack, @next, missed, index, elapsed) {
        (early_slot == @next + missed or late_slot == @next + missed)
          and (early_slot == @next + missed or early_error > @slack)
          and (late_slot == @next + missed or late_error > @slack)
      }
    }
  } by {
    turn_is_near(
      @slots,
      @slack,
      places,
      index,
      @next,
      @next + missed,
      target,
      lap,
      earliest,
      not_early - lap * places.size,
    )
    times_differ(@slots, @slack, early_slot, @next + missed)
    times_differ(@slots, @slack, late_slot, @next + missed)
  }

  if min(early_error, late_error) > @slack { return none }
  Size.of((if late_error < early_error { late_slot } else { early_slot }) - @next)
}

// The slot's number, and how far from `target` it's due.
fn Schedule.slot_at_turn(self, places: [Int], turn: Int, target: Int) -> (Int, Int) {
  claim if turn >= 0 and every at in places { 0 <= at < @slots.size } {
    result.0 >= 0
      and result.0 == number_at_turn(places, @slots.size, turn)
      and result.1 == (due(@slots, result.0) - target).abs()
  }

  (laps, at) = (turn / places.size, places[turn % places.size])
  (laps * @slots.size + at, (laps * @period() + @offsets[at + 1] - target).abs())
}

// The least skip after which the most of the coming frames are in turn, and how many that is.
fn Schedule.skip_by_order(
  self,
  places: [Int],
  types: [u32],
  frames: Recording,
  current: Int,
) -> (Int, Int) {
  var best = 0, most = -1
  for at in @nearest(places) {
    in_turn = @frames_in_turn(@after(at), types, frames, current)
    if in_turn > most { (best, most) = (at, in_turn) }
  }

  (@skip_to(best), most)
}

// The first skip after which a whole lap of frames is on time.
fn Schedule.skip_by_spacing(self, places: [Int], frames: Recording, current: Int) -> Int? {
  lap = min(@slots.size, coming(frames, current).size)
  for at in @nearest(places) {
    if @frames_on_time(@after(at), frames, current) >= lap { return @skip_to(at) }
  }

  none
}

fn Schedule.skip_to(self, at: Int) -> Int { (at - @next).floor_mod(@slots.size) }

// The slots that are worth trying, in the order that they come up.
fn Schedule.nearest(self, places: [Int]) -> List<Int> {
  first = places.partition_point(at => at < @next)
  List.filled_by(min(places.size, max_slots_tried), i => {
    places[if first + i < places.size { first + i } else { first + i - places.size }]
  })
}

fn coming(frames: Recording, current: Int) -> [u32] {
  frames.order[current + 1..].first_items(lookahead)
}

// How many frames after `current` have the types of the slots from `start` on.
simd fn Schedule.frames_in_turn(
  self,
  start: Size,
  types: [u32],
  frames: Recording,
  current: Int,
) -> Int {
  actual = frames.order[current + 1..].first_items(types_compared(@slots.size))
  expected = types[start..][..actual.size]
  var at: Size = 0
  while at + 8 <= actual.size {
    var differing = u32(0)
    for k in 0..8 {
      differing |= if actual[at + k] != expected[at + k] { u32(1) << k } else { 0 }
    }

    if differing != 0 { return at + differing.trailing_zeros() }
    at += 8
  }

  while at < actual.size and actual[at] == expected[at] { at += 1 }
  at
}

// How many have the types of the slots from `start` on, and their gaps as well.
fn Schedule.frames_on_time(self, start: Size, frames: Recording, current: Int) -> Int {
  (types, times) = (coming(frames, current), frames.times[current..])
  var at = start
  for i, index in types {
    slot = @slots[at]
    error = (gap_between(times[i], times[i + 1]) - slot.gap).abs()
    if slot.index != index or error > @slack { return i }

    at = @after(at)
  }

  types.size
}
