// Lines all of a block's frames up with the slots of a cycle. Runs of frames that are in turn and
// on time are passed in vectors, and any other frame is placed by itself (slot_choice.stet).
//
// Each frame is placed from the last one that filled a slot, and never by counting from the start.
// So a missed poll is one skip, and the frames after it are as predicted.
part of schedule

// `codes` has each frame's placement, and `bits` is a rough size for the cycle and the departures
// from it.
pub data Alignment { codes: Series, bits: Int }

// Roughly what it takes to describe a slot, and to code a frame that's out of turn.
const slot_bits = 24
const placement_bits = 12

// The most bits that an alignment has if all but so many frames are in turn and exactly on time.
pub fn most_bits(cycle: Cycle, surprises: Int) -> Int {
  slot_bits * cycle.slots.size + surprises * (placement_bits + 64)
}

// The slot that's next in turn after so many frames.
spec fn next_after(codes: Series, slot_count: Int, frames: Int) -> Int {
  if frames <= 0 or slot_count <= 0 { return 0 }
  next = next_after(codes, slot_count, frames - 1)
  code = codes.number(frames - 1)
  if code == extra_code { next } else { (next + max(code, 1)) % slot_count }
}

// If frame i is on time for some slot, counting from the frame before it, then it's placed in that
// slot.
spec fn is_well_placed(cycle: Cycle, frames: Recording, i: Int, next: Int, code: u64) -> Bool {
  opaque

  0 < i < min(frames.order.size, frames.times.size) and every missed: Size {
    elapsed = gap_between(frames.times[i - 1], frames.times[i])
    if is_on_time(cycle.slots, cycle.slack, next, missed, frames.order[i], elapsed) {
      placement_of(code) == :skip(missed)
    }
  }
}

spec fn are_well_placed(cycle: Cycle, frames: Recording, codes: Series, count: Int) -> Bool {
  every i in 1..count {
    codes.number(i - 1) == extra_code
      or is_well_placed(cycle, frames, i, next_after(codes, cycle.slots.size, i), codes.number(i))
  }
}

// Returns none if the bits would reach `budget`. `gaps` are the frames' `short_gaps`.
pub fn align(cycle: Cycle, frames: Recording, gaps: [i32], budget: Int) -> Alignment? {
  require frames.times.size == frames.order.size, cycle.slots.size > 0
  proved require gap_samples.are_gaps(gaps, frames.times)

  // Missed polls are one skip, at the frame after them, and every frame that's on time after that
  // is simply next in turn. Rounded times can't settle that alone (rounded_slots.stet).
  claim if result is some(aligned)
      and cycle.tick == 1
      and is_well_spaced(cycle.slots, cycle.slack) {
    are_well_placed(cycle, frames, aligned.codes, frames.order.size)
  }

  align_from(try earliest_mark(cycle, frames, budget), cycle, frames, gaps, budget)
}

// A long cycle's rounds look alike, so a block's first frames don't show where in it they are. This
// finds out by aligning them backward from the cycle's own mark.
fn earliest_mark(cycle: Cycle, frames: Recording, budget: Int) -> Mark? {
  (mark, size) = (cycle.mark, cycle.slots.size)
  if mark.frame == 0 { return mark }

  slots = List.filled_by(size, back => Slot {
    index: cycle.slots[(mark.slot - back).floor_mod(size)].index,
    gap: cycle.slots[(mark.slot - back + 1).floor_mod(size)].gap,
  })

  times = frames.times[..=mark.frame].reversed()
  latest_time = times.max() else panic("the marked frame has a time")
  mirrored = Recording {
    tables: frames.tables.map(rows => Table { frame_type: rows.frame_type }),
    order: frames.order[..=mark.frame].reversed(),
    times: times.map(time => latest_time - time),
  }

  gaps = gap_samples.short_gaps(mirrored.times)
  backward = Cycle { slots, slack: cycle.slack, tick: cycle.tick }
  aligned = try align_from(Mark {}, backward, mirrored, gaps, budget)

  var codes = Cursor(aligned.codes), earliest = mark, slot = mark.slot + 1
  for frame in reverse 0..=mark.frame {
    if placement_of(codes.next() else panic("each frame has a placement")) is some(:skip(count)) {
      slot = (slot - 1 - count).floor_mod(size)
      earliest = Mark { frame, slot }
    }
  }

  earliest
}

// Any frames before `start` are extras.
fn align_from(
  start: Mark,
  cycle: Cycle,
  frames: Recording,
  gaps: [i32],
  budget: Int,
) -> Alignment? {
  require frames.times.size == frames.order.size, cycle.slots.size > 0
  proved require gap_samples.are_gaps(gaps, frames.times)
  claim if result is some(aligned)
      and cycle.tick == 1
      and is_well_spaced(cycle.slots, cycle.slack) {
    are_well_placed(cycle, frames, aligned.codes, frames.order.size)
  }

  var schedule = Schedule(cycle.slots, cycle.slack, is_rounded: cycle.tick > 1)
  places = places_by_type(cycle.slots, frames.tables.size)
  expected = Timetable(cycle)
  var codes = Series.zeros(frames.order.size), bits = slot_bits * cycle.slots.size
  var last_filled: Time? = none, i = 0
  while i < frames.order.size {
    invariant codes.is_whole() and codes.is_zero_from(i)
    invariant schedule.next == next_after(codes, cycle.slots.size, i)
      and schedule.next < cycle.slots.size
    invariant i == 0 or codes.number(i - 1) == extra_code or last_filled == frames.times[i - 1]

    // The claim holds of the frames so far.
    invariant if cycle.tick == 1 and is_well_spaced(cycle.slots, cycle.slack) {
      are_well_placed(cycle, frames, codes, i)
    }

    placement =
      schedule.placement_for(places[frames.order[i]], expected.types, frames, i, last_filled, start)
    spec (earlier, next) = (codes, schedule.next)
    wait = if placement is :skip(count) { schedule.advance(count).1 } else { 0 }
    due = u64(last_filled else 0) +% wait
    bits += schedule.error_bits(placement, due, frames.times[i])
    if placement != :skip(0) {
      bits += placement_bits
      codes.set(i, code_of(placement))
    }

    prove placement_of(codes.number(i)) == placement
    proof {
      if cycle.tick == 1
          and is_well_spaced(cycle.slots, cycle.slack)
          and i > 0
          and earlier.number(i - 1) != extra_code {
        prove is_well_placed(cycle, frames, i, next, codes.number(i)) by {
          unfold is_well_placed(cycle, frames, i, next, codes.number(i))
        }
      }

      one_more_placement(cycle, frames, earlier, codes, i)
    }

    i += 1
    if placement != :extra {
      (count, error_bits) = expected.count_on_time(schedule.next, frames.order[i..], gaps[i..])
      proof a_run_in_turn(cycle, frames, gaps, codes, i, count, schedule.next)
      schedule.next = (schedule.next + count) % cycle.slots.size
      if not schedule.is_rounded { bits += error_bits }
      i += count
      last_filled = frames.times[i - 1]
    }

    if bits >= budget { return none }
  }

  Alignment { codes, bits }
}

// Errors from rounding are left out, since the clock predicts them.
inline fn Schedule.error_bits(self, placement: Placement, due: u64, time: Time) -> Int {
  departure = departures.between(due, u64(time), u64.max_value())
  is_rounding = @is_rounded and placement != :extra and departure / 2 <= u64(@slack)
  if is_rounding { 0 } else { departure.bit_width() }
}

fn places_by_type(slots: [Slot], type_count: Size) -> List<List<Int>> {
  claim result.size == type_count
  claim every index: u32 {
    if index < type_count { are_places(result[index], slots, index) }
  }

  var places = List.filled(type_count, List<Int>())
  for at, slot in slots { places[slot.index].push(at) }

  places
}

const lane_count = 16

// A cycle's slots in a form for vectors, which go on past its end into the next laps. A frame is on
// time if its gap is from `least` to `most`.
type Timetable {
  size: Size,
  types: List<u32>,
  gaps: List<i32>,
  least: List<i32>,
  most: List<i32>,
  cycle: ProofOnly<Cycle>,
}
  claim @cycle.slots.size > 0 and @size > 0 and @size % @cycle.slots.size == 0
  claim every number, gap in @most { gap <= latest(@cycle, number) }

// The longest short gap that can be on time for a slot.
spec fn latest(cycle: Cycle, number: Int) -> Int {
  if cycle.slots.is_empty() or number < 0 { return 0 }
  min(cycle.slots[number % cycle.slots.size].gap + cycle.slack, max_short_gap)
}

fn Timetable.new(cycle: Cycle) -> Timetable {
  require cycle.slots.size > 0
  claim result.cycle == cycle

  lap = cycle.slots.size
  var types = List<u32>(), gaps = List<i32>(), least = List<i32>(), most = List<i32>()
  for at, slot in cycle.slots {
    gap_after = cycle.slots[if at + 1 < lap { at + 1 } else { 0 }].gap
    types.push(slot.index)
    gaps.push(i32(min(slot.gap, max_short_gap)))
    least.push(
      i32(if slot.gap > max_short_gap { i32.max_value() } else { max(0, slot.gap - cycle.slack) })
    )
    most.push(
      i32(min(slot.gap + most_lateness(cycle.slack, gap_after, cycle.tick > 1), max_short_gap))
    )
  }

  // Laps are added until a vector can't pass a whole one, and then as far as a frame looks ahead.
  size = lane_count.round_up(lap)
  for at in 0..size - lap + types_compared(lap) {
    types.push(types[at])
    gaps.push(gaps[at])
    least.push(least[at])
    most.push(most[at])
  }

  Timetable { size, types, gaps, least, most, cycle: proof_only(cycle) }
}

// How many of these frames in a row are in turn and on time from slot `start` on, and the bits in
// their errors. It may leave out the last few.
simd fn Timetable.count_on_time(self, start: Size, order: [u32], gaps: [i32]) -> (Int, Int) {
  require gaps.size == order.size
  claim 0 <= result.0 <= order.size
    and every k in 0..result.0 { gaps[k] <= latest(@cycle, start + k) }

  size = @size
  (types, due) = (@types[..size + lane_count], @gaps[..size + lane_count])
  (least, most) = (@least[..size + lane_count], @most[..size + lane_count])
  var at: Size = 0, slot = start, bits = [u32(0); lane_count], widths = [u32(0); lane_count]
  spec var passed = 0
  while at + lane_count <= order.size {
    invariant slot >= 0
      and passed >= 0
      and slot + passed == start + at
      and passed % @cycle.slots.size == 0

    spec passed += if slot >= size { size } else { 0 }
    if slot >= size { slot -= size }
    if slot >= size { panic("a vector doesn't pass a whole lap") }

    var fitting = u32(0)
    for k in 0..lane_count {
      gap = gaps[at + k]
      fits = (order[at + k] == types[slot + k]) & (gap >= least[slot + k]) & (gap <= most[slot + k])
      fitting |= if fits { u32(1) << k } else { 0 }
    }

    prove every k in at..at + lane_count {
      if has_bit32(fitting, k - at) { gaps[k] <= latest(@cycle, start + k) }
    }

    for k in 0..lane_count {
      error = gaps[at + k] -% due[slot + k]
      widths[k] = u32(u32.wrap((error <<% 1) ^ (error >> 31)).bit_width())
    }

    if fitting != 0xffff {
      count = u32((~fitting).trailing_zeros())
      for k in 0..lane_count {
        bits[k] = bits[k] +% if u32(k) < count { widths[k] } else { 0 }
      }

      at += count
      break
    }

    for k in 0..lane_count { bits[k] = bits[k] +% widths[k] }
    at += lane_count
    slot += lane_count
  }

  var total = u32(0)
  for k in 0..lane_count { total = total +% bits[k] }
  (at, total)
}
