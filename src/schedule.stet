// Lines a recording's frames up with the slots of a cycle.
//
// Each frame is placed from the last one that filled a slot, and never by counting from the start.
// So a missed poll is one skip, and the frames after it are as predicted.
part rounded_slots, proofs/schedule

import ./cycles { Cycle, Mark, Slot, gap_between }
import ./departures
import ./gap_samples { max_short_gap }
import ./placements { Placement, code_of, extra_code, placement_of }
import ./recording { Recording, Table, Time }
import ./series { Cursor, Series, end_of_zeros, escape }

// The sum of the first so many gaps.
spec fn offset(slots: [Slot], count: Int) -> Int {
  slots[..count.clamp(0, slots.size)].sum(slot => Int(slot.gap))
}

// When a slot is due. Slots are numbered on from the first lap through the later ones.
spec fn due(slots: [Slot], number: Int) -> Int {
  if slots.is_empty() { return 0 }
  number / slots.size * offset(slots, slots.size) + offset(slots, number % slots.size + 1)
}

// Whether jitter can't make one slot's time look like another's.
spec fn is_well_spaced(slots: [Slot], slack: Int) -> Bool {
  slack >= 0 and every slot in slots { slot.gap > 2 * slack }
}

// Whether a frame of this type, so long after the last one, is on time for the slot that comes
// after `missed` others from slot `next` on.
spec fn is_on_time(
  slots: [Slot],
  slack: Int,
  next: Int,
  missed: Int,
  index: u32,
  elapsed: Int,
) -> Bool {
  0 <= next < slots.size
    and missed >= 0
    and slots[(next + missed) % slots.size].index == index
    and -slack <= due(slots, next + missed) - offset(slots, next) - elapsed <= slack
}

// Whether these are all of a type's slots, in order.
spec fn are_places(places: [Int], slots: [Slot], index: u32) -> Bool {
  (every at in places { 0 <= at < slots.size and slots[at].index == index })
    and (every j in 0..places.size {
      every i in 0..j { places[i] < places[j] }
    })
    and every at in 0..slots.size {
      if slots[at].index == index { places.has(at) }
    }
}

// offsets[i] is the sum of the first i gaps. A frame is on time if it's within `slack` of its slot.
pub type Schedule {
  slots: List<Slot>,
  offsets: List<Int>,
  slack: Int,
  is_rounded: Bool,
  pub readonly next: Size,
}
  claim @offsets.size == @slots.size + 1
  claim every count, total in @offsets { total == offset(@slots, count) }

pub fn Schedule.new(take slots: List<Slot>, slack: Int = 0, is_rounded: Bool = false) -> Schedule {
  claim result.slots == old slots and result.slack == slack and result.next == 0
  claim result.is_rounded == is_rounded

  var offsets: List<Int> = [0]
  for i, slot in slots { offsets.push(offsets[i] + slot.gap) }

  Schedule { slots, offsets, slack, is_rounded, next: 0 }
}

fn Schedule.period(self) -> Int { @offsets[@slots.size] }

// Fills a slot, and returns its type's index and how long after the last filled slot it's due. That
// wraps around as all predictions of time do.
pub inline fn Schedule.advance(edit self, skipped: Size) -> (u32, u64) {
  spec number = old @next + skipped
  claim @slots == old @slots and @slack == old @slack and @is_rounded == old @is_rounded
  claim @slots.size > 0 and @next == (number + 1) % @slots.size
  claim result.0 == @slots[number % @slots.size].index

  // The wait is for all the slots that were skipped, so the frame isn't also late.
  claim if old @next < @slots.size and due(@slots, number) < 1 << 63 {
    result.1 == due(@slots, number) - offset(@slots, old @next)
  }

  var at = @next + skipped, wait = u64(0)
  if at >= @slots.size {
    wait = u64(at / @slots.size) *% u64(@period())
    at %= @slots.size
  }

  wait = wait +% u64.wrap(@offsets[at + 1] - @offsets[@next])
  @next = @after(at)
  (@slots[at].index, wait)
}

fn Schedule.after(self, at: Size) -> Size {
  if at + 1 == @slots.size { 0 } else { at + 1 }
}

pub const max_stretch = 512

// Follows the first `count` of the frames through a cycle, a stretch of frames at a time.
// `visit` gets the first one's position, the time for any slots that it skipped, and the slots that
// they fill. An extra frame is a stretch by itself, with no slots.
pub inline fn each_stretch<E>(
  slots: [Slot],
  codes: Series,
  count: Size,
  visit: fn(Int, u64, [Slot]) fails E,
) fails E {
  var schedule = Schedule(slots), at: Size = 0, larges = 0
  laps = if slots.is_empty() { [] } else { slots.repeat(1 + max_stretch.ceil_div(slots.size)) }
  while at < count {
    code = if codes.small[at] < escape { u64(codes.small[at]) } else { codes.large[larges] }
    larges += Int(codes.small[at] == escape)
    var first = 0, size = 0, skipped_time = u64(0)
    if (placement_of(code) else panic("codes are checked as they're read")) is :skip(skipped) {
      (_, wait) = schedule.advance(skipped)
      first = if schedule.next == 0 { slots.size - 1 } else { schedule.next - 1 }
      skipped_time = wait -% u64(slots[first].gap)
      size = end_of_zeros(codes.small[..min(count, at + max_stretch)], at + 1) - at
      schedule.next = (first + size) % slots.size
    }

    visit(at, skipped_time, laps[first..first + size])
    at += max(size, 1)
  }
}

// A frame that's out of turn is tried in this many of its type's slots, against the frames after
// it.
const max_slots_tried = 32
const lookahead = 256

// Their types are compared for at least a lap, since nothing less may show which round it is.
fn types_compared(lap: Size) -> Size { max(lap, lookahead) }

// `codes` has each frame's placement, and `bits` is a rough size for the cycle and the departures
// from it.
pub data Alignment { codes: Series, bits: Int }

// Roughly what it takes to describe a slot, and to code a frame that's out of turn.
const slot_bits = 24
const placement_bits = 12

// The most bits that an alignment has if all but so many frames are in turn and exactly on time.
pub fn most_bits(cycle: Cycle, surprises: Int) -> Int {
  slot_bits * cycle.slots.size + surprises * (placement_bits + 64)
}

// The slot that's next in turn after so many frames.
spec fn next_after(codes: Series, slot_count: Int, frames: Int) -> Int {
  if frames <= 0 or slot_count <= 0 { return 0 }
  next = next_after(codes, slot_count, frames - 1)
  code = codes.number(frames - 1)
  if code == extra_code { next } else { (next + max(code, 1)) % slot_count }
}

// If frame i is on time for some slot, counting from the frame before it, then it's placed in that
// slot.
spec fn is_well_placed(cycle: Cycle, frames: Recording, i: Int, next: Int, code: u64) -> Bool {
  opaque

  0 < i < min(frames.order.size, frames.times.size) and every missed: Size {
    elapsed = gap_between(frames.times[i - 1], frames.times[i])
    if is_on_time(cycle.slots, cycle.slack, next, missed, frames.order[i], elapsed) {
      placement_of(code) == :skip(missed)
    }
  }
}

spec fn are_well_placed(cycle: Cycle, frames: Recording, codes: Series, count: Int) -> Bool {
  every i in 1..count {
    codes.number(i - 1) == extra_code
      or is_well_placed(cycle, frames, i, next_after(codes, cycle.slots.size, i), codes.number(i))
  }
}

// Returns none if the bits would reach `budget`. `gaps` are the frames' `short_gaps`.
pub fn align(cycle: Cycle, frames: Recording, gaps: [i32], budget: Int) -> Alignment? {
  require frames.times.size == frames.order.size, cycle.slots.size > 0
  proved require gap_samples.are_gaps(gaps, frames.times)

  // Missed polls are one skip, at the frame after them, and every frame that's on time after that
  // is simply next in turn. Rounded times can't settle that alone (rounded_slots.stet).
  claim if result is some(aligned)
      and cycle.tick == 1
      and is_well_spaced(cycle.slots, cycle.slack) {
    are_well_placed(cycle, frames, aligned.codes, frames.order.size)
  }

  align_from(try earliest_mark(cycle, frames, budget), cycle, frames, gaps, budget)
}

// A long cycle's rounds look alike, so a block's first frames don't show where in it they are. This
// finds out by aligning them backward from the cycle's own mark.
fn earliest_mark(cycle: Cycle, frames: Recording, budget: Int) -> Mark? {
  (mark, size) = (cycle.mark, cycle.slots.size)
  if mark.frame == 0 { return mark }

  slots = List.filled_by(size, back => Slot {
    index: cycle.slots[(mark.slot - back).floor_mod(size)].index,
    gap: cycle.slots[(mark.slot - back + 1).floor_mod(size)].gap,
  })

  times = frames.times[..=mark.frame].reversed()
  latest_time = times.max() else panic("the marked frame has a time")
  mirrored = Recording {
    tables: frames.tables.map(rows => Table { frame_type: rows.frame_type }),
    order: frames.order[..=mark.frame].reversed(),
    times: times.map(time => latest_time - time),
  }

  gaps = gap_samples.short_gaps(mirrored.times)
  backward = Cycle { slots, slack: cycle.slack, tick: cycle.tick }
  aligned = try align_from(Mark {}, backward, mirrored, gaps, budget)

  var codes = Cursor(aligned.codes), earliest = mark, slot = mark.slot + 1
  for frame in reverse 0..=mark.frame {
    if placement_of(codes.next() else panic("each frame has a placement")) is some(:skip(count)) {
      slot = (slot - 1 - count).floor_mod(size)
      earliest = Mark { frame, slot }
    }
  }

  earliest
}

// Any frames before `start` are extras.
fn align_from(
  start: Mark,
  cycle: Cycle,
  frames: Recording,
  gaps: [i32],
  budget: Int,
) -> Alignment? {
  require frames.times.size == frames.order.size, cycle.slots.size > 0
  proved require gap_samples.are_gaps(gaps, frames.times)
  claim if result is some(aligned)
      and cycle.tick == 1
      and is_well_spaced(cycle.slots, cycle.slack) {
    are_well_placed(cycle, frames, aligned.codes, frames.order.size)
  }

  var schedule = Schedule(cycle.slots, cycle.slack, is_rounded: cycle.tick > 1)
  places = places_by_type(cycle.slots, frames.tables.size)
  expected = Timetable(cycle)
  var codes = Series.zeros(frames.order.size), bits = slot_bits * cycle.slots.size
  var last_filled: Time? = none, i = 0
  while i < frames.order.size {
    invariant codes.is_whole() and codes.is_zero_from(i)
    invariant schedule.next == next_after(codes, cycle.slots.size, i)
      and schedule.next < cycle.slots.size
    invariant i == 0 or codes.number(i - 1) == extra_code or last_filled == frames.times[i - 1]

    // The claim holds of the frames so far.
    invariant if cycle.tick == 1 and is_well_spaced(cycle.slots, cycle.slack) {
      are_well_placed(cycle, frames, codes, i)
    }

    placement =
      schedule.place(places[frames.order[i]], expected.types, frames, i, last_filled, start)
    spec (earlier, next) = (codes, schedule.next)
    wait = if placement is :skip(count) { schedule.advance(count).1 } else { 0 }
    due = u64(last_filled else 0) +% wait
    bits += schedule.error_bits(placement, due, frames.times[i])
    if placement != :skip(0) {
      bits += placement_bits
      codes.set(i, code_of(placement))
    }

    prove placement_of(codes.number(i)) == placement
    proof {
      if cycle.tick == 1
          and is_well_spaced(cycle.slots, cycle.slack)
          and i > 0
          and earlier.number(i - 1) != extra_code {
        prove is_well_placed(cycle, frames, i, next, codes.number(i)) by {
          unfold is_well_placed(cycle, frames, i, next, codes.number(i))
        }
      }

      one_more_placement(cycle, frames, earlier, codes, i)
    }

    i += 1
    if placement != :extra {
      (count, error_bits) = expected.count_on_time(schedule.next, frames.order[i..], gaps[i..])
      proof a_run_in_turn(cycle, frames, gaps, codes, i, count, schedule.next)
      schedule.next = (schedule.next + count) % cycle.slots.size
      if not schedule.is_rounded { bits += error_bits }
      i += count
      last_filled = frames.times[i - 1]
    }

    if bits >= budget { return none }
  }

  Alignment { codes, bits }
}

// Errors from rounding are left out, since the clock predicts them.
inline fn Schedule.error_bits(self, placement: Placement, due: u64, time: Time) -> Int {
  departure = departures.between(due, u64(time), u64.max_value())
  is_rounding = @is_rounded and placement != :extra and departure / 2 <= u64(@slack)
  if is_rounding { 0 } else { departure.bit_width() }
}

// How late a frame that's in turn may be, before it's asked whether polls were missed. Rounding
// alone can delay it past the slots that follow.
inline fn most_lateness(slack: Int, gap_after: Int, is_rounded: Bool) -> Int {
  if is_rounded { slack } else { min(slack, gap_after / 2) }
}

fn places_by_type(slots: [Slot], type_count: Size) -> List<List<Int>> {
  claim result.size == type_count
  claim every index: u32 {
    if index < type_count { are_places(result[index], slots, index) }
  }

  var places = List.filled(type_count, List<Int>())
  for at, slot in slots { places[slot.index].push(at) }

  places
}

const lane_count = 16

// A cycle's slots in a form for vectors, which go on past its end into the next laps. A frame is on
// time if its gap is from `least` to `most`.
type Timetable {
  size: Size,
  types: List<u32>,
  gaps: List<i32>,
  least: List<i32>,
  most: List<i32>,
  cycle: ProofOnly<Cycle>,
}
  claim @cycle.slots.size > 0 and @size > 0 and @size % @cycle.slots.size == 0
  claim every number, gap in @most { gap <= latest(@cycle, number) }

// The longest short gap that can be on time for a slot.
spec fn latest(cycle: Cycle, number: Int) -> Int {
  if cycle.slots.is_empty() or number < 0 { return 0 }
  min(cycle.slots[number % cycle.slots.size].gap + cycle.slack, max_short_gap)
}

fn Timetable.new(cycle: Cycle) -> Timetable {
  require cycle.slots.size > 0
  claim result.cycle == cycle

  lap = cycle.slots.size
  var types = List<u32>(), gaps = List<i32>(), least = List<i32>(), most = List<i32>()
  for at, slot in cycle.slots {
    gap_after = cycle.slots[if at + 1 < lap { at + 1 } else { 0 }].gap
    types.push(slot.index)
    gaps.push(i32(min(slot.gap, max_short_gap)))
    least.push(
      i32(if slot.gap > max_short_gap { i32.max_value() } else { max(0, slot.gap - cycle.slack) })
    )
    most.push(
      i32(min(slot.gap + most_lateness(cycle.slack, gap_after, cycle.tick > 1), max_short_gap))
    )
  }

  // Laps are added until a vector can't pass a whole one, and then as far as a frame looks ahead.
  size = lane_count.round_up(lap)
  for at in 0..size - lap + types_compared(lap) {
    types.push(types[at])
    gaps.push(gaps[at])
    least.push(least[at])
    most.push(most[at])
  }

  Timetable { size, types, gaps, least, most, cycle: proof_only(cycle) }
}

// How many of these frames in a row are in turn and on time from slot `start` on, and the bits in
// their errors. It may leave out the last few.
simd fn Timetable.count_on_time(self, start: Size, order: [u32], gaps: [i32]) -> (Int, Int) {
  require gaps.size == order.size
  claim 0 <= result.0 <= order.size
    and every k in 0..result.0 { gaps[k] <= latest(@cycle, start + k) }

  size = @size
  (types, due) = (@types[..size + lane_count], @gaps[..size + lane_count])
  (least, most) = (@least[..size + lane_count], @most[..size + lane_count])
  var at: Size = 0, slot = start, bits = [u32(0); lane_count], widths = [u32(0); lane_count]
  spec var passed = 0
  while at + lane_count <= order.size {
    invariant slot >= 0
      and passed >= 0
      and slot + passed == start + at
      and passed % @cycle.slots.size == 0

    spec passed += if slot >= size { size } else { 0 }
    if slot >= size { slot -= size }
    if slot >= size { panic("a vector doesn't pass a whole lap") }

    var fitting = u32(0)
    for k in 0..lane_count {
      gap = gaps[at + k]
      fits = (order[at + k] == types[slot + k]) & (gap >= least[slot + k]) & (gap <= most[slot + k])
      fitting |= if fits { u32(1) << k } else { 0 }
    }

    prove every k in at..at + lane_count {
      if has_bit32(fitting, k - at) { gaps[k] <= latest(@cycle, start + k) }
    }

    for k in 0..lane_count {
      error = gaps[at + k] -% due[slot + k]
      widths[k] = u32(u32.wrap((error <<% 1) ^ (error >> 31)).bit_width())
    }

    if fitting != 0xffff {
      count = u32((~fitting).trailing_zeros())
      for k in 0..lane_count {
        bits[k] = bits[k] +% if u32(k) < count { widths[k] } else { 0 }
      }

      at += count
      break
    }

    for k in 0..lane_count { bits[k] = bits[k] +% widths[k] }
    at += lane_count
    slot += lane_count
  }

  var total = u32(0)
  for k in 0..lane_count { total = total +% bits[k] }
  (at, total)
}

// `places` are the slots of frame `current`'s type, and `types` are a timetable's.
inline fn Schedule.place(
  self,
  places: [Int],
  types: [u32],
  frames: Recording,
  current: Int,
  last_filled: Time?,
  start: Mark,
) -> Placement {
  proved require 0 <= current < frames.order.size

  // However many polls were just missed, a frame that's on time gets its own slot.
  claim every missed: Size {
    if last_filled is some(time)
        and current < frames.times.size
        and not @is_rounded
        and is_well_spaced(@slots, @slack)
        and are_places(places, @slots, frames.order[current])
        and is_on_time(
          @slots,
          @slack,
          @next,
          missed,
          frames.order[current],
          gap_between(time, frames.times[current]),
        ) {
      result == :skip(missed)
    }
  }

  if places.is_empty() { return :extra }

  some(last_time) = last_filled else {
    return if current < start.frame { :extra } else { :skip(start.slot) }
  }

  elapsed = gap_between(last_time, frames.times[current])
  is_in_turn = @slots[@next].index == frames.order[current]
  late = elapsed - @slots[@next].gap
  prove every missed: Size {
    if is_well_spaced(@slots, @slack)
        and is_on_time(@slots, @slack, @next, missed, frames.order[current], elapsed) {
      if missed == 0 { is_in_turn and -@slack <= late <= @slack } else { late > @slack }
    }
  }

  if is_in_turn
      and -@slack <= late <= most_lateness(@slack, @slots[@after(@next)].gap, @is_rounded) {
    return :skip(0)
  }

  if @is_rounded {
    if @place_by_rounded_time(places, types, frames, current, elapsed) is some(placement) {
      return placement
    }
  } else if @carries_on_without(places, types, frames, current, elapsed) {
    return :extra
  } else if @skip_by_time(places, elapsed) is some(count) {
    return :skip(count)
  }

  if is_in_turn {
    return :skip(@skip_by_spacing(places, frames, current) else 0)
  }

  (count, if_moved) = @skip_by_order(places, types, frames, current)
  if_stayed = @frames_in_turn(@next, types, frames, current)
  if if_moved > if_stayed { return :skip(count) }
  if if_moved < if_stayed or if_stayed == 0 { return :extra }

  // The frame may be a repeat, or the last one may have taken its slot. The next one's time tells.
  error = gap_between(last_time, frames.times[current + 1]) - @slots[@next].gap
  if error.abs() <= @slack { :extra } else { :skip(count) }
}

// Whether the frame after `current` is on time for the next slot, and no slot for `current` would
// keep more of the coming frames on time. If so, it's an extra, even if its type is next in turn.
fn Schedule.carries_on_without(
  self,
  places: [Int],
  types: [u32],
  frames: Recording,
  current: Int,
  elapsed: Int,
) -> Bool {
  claim if result {
    @next < @slots.size and elapsed - @slots[@next].gap <= @slack
  }

  slot = @slots[@next]
  if current + 1 == frames.order.size {
    // A block's last frame has none after it, but on an exact bus a mere repeat still shows.
    is_repeat = elapsed == 0 and frames.order.get(current - 1) == frames.order[current]
    return is_repeat and @slack == 0 and slot.gap > 0
  }

  if frames.order[current + 1] != slot.index { return false }
  error = elapsed + gap_between(frames.times[current], frames.times[current + 1]) - slot.gap
  if error.abs() > @slack { return false }

  // With jitter or rounding, a few frames can be on time by chance.
  on_time = min(1 + @frames_on_time(@after(@next), frames, current + 1), lookahead)
  if @slack > 0 and on_time < min(min_times_compared, coming(frames, current).size) { return false }

  // In a long cycle, only the types of a whole lap may show that the bus has slipped a round.
  without = (on_time, @frames_in_turn(@next, types, frames, current))
  @nearest(places).map(at => @after(at)).all(start => {
    (@frames_on_time(start, frames, current), @frames_in_turn(start, types, frames, current))
      <= without
  })
}

// The skip to whichever of these slots, in any lap, is due nearest to `elapsed`, if that's on time.
fn Schedule.skip_by_time(self, places: [Int], elapsed: Int) -> Int? {
  claim every missed: Size {
    every index: u32 {
      if is_well_spaced(@slots, @slack)
          and are_places(places, @slots, index)
          and is_on_time(@slots, @slack, @next, missed, index, elapsed) {
        result == missed
      }
    }
  }

  if @period() == 0 { return none }

  // Turns count the type's slots through all laps, from the start of this one.
  target = @offsets[@next] + elapsed
  lap = max(0, target - 1) / @period()
  earliest = places.partition_point(at => at < @next)
  not_early =
    lap * places.size + places.partition_point(at => lap * @period() + @offsets[at + 1] < target)

  first = max(earliest, not_early - 1)
  last = max(earliest, not_early)
  (early_slot, early_error) = @slot_at_turn(places, first, target)
  (late_slot, late_error) = @slot_at_turn(places, last, target)
  prove every missed: Size {
    every index: u32 {
      if is_well_spaced(@slots, @slack)
          and are_places(places, @slots, index)
          and is_on_time(@slots, @slack, @next, missed, index, elapsed) {
        (early_slot == @next + missed or late_slot == @next + missed)
          and (early_slot == @next + missed or early_error > @slack)
          and (late_slot == @next + missed or late_error > @slack)
      }
    }
  } by {
    turn_is_near(
      @slots,
      @slack,
      places,
      index,
      @next,
      @next + missed,
      target,
      lap,
      earliest,
      not_early - lap * places.size,
    )
    times_differ(@slots, @slack, early_slot, @next + missed)
    times_differ(@slots, @slack, late_slot, @next + missed)
  }

  if min(early_error, late_error) > @slack { return none }
  Size.of((if late_error < early_error { late_slot } else { early_slot }) - @next)
}

// The slot's number, and how far from `target` it's due.
fn Schedule.slot_at_turn(self, places: [Int], turn: Int, target: Int) -> (Int, Int) {
  claim if turn >= 0 and every at in places { 0 <= at < @slots.size } {
    result.0 >= 0
      and result.0 == number_at_turn(places, @slots.size, turn)
      and result.1 == (due(@slots, result.0) - target).abs()
  }

  (laps, at) = (turn / places.size, places[turn % places.size])
  (laps * @slots.size + at, (laps * @period() + @offsets[at + 1] - target).abs())
}

// The least skip after which the most of the coming frames are in turn, and how many that is.
fn Schedule.skip_by_order(
  self,
  places: [Int],
  types: [u32],
  frames: Recording,
  current: Int,
) -> (Int, Int) {
  best = @nearest(places).max_by(at => @frames_in_turn(@after(at), types, frames, current))
    else panic("the type has a slot")
  (@skip_to(best), @frames_in_turn(@after(best), types, frames, current))
}

// The first skip after which a whole lap of frames is on time.
fn Schedule.skip_by_spacing(self, places: [Int], frames: Recording, current: Int) -> Int? {
  lap = min(@slots.size, coming(frames, current).size)
  for at in @nearest(places) {
    if @frames_on_time(@after(at), frames, current) >= lap { return @skip_to(at) }
  }

  none
}

fn Schedule.skip_to(self, at: Int) -> Int { (at - @next).floor_mod(@slots.size) }

// The slots that are worth trying, in the order that they come up.
fn Schedule.nearest(self, places: [Int]) -> List<Int> {
  first = places.partition_point(at => at < @next)
  List.filled_by(min(places.size, max_slots_tried), i => places[(first + i) % places.size])
}

fn coming(frames: Recording, current: Int) -> [u32] {
  frames.order[current + 1..].first_items(lookahead)
}

// How many frames after `current` have the types of the slots from `start` on.
simd fn Schedule.frames_in_turn(
  self,
  start: Size,
  types: [u32],
  frames: Recording,
  current: Int,
) -> Int {
  actual = frames.order[current + 1..].first_items(types_compared(@slots.size))
  expected = types[start..][..actual.size]
  var at: Size = 0
  while at + 8 <= actual.size {
    var differing = u32(0)
    for k in 0..8 {
      differing |= if actual[at + k] != expected[at + k] { u32(1) << k } else { 0 }
    }

    if differing != 0 { return at + differing.trailing_zeros() }
    at += 8
  }

  while at < actual.size and actual[at] == expected[at] { at += 1 }
  at
}

// How many have the types of the slots from `start` on, and their gaps as well.
fn Schedule.frames_on_time(self, start: Size, frames: Recording, current: Int) -> Int {
  (types, times) = (coming(frames, current), frames.times[current..])
  var at = start
  for i, index in types {
    slot = @slots[at]
    error = (gap_between(times[i], times[i + 1]) - slot.gap).abs()
    if slot.index != index or error > @slack { return i }

    at = @after(at)
  }

  types.size
}
