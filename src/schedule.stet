// Keeps track of which slot of a cycle is next, and when it's due. The parts use that to place a
// block's frames, starting from `align` in alignment.stet.
part alignment, slot_choice, rounded_slots, extras, proofs/schedule

import ./cycles { Cycle, Mark, Slot, gap_between }
import ./departures
import ./gap_samples { max_short_gap }
import ./placements { Placement, code_of, extra_code, placement_of }
import ./recording { Recording, Table, Time }
import ./series { Cursor, Series, end_of_zeros, escape }

// The sum of the first so many gaps.
spec fn offset(slots: [Slot], count: Int) -> Int {
  slots[..count.clamp(0, slots.size)].sum(slot => Int(slot.gap))
}

// When a slot is due. Slots are numbered on from the first lap through the later ones.
spec fn due(slots: [Slot], number: Int) -> Int {
  if slots.is_empty() { return 0 }
  number / slots.size * offset(slots, slots.size) + offset(slots, number % slots.size + 1)
}

// offsets[i] is the sum of the first i gaps. A frame is on time if it's within `slack` of its slot.
pub type Schedule {
  slots: List<Slot>,
  offsets: List<Int>,
  slack: Int,
  is_rounded: Bool,
  pub readonly next: Size,
}
  claim @offsets.size == @slots.size + 1
  claim every count, total in @offsets { total == offset(@slots, count) }

pub fn Schedule.new(take slots: List<Slot>, slack: Int = 0, is_rounded: Bool = false) -> Schedule {
  claim result.slots == old slots and result.slack == slack and result.next == 0
  claim result.is_rounded == is_rounded

  var offsets: List<Int> = [0]
  for i, slot in slots { offsets.push(offsets[i] + slot.gap) }

  Schedule { slots, offsets, slack, is_rounded, next: 0 }
}

fn Schedule.period(self) -> Int { @offsets[@slots.size] }

// Fills a slot, and returns its type's index and how long after the last filled slot it's due. That
// wraps around as all predictions of time do.
pub inline fn Schedule.advance(edit self, skipped: Size) -> (u32, u64) {
  spec number = old @next + skipped
  claim @slots == old @slots and @slack == old @slack and @is_rounded == old @is_rounded
  claim @slots.size > 0 and @next == (number + 1) % @slots.size
  claim result.0 == @slots[number % @slots.size].index

  // The wait is for all the slots that were skipped, so the frame isn't also late.
  claim if old @next < @slots.size and due(@slots, number) < 1 << 63 {
    result.1 == due(@slots, number) - offset(@slots, old @next)
  }

  var at = @next + skipped, wait = u64(0)
  if at >= @slots.size {
    wait = u64(at / @slots.size) *% u64(@period())
    at %= @slots.size
  }

  wait = wait +% u64.wrap(@offsets[at + 1] - @offsets[@next])
  @next = @after(at)
  (@slots[at].index, wait)
}

fn Schedule.after(self, at: Size) -> Size {
  if at + 1 == @slots.size { 0 } else { at + 1 }
}

pub const max_stretch = 512

// Follows the first `count` of the frames through a cycle, a stretch of frames at a time.
// `visit` gets the first one's position, the time for any slots that it skipped, and the slots that
// they fill. An extra frame is a stretch by itself, with no slots.
pub inline fn each_stretch<E>(
  slots: [Slot],
  codes: Series,
  count: Size,
  visit: fn(Int, u64, [Slot]) fails E,
) fails E {
  var schedule = Schedule(slots), at: Size = 0, larges = 0
  laps = if slots.is_empty() { [] } else { slots.repeat(1 + max_stretch.ceil_div(slots.size)) }
  while at < count {
    code = if codes.small[at] < escape { u64(codes.small[at]) } else { codes.large[larges] }
    larges += Int(codes.small[at] == escape)
    var first = 0, size = 0, skipped_time = u64(0)
    if (placement_of(code) else panic("codes are checked as they're read")) is :skip(skipped) {
      (_, wait) = schedule.advance(skipped)
      first = if schedule.next == 0 { slots.size - 1 } else { schedule.next - 1 }
      skipped_time = wait -% u64(slots[first].gap)
      size = end_of_zeros(codes.small[..min(count, at + max_stretch)], at + 1) - at
      schedule.next = (first + size) % slots.size
    }

    visit(at, skipped_time, laps[first..first + size])
    at += max(size, 1)
  }
}
