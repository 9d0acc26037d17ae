// Lines a recording's frames up with the slots of a cycle.
//
// Each frame is placed from the last one that filled a slot, and never by counting from the start.
// So a missed poll is one step that skips a slot, and the frames after it are as predicted.
import ./cycles { Slot, gap_between }
import ./recording { Recording }

// A frame fills a slot, after skipping this many, or is an extra that leaves the cycle where it
// was.
pub type Step = skip(Size) | extra

// offsets[i] is the sum of the first i gaps.
pub type Schedule { pub readonly slots: List<Slot>, offsets: List<Int>, next: Size }

pub fn Schedule.new(take slots: List<Slot>) -> Schedule {
  var offsets: List<Int> = [0]
  for i, slot in slots { offsets.push(offsets[i] + slot.gap) }
  Schedule { slots, offsets, next: 0 }
}

fn Schedule.period(self) -> Int { @offsets[@slots.size] }

// Fills a slot, and returns its type's index and how long after the last filled slot it's due. That
// wraps around as all predictions of time do.
pub inline fn Schedule.advance(edit self, skipped: Size) -> (u32, u64) {
  var at = @next + skipped, wait = u64(0)
  if at >= @slots.size {
    wait = u64(at / @slots.size) *% u64(@period())
    at %= @slots.size
  }

  wait = wait +% u64.wrap(@offsets[at + 1] - @offsets[@next])
  @next = @after(at)
  (@slots[at].index, wait)
}

fn Schedule.after(self, at: Size) -> Size {
  if at + 1 == @slots.size { 0 } else { at + 1 }
}

// A frame that's out of turn is tried in this many of its type's slots, against this many of the
// frames after it.
const max_slots_tried = 32
const max_lookahead = 256

// Calls `visit` with each frame's step.
pub fn align(slots: [Slot], frames: Recording, visit: fn(Step)) {
  var schedule = Schedule(slots), places = List.filled(frames.tables.size, List<Int>())
  for at, slot in slots { places[slot.index].push(at) }

  slack = schedule.period() / (4 * slots.size + 1)
  var last_filled = 0
  for i, index in frames.order {
    if places[index].is_empty() {
      visit(:extra)
      continue
    }

    elapsed = gap_between(frames.times[last_filled], frames.times[i])
    due = slots[schedule.next]
    skipped = if due.index != index {
      schedule.skip_by_time(places[index], elapsed, slack)
        else schedule.skip_by_order(places[index], frames.order[i + 1..].first_items(max_lookahead))
    } else if (elapsed - due.gap).abs() > slack {
      some(schedule.skip_by_time(places[index], elapsed, slack) else 0)
    } else {
      some(0)
    }

    if skipped is some(count) {
      visit(:skip(count))
      _ = schedule.advance(count)
      last_filled = i
    } else {
      visit(:extra)
    }
  }
}

// The skip to the first of these slots that's due within `slack` of `elapsed`, in any lap.
fn Schedule.skip_by_time(self, places: [Int], elapsed: Int, slack: Int) -> Int? {
  if @period() == 0 { return none }

  target = @offsets[@next] + elapsed
  first_lap = max(0, target - slack - 1) / @period()
  for lap in first_lap..=first_lap + 1 {
    within_lap = target - lap * @period()
    first = places.partition_point(at => {
      @offsets[at + 1] < within_lap - slack or (lap == 0 and at < @next)
    })

    if places.get(first) is some(at) and @offsets[at + 1] <= within_lap + slack {
      return lap * @slots.size + at - @next
    }
  }

  none
}

// The skip after which the most of the coming frames are in turn, or none if it's best not to move.
fn Schedule.skip_by_order(self, places: [Int], coming: [u32]) -> Int? {
  var best: Int? = none, longest = @frames_in_turn(@next, coming)
  first = places.partition_point(at => at < @next)
  for i in first..first + min(places.size, max_slots_tried) {
    at = places[i % places.size]
    length = @frames_in_turn(@after(at), coming)
    if length > longest {
      longest = length
      best = (at - @next).floor_mod(@slots.size)
    }
  }

  best
}

fn Schedule.frames_in_turn(self, start: Size, coming: [u32]) -> Int {
  var at = start
  for count, index in coming {
    if @slots[at].index != index { return count }
    at = @after(at)
  }

  coming.size
}
