// Lines a recording's frames up with the slots of a cycle.
//
// Each frame is placed from the last one that filled a slot, and never by counting from the start.
// So a missed poll is one step that skips a slot, and the frames after it are as predicted.
import ./cycles { Cycle, Slot, gap_between }
import ./recording { Recording, Time }

// A frame fills a slot, after skipping this many, or is an extra that leaves the cycle where it
// was.
pub type Step = skip(Size) | extra

// offsets[i] is the sum of the first i gaps. A frame is on time if it's within `slack` of its slot.
pub type Schedule { pub readonly slots: List<Slot>, offsets: List<Int>, slack: Int, next: Size }

pub fn Schedule.new(take slots: List<Slot>, slack: Int = 0) -> Schedule {
  var offsets: List<Int> = [0]
  for i, slot in slots { offsets.push(offsets[i] + slot.gap) }
  Schedule { slots, offsets, slack, next: 0 }
}

fn Schedule.period(self) -> Int { @offsets[@slots.size] }

// Fills a slot, and returns its type's index and how long after the last filled slot it's due. That
// wraps around as all predictions of time do.
pub inline fn Schedule.advance(edit self, skipped: Size) -> (u32, u64) {
  var at = @next + skipped, wait = u64(0)
  if at >= @slots.size {
    wait = u64(at / @slots.size) *% u64(@period())
    at %= @slots.size
  }

  wait = wait +% u64.wrap(@offsets[at + 1] - @offsets[@next])
  @next = @after(at)
  (@slots[at].index, wait)
}

fn Schedule.after(self, at: Size) -> Size {
  if at + 1 == @slots.size { 0 } else { at + 1 }
}

// A frame that's out of turn is tried in this many of its type's slots, against this many of the
// frames after it.
const max_slots_tried = 32
const max_lookahead = 256

// Calls `visit` with each frame's position and step, and for one that fills a slot, how long after
// the last such frame it was due.
pub inline fn align<E>(cycle: Cycle, frames: Recording, visit: fn(Int, Step, u64) fails E) fails E {
  var schedule = Schedule(cycle.slots, cycle.slack)
  var places = List.filled(frames.tables.size, List<Int>())
  for at, slot in cycle.slots { places[slot.index].push(at) }

  var last_filled: Time? = none
  for i, index in frames.order {
    step = schedule.step_for(places[index], frames, i, last_filled)
    var wait = u64(0)
    if step is :skip(count) {
      wait = schedule.advance(count).1
      last_filled = frames.times[i]
    }

    visit(i, step, wait)
  }
}

// `places` are the slots of frame `current`'s type.
inline fn Schedule.step_for(
  self,
  places: [Int],
  frames: Recording,
  current: Int,
  last_filled: Time?,
) -> Step {
  if places.is_empty() { return :extra }

  some(last_time) = last_filled else return :skip(@first_slot(places, frames, current))

  elapsed = gap_between(last_time, frames.times[current])
  is_in_turn = @slots[@next].index == frames.order[current]
  late = elapsed - @slots[@next].gap
  if is_in_turn and -@slack <= late <= min(@slack, @slots[@after(@next)].gap / 2) {
    return :skip(0)
  }

  if @skip_by_time(places, elapsed) is some(count) { return :skip(count) }
  if is_in_turn {
    return :skip(@skip_by_spacing(places, frames, current) else 0)
  }

  (count, if_moved) = @skip_by_order(places, frames, current)
  if_stayed = @frames_in_turn(@next, frames, current)
  if if_moved > if_stayed { return :skip(count) }
  if if_moved < if_stayed or if_stayed == 0 { return :extra }

  // The frame may be a repeat, or the last one may have taken its slot. The next one's time tells.
  error = gap_between(last_time, frames.times[current + 1]) - @slots[@next].gap
  if error.abs() <= @slack { :extra } else { :skip(count) }
}

// The skip to whichever of these slots, in any lap, is due nearest to `elapsed`, if that's on time.
fn Schedule.skip_by_time(self, places: [Int], elapsed: Int) -> Int? {
  if @period() == 0 { return none }

  // Turns count the type's slots through all laps, from the start of this one.
  target = @offsets[@next] + elapsed
  lap = max(0, target - 1) / @period()
  earliest = places.partition_point(at => at < @next)
  not_early =
    lap * places.size + places.partition_point(at => lap * @period() + @offsets[at + 1] < target)

  var best: Int? = none, least_error = @slack + 1
  for turn in max(earliest, not_early - 1)..=max(earliest, not_early) {
    (laps, at) = (turn / places.size, places[turn % places.size])
    error = (laps * @period() + @offsets[at + 1] - target).abs()
    if error < least_error {
      least_error = error
      best = try Size.of(laps * @slots.size + at - @next)
    }
  }

  best
}

// A block begins at the slot after which the most frames are on time, or failing that in turn.
fn Schedule.first_slot(self, places: [Int], frames: Recording, current: Int) -> Int {
  @nearest(places).max_by(at => {
    (@frames_on_time(@after(at), frames, current), @frames_in_turn(@after(at), frames, current))
  }) else panic("the type has a slot")
}

// The least skip after which the most of the coming frames are in turn, and how many that is.
fn Schedule.skip_by_order(self, places: [Int], frames: Recording, current: Int) -> (Int, Int) {
  best = @nearest(places).max_by(at => @frames_in_turn(@after(at), frames, current))
    else panic("the type has a slot")
  (@skip_to(best), @frames_in_turn(@after(best), frames, current))
}

// The first skip after which a whole lap of frames is on time.
fn Schedule.skip_by_spacing(self, places: [Int], frames: Recording, current: Int) -> Int? {
  lap = min(@slots.size, coming(frames, current).size)
  for at in @nearest(places) {
    if @frames_on_time(@after(at), frames, current) >= lap { return @skip_to(at) }
  }

  none
}

fn Schedule.skip_to(self, at: Int) -> Int { (at - @next).floor_mod(@slots.size) }

// The slots that are worth trying, in the order that they come up.
fn Schedule.nearest(self, places: [Int]) -> List<Int> {
  first = places.partition_point(at => at < @next)
  List.filled_by(min(places.size, max_slots_tried), i => places[(first + i) % places.size])
}

fn coming(frames: Recording, current: Int) -> [u32] {
  frames.order[current + 1..].first_items(max_lookahead)
}

// How many frames after `current` have the types of the slots from `start` on.
fn Schedule.frames_in_turn(self, start: Size, frames: Recording, current: Int) -> Int {
  @count_matching(start, coming(frames, current), (_, _) => true)
}

// How many have those slots' gaps as well.
fn Schedule.frames_on_time(self, start: Size, frames: Recording, current: Int) -> Int {
  times = frames.times[current..]
  @count_matching(start, coming(frames, current), (i, slot) => {
    (gap_between(times[i], times[i + 1]) - slot.gap).abs() <= @slack
  })
}

fn Schedule.count_matching(self, start: Size, types: [u32], fits: fn(Int, Slot) -> Bool) -> Int {
  var at = start
  for i, index in types {
    if @slots[at].index != index or not fits(i, @slots[at]) { return i }
    at = @after(at)
  }

  types.size
}
