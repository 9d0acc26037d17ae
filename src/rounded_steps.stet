// Places a frame that's out of turn or late, when times are rounded. It can then be on time for
// several slots, or for a wrong one after a short wait, so the frames around it have to agree.
part of schedule

// The times of at least this many coming frames are compared, if the block has them.
const min_times_compared = 32

// A pause is judged by this many laps on each side, or by `lookahead` frames if that's fewer.
const laps_around_pause = 4

// Returns none if it's for the order alone to decide.
fn Schedule.step_by_rounded_time(
  self,
  places: [Int],
  types: [u32],
  frames: Recording,
  current: Int,
  elapsed: Int,
) -> Step? {
  // Whatever its own time says, a frame isn't put in a slot that throws the coming frames off, if
  // one of its type's nearest slots keeps them in step.
  claim if result is some(:skip(skip))
      and @nearest(places).any(at => @leads_on(@skip_to(at), types, frames, current)) {
    @leads_on(skip, types, frames, current)
  }

  on_time = @skips_on_time(places, elapsed).filter(skip => {
    skip < @slots.size or @could_be_whole_laps(skip, frames, current)
  })

  if on_time.first_where(skip => @leads_on(skip, types, frames, current)) is some(skip) {
    return :skip(skip)
  }

  if @carries_on_without(types, frames, current, elapsed) { return :extra }

  after_wait = @nearest(places).map(at => @skip_to(at))
  likeliest = after_wait.first_where(skip => @leads_on(skip, types, frames, current))
  :skip(try (likeliest else on_time.first()))
}

// Whether the frames after `current` are in step if it's left out.
fn Schedule.carries_on_without(
  self,
  types: [u32],
  frames: Recording,
  current: Int,
  elapsed: Int,
) -> Bool {
  slot = @slots[@next]
  frames.order.get(current + 1) == slot.index
    and (elapsed + gap_between(frames.times[current], frames.times[current + 1]) - slot.gap).abs()
      <= @slack
    and @leads_on(0, types, frames, current + 1)
}

// The skips to these slots, in any lap, for which a frame is on time after `elapsed`, least first.
fn Schedule.skips_on_time(self, places: [Int], elapsed: Int) -> List<Size> {
  var skips = List<Size>()
  if @period() == 0 { return skips }

  target = @offsets[@next] + elapsed
  lap = max(0, target - @slack - 1) / @period()
  too_early = places.partition_point(at => lap * @period() + @offsets[at + 1] < target - @slack)
  first = max(places.partition_point(at => at < @next), lap * places.size + too_early)
  for turn in first..first + max_slots_tried {
    (slot, error) = @slot_at_turn(places, turn, target)
    if error > @slack { break }
    skips.push(Size.of(slot - @next) else break)
  }

  skips
}

// Whether a lap of the coming frames is in turn if frame `current` takes this skip, and the first
// of them are on time too.
fn Schedule.leads_on(self, skip: Int, types: [u32], frames: Recording, current: Int) -> Bool {
  start = (@next + skip + 1) % @slots.size
  left = frames.order.size - current - 1
  timed = min(max(@slots.size, min_times_compared), coming(frames, current).size)
  @frames_in_turn(start, types, frames, current) >= min(@slots.size, left)
    and @frames_on_time(start, frames, current) >= timed
}

// Whether the frames on both sides of a pause keep to one timetable, if it took this skip. The two
// next to it can't show that, as their rounding may hide a wait of two ticks. With one slot there's
// no order to show a missed poll, so they have to do.
fn Schedule.could_be_whole_laps(self, skip: Int, frames: Recording, current: Int) -> Bool {
  size = @slots.size
  if size == 1 { return true }

  // How long after its slot each of them came. Slots are numbered from the start of this lap.
  var lateness = List<i128>()
  for (frame, slot, direction) in [(current - 1, @next - 1, -1), (current, @next + skip, 1)] {
    for nth in 0..min(laps_around_pause * size, lookahead) {
      (at, number) = (frame + nth * direction, slot + nth * direction)
      place = number.floor_mod(size)
      if frames.order.get(at) != @slots[place].index { break }

      late = i128(frames.times[at]) - (number.floor_div(size) * @period() + @offsets[place + 1])
      is_past_another_pause = nth > 0 and direction * (late - lateness[lateness.size - 1]) > @slack
      if is_past_another_pause { break }
      lateness.push(late)
    }
  }

  (lateness.max() else 0) - (lateness.min() else 0) <= @slack
}
