// Chooses a slot for a frame that's out of turn or late, when times are rounded. It can then be on
// time for several slots, or for a wrong one after a short wait, so the frames around it have to
// agree.
part of schedule

// The times of at least this many coming frames are compared, if the block has them.
const min_times_compared = 32

// A pause is judged by this many laps on each side, or by `lookahead` frames if that's fewer.
const laps_around_pause = 16

// Returns none if it's for the order alone to decide.
fn Schedule.choose_by_rounded_time(
  self,
  places: [Int],
  types: [u32],
  frames: Recording,
  current: Int,
  elapsed: Int,
) -> SlotChoice? {
  // Whatever its own time says, a frame isn't put in a slot that throws the coming frames off, if
  // one of its type's nearest slots keeps them in step.
  claim if result is some(choice)
      and @nearest(places).any(at => @leads_on(@skip_to(at), types, frames, current)) {
    @leads_on(choice.skip, types, frames, current)
  }

  on_time = @skips_on_time(places, elapsed).filter(skip => {
    skip < @slots.size or @could_be_whole_laps(skip, frames, current)
  })

  if on_time.first_where(skip => @leads_on(skip, types, frames, current)) is some(skip) {
    return SlotChoice { skip, basis: :confirmed }
  }

  // The bus may have waited.
  for at in @nearest(places) {
    skip = @skip_to(at)
    if @leads_on(skip, types, frames, current) { return SlotChoice { skip, basis: :likely } }
  }

  SlotChoice { skip: try on_time.first(), basis: :likely }
}

// The skips to these slots, in any lap, for which a frame is on time after `elapsed`, least first.
fn Schedule.skips_on_time(self, places: [Int], elapsed: Int) -> List<Size> {
  var skips = List<Size>()
  if @period() == 0 { return skips }

  target = @offsets[@next] + elapsed
  lap = max(0, target - @slack - 1) / @period()
  too_early = places.partition_point(at => lap * @period() + @offsets[at + 1] < target - @slack)
  first = max(places.partition_point(at => at < @next), lap * places.size + too_early)
  for turn in first..first + max_slots_tried {
    (slot, error) = @slot_at_turn(places, turn, target)
    if error > @slack { break }
    skips.push(Size.of(slot - @next) else break)
  }

  skips
}

// Whether a lap of the coming frames is in turn if frame `current` takes this skip, and the first
// of them are on time too.
fn Schedule.leads_on(self, skip: Int, types: [u32], frames: Recording, current: Int) -> Bool {
  start = (@next + skip + 1) % @slots.size
  left = frames.order.size - current - 1
  timed = min(max(@slots.size, min_times_compared), coming(frames, current).size)
  @frames_in_turn(start, types, frames, current) >= min(@slots.size, left)
    and @frames_on_time(start, frames, current) >= timed
}

// Whether the frames on both sides of a pause keep to one timetable, if it took this skip. The two
// next to it can't show that, as their rounding may hide a wait of two ticks. With one slot there's
// no order to show a missed poll, so they have to do.
fn Schedule.could_be_whole_laps(self, skip: Int, frames: Recording, current: Int) -> Bool {
  if @slots.size == 1 { return true }

  before = @band_from(current - 1, @next - 1, -1, frames) else return false
  after = @band_from(current, @next + skip, 1, frames) else return false
  width = max(before.most, after.most) - min(before.least, after.least)

  // Jitter widens each side's band, and then the two needn't be quite alike.
  width <= @slack or 4 * width <= 5 * max(before.most - before.least, after.most - after.least)
}

// The least and the most that some frames' times are past their slots'.
data Band { least: i128, most: i128 }

// The band of the frames that are in step from `frame` on, going forward or backward. Its `slot` is
// numbered from the start of this lap. Returns none if the very next is far too early, since the
// frame was then only late by itself.
fn Schedule.band_from(self, frame: Int, slot: Int, direction: Int, frames: Recording) -> Band? {
  size = @slots.size
  var last = @past_slot(frames.times[frame], slot), band = Band { least: last, most: last }
  for nth in 1..min(laps_around_pause * size, lookahead) {
    (at, number) = (frame + nth * direction, slot + nth * direction)
    if frames.order.get(at) != @slots[number.floor_mod(size)].index { break }

    past = @past_slot(frames.times[at], number)
    if nth == 1 and direction * (past - last) < -2 * @slack { return none }
    if (past - last).abs() > @slack { break }

    // The true period may be up to half a microsecond from the cycle's.
    drift = nth / size / 2
    band = Band { least: min(band.least, past + drift), most: max(band.most, past - drift) }
    last = past
  }

  band
}

fn Schedule.past_slot(self, time: Time, number: Int) -> i128 {
  size = @slots.size
  i128(time) - (number.floor_div(size) * @period() + @offsets[number.floor_mod(size) + 1])
}
