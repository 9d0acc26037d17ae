// Decides whether a frame is an extra, which fills no slot. Taking one for a poll would make the
// slots that it skips count as missed.
part of schedule

// Whether there's no slot to choose: the cycle has none for its type, or hasn't begun.
inline fn is_outside_cycle(places: [Int], current: Int, last_filled: Time?, start: Mark) -> Bool {
  places.is_empty() or (last_filled is none and current < start.frame)
}

// Whether frame `current` is an extra, and doesn't fill the slot that was chosen for it.
// `last_time` is that of the last frame that filled one.
inline fn Schedule.is_extra(
  self,
  choice: SlotChoice,
  places: [Int],
  types: [u32],
  frames: Recording,
  current: Int,
  last_time: Time,
) -> Bool {
  // With exact times, a frame that has a likely slot keeps it if a poll is overdue.
  claim if result and not @is_rounded and choice.basis is :likely {
    @next < @slots.size
      and current < frames.times.size
      and gap_between(last_time, frames.times[current]) - @slots[@next].gap <= @slack
  }

  if choice.basis is :confirmed { return false }

  elapsed = gap_between(last_time, frames.times[current])
  if current + 1 == frames.order.size { return @is_extra_at_end(choice, frames, elapsed) }

  @carries_on_without(places, types, frames, current, elapsed)
    or (@is_rounded and @shares_last_slot(types, frames, current, elapsed))
    or (choice.basis is :order(in_turn)
      and @keeps_order_without(in_turn, types, frames, current, last_time))
}

// A block's last frame has none after it to go by.
inline fn Schedule.is_extra_at_end(
  self,
  choice: SlotChoice,
  frames: Recording,
  elapsed: Int,
) -> Bool {
  if choice.basis is :order(_) { return true }

  // Rounding can make any time fit some slot, so a frame that's out of turn needs an overdue poll.
  (slot, last) = (@slots[@next], frames.order.size - 1)
  if @is_rounded and frames.order[last] != slot.index and elapsed <= slot.gap + @slack {
    return true
  }

  // On an exact bus, a mere repeat still shows.
  is_repeat = elapsed == 0 and frames.order.get(last - 1) == frames.order[last]
  is_repeat and @slack == 0 and slot.gap > 0
}

// Whether the frame after `current` is on time for the next slot, and no slot for `current` would
// keep more of the coming frames on time. If so, it's an extra, even if its type is next in turn.
fn Schedule.carries_on_without(
  self,
  places: [Int],
  types: [u32],
  frames: Recording,
  current: Int,
  elapsed: Int,
) -> Bool {
  claim if result {
    @next < @slots.size and elapsed - @slots[@next].gap <= @slack
  }

  slot = @slots[@next]
  if frames.order[current + 1] != slot.index { return false }
  error = elapsed + gap_between(frames.times[current], frames.times[current + 1]) - slot.gap
  if error.abs() > @slack { return false }

  // With jitter or rounding, a few frames can be on time by chance.
  on_time = min(1 + @frames_on_time(@after(@next), frames, current + 1), lookahead)
  if @slack > 0 and on_time < min(min_times_compared, coming(frames, current).size) { return false }

  // In a long cycle, only the types of a whole lap may show that the bus has slipped a round.
  in_turn = @frames_in_turn(@next, types, frames, current)
  @nearest(places).all(at => {
    if_moved = @frames_on_time(@after(at), frames, current)
    if_moved < on_time
      or (if_moved == on_time and @frames_in_turn(@after(at), types, frames, current) <= in_turn)
  })
}

// With rounded times, two frames may be close enough to be on time for one slot. If the first was
// the extra, it has taken the slot from the real poll, which then has to be the extra instead.
fn Schedule.shares_last_slot(
  self,
  types: [u32],
  frames: Recording,
  current: Int,
  elapsed: Int,
) -> Bool {
  frames.order[current] == @slots[(@next - 1).floor_mod(@slots.size)].index
    and elapsed <= min(2 * @slack, @period() - @slack - 1)
    and @leads_on(@slots.size - 1, types, frames, current)
    and not @leads_on(0, types, frames, current)
}

// Whether the coming frames keep their order better if the cycle stays where it is, than if
// `current` takes a slot after which `if_moved` of them are in turn.
inline fn Schedule.keeps_order_without(
  self,
  if_moved: Int,
  types: [u32],
  frames: Recording,
  current: Int,
  last_time: Time,
) -> Bool {
  if_stayed = @frames_in_turn(@next, types, frames, current)
  if if_moved != if_stayed { return if_stayed > if_moved }
  if if_stayed == 0 { return true }

  // The frame may be a repeat, or the last one may have taken its slot. The next one's time tells.
  error = gap_between(last_time, frames.times[current + 1]) - @slots[@next].gap
  error.abs() <= @slack
}
