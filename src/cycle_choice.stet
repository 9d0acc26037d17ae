// Chooses a block's cycle from those that cycles.stet and rounding.stet propose, and keeps it only
// if it pays.
import ./bus_clock { Tick }
import ./cycles { Cycle }
import ./gap_samples
import ./placements { extra_code }
import ./recording { Recording }
import ./rounding { RoundedCycle }
import ./schedule { Alignment }
import ./timeline { Timeline, encode_cycle, encode_without_cycle }

pub fn discover(frames: Recording) -> Timeline {
  spec without = encode_without_cycle(frames, gap_samples.short_gaps(frames.times))

  // A cycle is only kept if the same frames really take more bytes without it.
  claim result == without
    or (result.spared == without.bytes.size and result.bytes.size < result.spared)

  gaps = gap_samples.short_gaps(frames.times)
  best = with_best_cycle(frames, gaps)
  without_cycle = encode_without_cycle(frames, gaps)
  with_cycle = best else return without_cycle
  keep_if_it_pays(Timeline { ..with_cycle, spared: without_cycle.bytes.size }, without_cycle)
}

fn keep_if_it_pays(take with_cycle: Timeline, take without: Timeline) -> Timeline {
  claim result
    == if (old with_cycle).bytes.size < (old without).bytes.size {
      old with_cycle
    } else {
      old without
    }

  if with_cycle.bytes.size < without.bytes.size { with_cycle } else { without }
}

fn with_best_cycle(frames: Recording, gaps: [i32]) -> Timeline? {
  proved require gap_samples.are_gaps(gaps, frames.times)

  candidates = cycles.candidates(frames, gaps)
  found = try as_rounded_or_exact(candidates, frames, gaps)
  if found.missed_polls == 0 and (found.tick == 1 or found.extra_frames > 0) { return found }

  // One extra frame can make an exact bus seem rounded. Or it can tip a close choice to part of the
  // cycle, whose rarer types then seem missed.
  tried = candidates + cycles.exact_in_halves(frames, gaps)
  as_exact_but_for_an_extra(tried, frames, gaps) else found
}

// Only the times say whether they were rounded, so both readings of them may be tried.
fn as_rounded_or_exact(candidates: [Cycle], frames: Recording, gaps: [i32]) -> Timeline? {
  proved require gap_samples.are_gaps(gaps, frames.times)

  learned = rounding.learn(candidates, frames, gaps) else return as_exact(candidates, frames, gaps)
  rounded = encode_cycle(learned.cycle, learned.aligned.codes, frames)

  // The rounding's own pattern may be smaller to code as a longer cycle, but it isn't the bus's.
  if learned.look is :steady and not learned.can_hide_missed_polls() { return rounded }

  // A poor cycle mustn't be kept for what the tick alone saves.
  is_poor = learned.aligned.bits > frames.order.size
  if is_poor and rounded.bytes.size >= size_in_ticks_without_cycle(frames, learned.cycle.tick) {
    return as_exact(candidates, frames, gaps)
  }

  exact = as_exact(candidates, frames, gaps) else return rounded
  if is_rounded_better(learned, rounded, exact) { rounded } else { exact }
}

// A few bytes aren't worth a worse count of missed polls.
fn is_rounded_better(learned: RoundedCycle, rounded: Timeline, exact: Timeline) -> Bool {
  if learned.can_hide_missed_polls() { return 2 * rounded.bytes.size < exact.bytes.size }
  if learned.look is :exact and rounded.missed_polls > exact.missed_polls { return false }
  rounded.bytes.size < exact.bytes.size or 2 * rounded.missed_polls < exact.missed_polls
}

fn size_in_ticks_without_cycle(frames: Recording, tick: Tick) -> Int {
  in_ticks = Recording { order: frames.order, times: frames.times.map(time => time / tick) }
  encode_without_cycle(in_ticks, gap_samples.short_gaps(in_ticks.times)).bytes.size
}

fn as_exact(candidates: [Cycle], frames: Recording, gaps: [i32]) -> Timeline? {
  proved require gap_samples.are_gaps(gaps, frames.times)

  (cycle, aligned) = try best_of(candidates, frames, gaps)
  encode_cycle(cycle, aligned.codes, frames)
}

// Uses the first cycle with no jitter that has every frame in turn, apart from one extra.
fn as_exact_but_for_an_extra(candidates: [Cycle], frames: Recording, gaps: [i32]) -> Timeline? {
  proved require gap_samples.are_gaps(gaps, frames.times)

  for cycle in candidates {
    if cycle.slack > 0 { continue }

    // Only the first frame and the extra have a placement and a time to pay for.
    budget = schedule.most_bits(cycle, surprises: 2) + 1
    aligned = schedule.align(cycle, frames, gaps, budget) else continue
    polls = aligned.codes.small.filter(code => code != extra_code)
    if polls.size + 1 == frames.order.size and polls[1..].all(code => code == 0) {
      return encode_cycle(cycle, aligned.codes, frames)
    }
  }

  none
}

// The cycle that takes the fewest bits, or the first of those that do.
pub fn best_of(candidates: [Cycle], frames: Recording, gaps: [i32]) -> (Cycle, Alignment)? {
  proved require gap_samples.are_gaps(gaps, frames.times)

  var best: (Cycle, Alignment)? = none, fewest_bits = Int.max_value()
  for cycle in candidates {
    aligned = schedule.align(cycle, frames, gaps, fewest_bits) else continue
    fewest_bits = aligned.bits
    best = (cycle, aligned)
  }

  best
}
