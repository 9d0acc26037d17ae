// Learns the cycle of a bus whose logger rounds its times down to a tick.
//
// The rounding makes a pattern of its own, which looks like a long and uneven cycle until a wait
// shifts it. So only the order is taken from the usual search, and the gaps are fitted to the whole
// block, to the microsecond.
import random
import ./bus_clock { Tick, ticks }
import ./cycle_choice
import ./cycles { Cycle, Slot, max_gap }
import ./gap_samples
import ./placements { extra_code, placement_of }
import ./recording { Recording, Table, Time }
import ./rhythm { Rhythm }
import ./schedule { Alignment }
import ./series { Cursor, Series }

// A tick is judged by this many times, of which three in four have to be on it.
const times_sampled = 256

// Rounding that doesn't show in this many laps moves the period by well under 0.1%.
const laps_sampled = 4_096
const parts_sampled = 32

// If one type is polled in fewer ticks than this, rounding can hide a missed poll.
const min_gap_ticks = 3

// A steady bus's times are explained by the cycle and the rounding, and an exact one's nearly all
// by the cycle alone.
pub type Look = steady | exact | unsure

pub data RoundedCycle { cycle: Cycle, aligned: Alignment, look: Look }

pub fn RoundedCycle.can_hide_missed_polls(self) -> Bool {
  @cycle.slots is [only] and only.gap < min_gap_ticks * @cycle.tick
}

// Returns none if the times don't look rounded. `gaps` are the frames' `short_gaps`.
pub fn learn(candidates: [Cycle], frames: Recording, gaps: [i32]) -> RoundedCycle? {
  orders = candidates.filter(cycle => cycles.round_size(types_of(cycle)) is none)
  tick = try tick_of(orders, frames, gaps)

  // A stray time that's off the tick is rounded too.
  rounded = Recording {
    tables: frames.tables.map(rows => Table { frame_type: rows.frame_type }),
    order: frames.order,
    times: frames.times.map(time => time - time % tick),
  }

  rounded_gaps = gap_samples.short_gaps(rounded.times)
  tried = orders.map(cycle => on_tick(cycle, tick, cycle.slack))
  (rough, first_try) = try cycle_choice.best_of(tried, rounded, rounded_gaps)
  round = refitted(rough, first_try.codes, rounded.times)

  starts = whole_laps(types_of(round), frames.order)
  rhythms = rhythm.find(starts, round.slots.size, rounded.times, tick)
  choices = cycles_for(rhythms, round, rounded, rounded_gaps)
  (cycle, aligned) = try cycle_choice.best_of(choices, rounded, rounded_gaps)

  look = if rhythms.first() is some(shortest) {
    look_of(cycle, shortest, round.slots.size, frames.times)
  } else if runs_in(cycle, aligned.codes, rounded.times).size <= 2 {
    :steady  // It's too short to have a rhythm, as a recording's last block may be.
  } else {
    :unsure
  }

  RoundedCycle { cycle, aligned, look }
}

fn look_of(cycle: Cycle, shortest: Rhythm, round_size: Size, times: [Time]) -> Look {
  (tick, lap) = (cycle.tick, cycle.slots.size)
  if shortest.spread > tick { return :unsure }
  if shortest.spread == 0 {
    if cycle.slots.all(slot => slot.gap % tick == 0) { return :exact }
    if lap != shortest.rounds * round_size { return :unsure }
  }

  // Stray times in lap after lap may be an exact bus's.
  strays = times.count(time => time % tick != 0)
  if 16 * strays * lap <= times.size { :steady } else { :unsure }
}

// The round alone, and then several of it if they seem to be uneven.
fn cycles_for(rhythms: [Rhythm], round: Cycle, frames: Recording, gaps: [i32]) -> List<Cycle> {
  proved require gap_samples.are_gaps(gaps, frames.times)

  spread = rhythms.first()?.spread else return [round]
  slack = min(spread, round.spacing.sum() / 4)
  var choices: List<Cycle> = [on_tick(round, round.tick, slack)]
  for uneven in rhythms.filter(found => found.rounds > 1) {
    rough = uneven.cycle_of(choices[0], frames.times)
    aligned = schedule.align(rough, frames, gaps, Int.max_value()) else panic("there's no budget")
    choices.push(refitted(rough, aligned.codes, frames.times))
  }

  choices
}

fn types_of(cycle: Cycle) -> List<u32> { cycle.slots.map(slot => slot.index) }

// Rounding moves a gap by up to a tick, and the gap itself is only an estimate.
fn on_tick(cycle: Cycle, tick: Tick, slack: Int) -> Cycle {
  Cycle { ..cycle, tick, slack: max(slack, tick + tick / 8) }
}

// The longest tick that most times are on, and by which a gap varies. An exact bus may have round
// numbers too, but then its gaps stay as they are.
fn tick_of(orders: [Cycle], frames: Recording, gaps: [i32]) -> Tick? {
  if orders.is_empty() { return none }

  var rng = random.new(0)
  sample = List.filled_by(times_sampled, _ => frames.times[rng.below(frames.times.size)])
  common = ticks[1..].filter(tick => 4 * sample.count(time => time % tick == 0) >= 3 * sample.size)
  if common.is_empty() { return none }

  for cycle in orders {
    (starts, lap) = (whole_laps(types_of(cycle), frames.order), cycle.slots.size)

    // If one type is polled at each tick and never rests, a gap of two is a missed poll.
    if cycle.slots is [only]
        and common.last() == only.gap
        and rhythm.find(starts, lap, frames.times, only.gap).all(found => found.rounds == 1) {
      break
    }

    if common.last_where(tick => varies_by(tick, starts, lap, gaps)) is some(tick) { return tick }

    // Later candidates are only needed if this one is a mere fragment of the cycle.
    if 2 * starts.size > min(frames.order.size / lap, laps_sampled) { break }
  }

  none
}

// Whether a gap in one of these laps is just a tick from what it was shortly before. That needn't
// be in the last lap, since they may only be rounds of a longer cycle.
fn varies_by(tick: Tick, starts: [u32], lap: Size, gaps: [i32]) -> Bool {
  any nth in 1..starts.size {
    now = gaps[starts[nth]..][..lap]
    now != gaps[starts[nth - 1]..][..lap]
      and starts[..nth].last_items(cycles.max_polls_per_lap).any(start => {
        any i in 0..lap { (now[i] - gaps[start + i]).abs() == tick }
      })
  }
}

// Where the laps begin that have all of these types, and follow a frame of the last. That has to be
// in turn too, or it may be an extra, as a block's first frame may always be. Of a long block it
// only takes parts, from the first frames to the last.
fn whole_laps(types: [u32], order: [u32]) -> List<u32> {
  (lap, last_type) = (types.size, types[types.size - 1])
  type_before = types[(lap - 2).floor_mod(lap)]
  part_size = min(laps_sampled / parts_sampled * lap, order.size)
  var starts = List<u32>(), at = 2
  for part in 0..parts_sampled {
    from = (order.size - part_size) * part / (parts_sampled - 1)
    at = max(at, from)
    while at < from + part_size and at + lap <= order.size {
      is_whole =
        order[at - 1] == last_type and order[at - 2] == type_before and order[at..at + lap] == types
      if is_whole { starts.push(u32(at)) }
      at += if is_whole { lap } else { 1 }
    }
  }

  starts
}

// After the frame at `start`, which fills `slot`, this many more are in turn and on time.
data Run { start: Int, slot: Int, more: Int = 0 }

// A missed poll ends a run even if the next frame is on time, since rounding can hide a wait.
fn runs_in(cycle: Cycle, codes: Series, times: [Time]) -> List<Run> {
  // Leaving out the longest of the usual gaps would make the period too short.
  leeway = cycle.slack + cycle.tick / 2
  var runs = List<Run>(), cursor = Cursor(codes), next = 0
  for at, time in times {
    code = cursor.next() else panic("each frame has a placement")
    some(:skip(skipped)) = placement_of(code) else continue
    slot = if skipped == 0 { next } else { (next + skipped) % cycle.slots.size }
    next = if slot + 1 == cycle.slots.size { 0 } else { slot + 1 }

    // The frame before a skip may have been the first to skip, and only looked on time.
    if skipped > 0 and edit runs.last() is some(run) and run.more > 0 { run.more -= 1 }

    goes_on = at > 0
      and skipped == 0
      and codes.small[at - 1] != extra_code
      and (i128(time) - times[at - 1] - cycle.slots[slot].gap).abs() <= leeway
    if goes_on { runs[runs.size - 1].more += 1 } else { runs.push(Run { start: at, slot }) }
  }

  runs
}

// Visits the slot and the gap of each frame after the first.
inline fn Run.each_gap(self, lap: Size, times: [Time], visit: fn(Int, F64)) {
  var slot = @slot
  for at in @start..@start + @more {
    slot = if slot + 1 == lap { 0 } else { slot + 1 }
    visit(slot, F64(times[at + 1] - times[at]))
  }
}

// The cycle with the gaps that fit the frames best, given their placements in it.
fn refitted(cycle: Cycle, codes: Series, times: [Time]) -> Cycle {
  (runs, lap) = (runs_in(cycle, codes, times), cycle.slots.size)
  var totals = List.filled(lap, 0.0), counts = List.filled(lap, 0)
  for run in runs {
    run.each_gap(lap, times, (slot, gap) => {
      totals[slot] += gap
      counts[slot] += 1
    })
  }

  means = List.filled_by(lap, slot => {
    if counts[slot] == 0 { F64(cycle.slots[slot].gap) } else { totals[slot] / F64(counts[slot]) }
  })

  // What a whole number loses is carried into the next gap.
  scale = pace(runs, means, times)
  var slots = List<Slot>(), carried = 0.5
  for i, slot in cycle.slots {
    carried += scale * means[i]
    gap = carried.floor().to_int_clamped(0, max_gap)
    slots.push(Slot { ..slot, gap })
    carried -= F64(gap)
  }

  Cycle { ..cycle, slots, spacing: slots.map(slot => slot.gap) }
}

// How fast the logged times go against these gaps, by least squares. Mean gaps alone add up to a
// period that only depends on how each run's two ends were rounded.
fn pace(runs: [Run], gaps: [F64], times: [Time]) -> F64 {
  var covariance = 0.0, variance = 0.0
  for run in runs {
    var due = 0.0, logged = 0.0, due_sum = 0.0, logged_sum = 0.0
    run.each_gap(gaps.size, times, (slot, gap) => {
      (due, logged) = (due + gaps[slot], logged + gap)
      (due_sum, logged_sum) = (due_sum + due, logged_sum + logged)
      covariance += due * logged
      variance += due * due
    })

    covariance -= due_sum * logged_sum / F64(run.more + 1)
    variance -= due_sum * due_sum / F64(run.more + 1)
  }

  if variance > 0.0 { covariance / variance } else { 1.0 }
}
