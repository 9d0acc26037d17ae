// Learns the cycle of a bus whose logger rounds its times down to a tick.
//
// The rounding makes a pattern of its own, which looks like a long and uneven cycle until a wait
// shifts it. So only the order is taken from the usual search, and the gaps are fitted to the whole
// block, to the microsecond.
import random
import ./bus_clock { Tick, ticks }
import ./cycles { Cycle, Slot, max_gap }
import ./gap_samples
import ./recording { Recording, Table, Time }
import ./rhythm { Rhythm }
import ./schedule { Alignment, extra_code, step_of }
import ./series { Cursor, Series }

// A tick is judged by this many times, of which three in four have to be on it.
const times_sampled = 256

// In a shorter lap than this, rounding can hide a missed poll.
const min_lap_ticks = 3

// `is_steady` if the cycle and the rounding are all that it takes to explain the times.
pub data Fit { cycle: Cycle, aligned: Alignment, is_steady: Bool }

pub fn has_short_laps(cycle: Cycle) -> Bool {
  cycle.slots.sum(slot => slot.gap) < min_lap_ticks * cycle.tick
}

// Returns none if the times don't look rounded. `gaps` are the frames' `short_gaps`.
pub fn fit(candidates: [Cycle], frames: Recording, gaps: [i32]) -> Fit? {
  orders = candidates.filter(cycle => cycles.round_size(types_of(cycle)) is none)
  tick = try tick_of(orders, frames, gaps)

  // A stray time that's off the tick is rounded too.
  rounded = Recording {
    tables: frames.tables.map(rows => Table { frame_type: rows.frame_type }),
    order: frames.order,
    times: frames.times.map(time => time - time % tick),
  }

  rounded_gaps = gap_samples.short_gaps(rounded.times)
  var (rough, aligned) =
    try schedule.best_of(orders.map(cycle => on_tick(cycle, tick)), rounded, rounded_gaps)

  found =
    rhythm.find(whole_laps(types_of(rough), frames.order), rough.slots.size, rounded.times, tick)
  if found is some(uneven) and uneven.rounds > 1 {
    rough = on_tick(uneven.cycle_of(rough, rounded.times), tick)
    aligned = try schedule.align(rough, rounded, rounded_gaps, Int.max_value())
  }

  cycle = refitted(rough, aligned.codes, rounded.times)

  // Uneven rounds that never vary, or a stray time in lap after lap, are an exact bus's.
  strays = frames.times.count(time => time % tick != 0)
  is_steady = found is some(Rhythm { rounds, spread, .. })
    and (spread == tick or (spread == 0 and rounds == 1))
    and 16 * strays * cycle.slots.size <= frames.times.size
  Fit {
    cycle,
    aligned: try schedule.align(cycle, rounded, rounded_gaps, Int.max_value()),
    is_steady,
  }
}

fn types_of(cycle: Cycle) -> List<u32> { cycle.slots.map(slot => slot.index) }

// Rounding moves a gap by up to a tick, and the gap itself is only an estimate.
fn on_tick(cycle: Cycle, tick: Tick) -> Cycle {
  Cycle { ..cycle, tick, slack: max(cycle.slack, tick + tick / 8) }
}

// The longest tick that most times are on, and by which a gap varies. An exact bus may have round
// numbers too, but then its gaps stay as they are.
fn tick_of(orders: [Cycle], frames: Recording, gaps: [i32]) -> Tick? {
  if orders.is_empty() { return none }

  var rng = random.new(0)
  sample = List.filled_by(times_sampled, _ => frames.times[rng.below(frames.times.size)])
  common = ticks[1..].filter(tick => 4 * sample.count(time => time % tick == 0) >= 3 * sample.size)
  if common.is_empty() { return none }

  for cycle in orders {
    (starts, lap) = (whole_laps(types_of(cycle), frames.order), cycle.slots.size)

    // If one type is polled at each tick and never rests, a gap of two is a missed poll.
    if cycle.slots is [only]
        and common.last() == only.gap
        and (rhythm.find(starts, lap, frames.times, only.gap)?.rounds else 1) == 1 {
      break
    }

    if common.last_where(tick => varies_by(tick, starts, lap, gaps)) is some(tick) { return tick }
    if 2 * starts.size * lap > frames.order.size { break }
  }

  none
}

// Whether a gap in one of these laps is just a tick from what it was shortly before. That needn't
// be in the last lap, since they may only be rounds of a longer cycle.
fn varies_by(tick: Tick, starts: [u32], lap: Size, gaps: [i32]) -> Bool {
  any nth in 1..starts.size {
    now = gaps[starts[nth]..][..lap]
    now != gaps[starts[nth - 1]..][..lap]
      and starts[..nth].last_items(cycles.max_polls_per_lap).any(start => {
        any i in 0..lap { (now[i] - gaps[start + i]).abs() == tick }
      })
  }
}

// Where the laps begin that have all of these types, and follow a frame of the last.
fn whole_laps(types: [u32], order: [u32]) -> List<u32> {
  var starts = List<u32>(), at = 1
  while at + types.size <= order.size {
    if order[at - 1] == types[types.size - 1] and order[at..at + types.size] == types {
      starts.push(u32(at))
      at += types.size
    } else {
      at += 1
    }
  }

  starts
}

// After the frame at `start`, which fills `slot`, this many more are in turn and on time.
data Run { start: Int, slot: Int, more: Int = 0 }

// A missed poll ends a run even if the next frame is on time, since rounding can hide a wait.
fn runs_in(cycle: Cycle, codes: Series, times: [Time]) -> List<Run> {
  var runs = List<Run>(), steps = Cursor(codes), next = 0
  for at, time in times {
    code = steps.next() else panic("each frame has a step")
    some(:skip(skipped)) = step_of(code) else continue
    slot = if skipped == 0 { next } else { (next + skipped) % cycle.slots.size }
    next = if slot + 1 == cycle.slots.size { 0 } else { slot + 1 }

    goes_on = at > 0
      and skipped == 0
      and codes.small[at - 1] != extra_code
      and (i128(time) - times[at - 1] - cycle.slots[slot].gap).abs() <= cycle.slack
    if goes_on { runs[runs.size - 1].more += 1 } else { runs.push(Run { start: at, slot }) }
  }

  runs
}

// Visits the slot and the gap of each frame after the first.
inline fn Run.each_gap(self, lap: Size, times: [Time], visit: fn(Int, F64)) {
  var slot = @slot
  for at in @start..@start + @more {
    slot = if slot + 1 == lap { 0 } else { slot + 1 }
    visit(slot, F64(times[at + 1] - times[at]))
  }
}

// The cycle with the gaps that fit the frames best, given their steps through it.
fn refitted(cycle: Cycle, codes: Series, times: [Time]) -> Cycle {
  (runs, lap) = (runs_in(cycle, codes, times), cycle.slots.size)
  var totals = List.filled(lap, 0.0), counts = List.filled(lap, 0)
  for run in runs {
    run.each_gap(lap, times, (slot, gap) => {
      totals[slot] += gap
      counts[slot] += 1
    })
  }

  means = List.filled_by(lap, slot => {
    if counts[slot] == 0 { F64(cycle.slots[slot].gap) } else { totals[slot] / F64(counts[slot]) }
  })

  // What a whole number loses is carried into the next gap.
  scale = pace(runs, means, times)
  var slots = List<Slot>(), carried = 0.5
  for i, slot in cycle.slots {
    carried += scale * means[i]
    gap = carried.floor().to_int_clamped(0, max_gap)
    slots.push(Slot { ..slot, gap })
    carried -= F64(gap)
  }

  Cycle { ..cycle, slots, spacing: slots.map(slot => slot.gap) }
}

// How fast the logged times go against these gaps, by least squares. Mean gaps alone add up to a
// period that only depends on how each run's two ends were rounded.
fn pace(runs: [Run], gaps: [F64], times: [Time]) -> F64 {
  var covariance = 0.0, variance = 0.0
  for run in runs {
    var due = 0.0, logged = 0.0, due_sum = 0.0, logged_sum = 0.0
    run.each_gap(gaps.size, times, (slot, gap) => {
      (due, logged) = (due + gaps[slot], logged + gap)
      (due_sum, logged_sum) = (due_sum + due, logged_sum + logged)
      covariance += due * logged
      variance += due * due
    })

    covariance -= due_sum * logged_sum / F64(run.more + 1)
    variance -= due_sum * due_sum / F64(run.more + 1)
  }

  if variance > 0.0 { covariance / variance } else { 1.0 }
}
