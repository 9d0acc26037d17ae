// Tells equal rounds that are unevenly spaced from ones that only look so, because of rounding.
//
// If a bus repeats every n rounds, the time for any multiple of n is always the same, and so its
// logged values are at most a tick apart. Other numbers of rounds seldom keep that close.
import ./cycles { Cycle, Mark, Slot, gap_between }
import ./recording { Time }

// Each type is in every round, so no longer cycle is looked for.
const max_rounds = cycles.max_polls_per_lap

// Times are compared within windows of this many undisturbed rounds, in a few parts of the block.
const window_rounds = 3 * max_rounds
const max_windows = 16

// `spread` is how far apart the times for a lap, or for a few laps, can be. `start` is the first
// frame of a window in which they're close.
pub data Rhythm { rounds: Int, spread: Int, start: Int }

// The rhythms that the bus may have, shortest first. `starts` are where the undisturbed rounds of
// `size` frames begin, and there are no rhythms if too few of those are in a row.
pub fn find(starts: [u32], size: Size, times: [Time], tick: Int) -> List<Rhythm> {
  windows = windows_in(starts, size)
  if windows.is_empty() { return [] }

  // The order doesn't show a pause or a missed round, so most windows are allowed to have one.
  by_lag = List.filled_by(max_rounds, i => {
    windows.map(start => spread_in(start, size, i + 1, times)).sorted()[windows.size / 4]
  })

  choices = List.filled_by(max_rounds, i => {
    var spread = 0
    for lag in i + 1..=max_rounds by i + 1 { spread = max(spread, by_lag[lag - 1]) }
    (i + 1, spread)
  })

  // If some number of rounds never varies, the bus's own is a factor of it. Otherwise, the closest
  // may only have been lucky with the rounding or the jitter.
  (closest, least) = choices.min_by(((_, spread)) => spread) else panic("there are choices")
  close_enough = if least <= tick { tick } else { 2 * least }
  var found = List<Rhythm>()
  for (rounds, spread) in choices {
    if spread > close_enough or (least == 0 and closest % rounds != 0) { continue }
    if found.any(shorter => rounds % shorter.rounds == 0) { continue }

    start =
      windows.min_by(first => spread_in(first, size, rounds, times)) else panic("there's a window")
    found.push(Rhythm { rounds, spread, start })
  }

  found
}

// Each one's first frame.
fn windows_in(starts: [u32], size: Size) -> List<Int> {
  var all = List<Int>(), nth = 0
  while nth + window_rounds <= starts.size {
    is_unbroken = starts[nth + window_rounds - 1] - starts[nth] == (window_rounds - 1) * size
    if is_unbroken { all.push(starts[nth]) }
    nth += if is_unbroken { window_rounds } else { 1 }
  }

  count = min(all.size, max_windows)
  List.filled_by(count, i => all[i * all.size / count])
}

// The most that the time from a poll to the same one `lag` rounds later varies in a window.
fn spread_in(start: Int, size: Size, lag: Int, times: [Time]) -> Int {
  var spread = 0
  for first in start..start + size {
    var least = Int.max_value(), most = 0
    for round in 0..window_rounds - lag {
      time = gap_between(times[first + round * size], times[first + (round + lag) * size])
      (least, most) = (min(least, time), max(most, time))
    }

    spread = max(spread, most - least)
  }

  spread
}

// So many of `round` in a row, with the mean gaps that they have in the window.
pub fn Rhythm.cycle_of(self, round: Cycle, times: [Time]) -> Cycle {
  (size, laps) = (@rounds * round.slots.size, window_rounds / @rounds)
  slots = List.filled_by(size, i => {
    var total = 0
    for at in @start + i..@start + laps * size by size {
      total += gap_between(times[at - 1], times[at])
    }

    Slot { index: round.slots[i % round.slots.size].index, gap: total / laps }
  })

  Cycle { ..round, slots, mark: Mark { frame: @start, slot: 0 } }
}
