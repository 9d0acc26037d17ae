// Sums up the gaps that were seen before a slot, one in each of several laps.
import ./recording { Time }

// Longer gaps, and those that run backward, are left out of vector code.
pub const max_short_gap = 1 << 29

pub spec fn are_gaps(gaps: [i32], times: [Time]) -> Bool {
  gaps.size == times.size and every at in 1..times.size {
    gaps[at] > max_short_gap or (gaps[at] >= 0 and gaps[at] == times[at] - times[at - 1])
  }
}

// The time from the frame before to each frame, or more than `max_short_gap` if that isn't short.
pub simd fn short_gaps(times: [Time]) -> List<i32> {
  claim are_gaps(result, times)

  var gaps = List.filled(times.size, i32(max_short_gap + 1))
  for at in 1..times.size {
    gaps[at] = i32(min(u64.wrap(times[at] - times[at - 1]), max_short_gap + 1))
  }

  gaps
}

// In `total`, a gap that's far out, as after a pause, counts as the median. `spread` is the range
// of all but the shortest and longest sixteenth.
pub data Summary { total: Int, spread: Int }

// A sixteenth of fewer gaps is none, so one extra frame would make an exact bus seem to jitter.
fn spread_of(count: Int, range: Int, range_of_middle_half: Int) -> Int {
  if count < 16 and range_of_middle_half == 0 { 0 } else { range }
}

// A gap that's `far_out` from the median, or further, isn't a usual one.
pub type Bounds { pub readonly median: Int, far_out: Int }

pub fn Bounds.new(sorted: [Int]) -> Bounds {
  count = sorted.size
  Bounds {
    median: sorted[count / 2],
    far_out: 4 * (sorted[count - 1 - count / 4] - sorted[count / 4] + 1),
  }
}

pub fn Bounds.has(self, gap: Int) -> Bool { (gap - @median).abs() < @far_out }

pub fn summarize(take gaps: List<Int>) -> Summary {
  gaps.sort()
  (count, bounds) = (gaps.size, Bounds(gaps))
  Summary {
    total: gaps.sum(gap => if bounds.has(gap) { gap } else { bounds.median }),
    spread: spread_of(
      count,
      gaps[count - 1 - count / 16] - gaps[count / 16],
      gaps[count - 1 - count / 4] - gaps[count / 4],
    ),
  }
}

pub const lane_count = 16
type Lanes = [i32; lane_count]

// Summarizes sixteen slots at once, from `offset` on in the laps that begin at `starts`, which are
// in order. It returns none of them if a gap isn't short, or the frames end too soon.
pub simd fn summarize_group(gaps: [i32], starts: [u32], offset: Size) -> List<Summary> {
  count = starts.size
  if Int(starts[count - 1]) + offset + lane_count > gaps.size { return [] }

  var least: Lanes = [i32.max_value(); lane_count], most: Lanes = [0; lane_count]
  var seen = List.filled(count, most)
  for lap, start in starts {
    from = gaps[offset + start..][..lane_count]
    var row: Lanes = [0; lane_count]
    for k in 0..lane_count { row[k] = from[k] }
    for k in 0..lane_count {
      (least[k], most[k]) = (min(least[k], row[k]), max(most[k], row[k]))
    }

    seen[lap] = row
  }

  if most.any(gap => gap > max_short_gap) { return [] }

  var range = i32(0)
  for k in 0..lane_count { range = max(range, most[k] -% least[k]) }
  ranks = [count / 16, count / 4, count / 2, count - 1 - count / 4, count - 1 - count / 16]
  [low, lower_quartile, median, upper_quartile, high] = select(seen, least, range, ranks)

  var totals = [0; lane_count]
  for row in seen {
    var counted = copy median
    for k in 0..lane_count {
      distance = max(row[k] -% median[k], median[k] -% row[k])
      counted[k] = if distance >> 2 <= upper_quartile[k] -% lower_quartile[k] {
        row[k]
      } else {
        median[k]
      }
    }

    for k in 0..lane_count { totals[k] = totals[k] +% Int(counted[k]) }
  }

  List.filled_by(lane_count, k => Summary {
    total: totals[k],
    spread: spread_of(count, high[k] - low[k], upper_quartile[k] - lower_quartile[k]),
  })
}

// What each lane would have at these ranks if it were sorted. That's the greatest number with no
// more than so many below it, which is found a bit at a time.
inline fn select(rows: [Lanes], least: Lanes, range: i32, ranks: [Int; 5]) -> [Lanes; 5] {
  var found = [least; 5]
  for bit in reverse 0..range.bit_width() {
    var tried = copy found, below = [[i32(0); lane_count]; 5]
    step = i32(1 << bit)
    for r in 0..5 {
      for k in 0..lane_count { tried[r][k] = found[r][k] +% step }
    }

    for row in rows {
      for r in 0..5 {
        for k in 0..lane_count { below[r][k] = below[r][k] +% i32(row[k] < tried[r][k]) }
      }
    }

    for r in 0..5 {
      rank = i32(ranks[r])
      for k in 0..lane_count {
        found[r][k] = if below[r][k] <= rank { tried[r][k] } else { found[r][k] }
      }
    }
  }

  found
}
