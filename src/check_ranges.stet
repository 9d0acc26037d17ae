// Settles which bytes a check covers, and by what kind of checksum.
part of checks

// How many other places are tried for each end of a range.
const max_cuts = 6

// How far out each end of a rough range may be moved.
const max_end_shift = max_skipped + 1

// Among many unrelated checks, one would be right in a few more frames by chance. So to replace the
// best so far, it may only be wrong this often, as a percentage of that one's wrong frames.
const max_unrelated_wrong_percent = 75

// A constant byte that differs in up to one frame in so many may only have been garbled.
const garbled_one_in = 256

// A check, and how many of all the frames it's wrong in.
data Trial { found: Found, wrong: Int }

// The frames that the rough search compares can't show whether a byte that seldom changes is
// covered, or always tell a sum from an XOR. This settles both on all the frames. It takes in none
// of the `chosen` checks.
fn Found.refined(self, facts: Survey, chosen: [Rule]) -> Found {
  best = @best_trial(facts, chosen)
  max_garbled = max(1, max(best.wrong, facts.rows.count / garbled_one_in))
  best.found.widened(facts, chosen, max_garbled)
}

// Tries each kind of checksum, its own first, on each range that's worth it.
fn Found.best_trial(self, facts: Survey, chosen: [Rule]) -> Trial {
  wrong_in_sample = @wrong_frames(facts.pairs)
  var best = Trial { found: self, wrong: @wrong_frames(facts.rows) }
  own_range = (Int(@check.from), Int(@check.to))
  ranges: List<(Int, Int)> = if best.wrong == 0 {
    [own_range]
  } else {
    @ranges_to_try(facts, chosen)
  }

  for checksum in Checksum.all.sorted_by(each => each != @check.checksum) {
    for (from, to) in ranges {
      tried = @over(checksum, from, to, facts)
      if tried == self { continue }

      is_related = @is_related_to(tried)
      if not is_related and tried.wrong_frames(facts.pairs) > wrong_in_sample { continue }
      trial = Trial { found: tried, wrong: tried.wrong_frames(facts.rows) }
      if trial.beats(best, is_related) { best = trial }
    }
  }

  best
}

// Whether the other has the same kind of checksum, and doesn't begin much earlier.
fn Found.is_related_to(self, other: Found) -> Bool {
  other.check.checksum == @check.checksum and other.check.from >= Int(@check.from) - max_end_shift
}

// `is_related` says whether its check is related to the rough one.
fn Trial.beats(self, best: Trial, is_related: Bool) -> Bool {
  if @wrong == best.wrong { return @found.check.seed == 0 and best.found.check.seed != 0 }
  if is_related {
    @wrong < best.wrong
  } else {
    100 * @wrong <= max_unrelated_wrong_percent * best.wrong
  }
}

fn Found.over(self, checksum: Checksum, from: Int, to: Int, facts: Survey) -> Found {
  check = Check { checksum, from: u8(from), to: u8(to), seed: 0 }
  with_commonest_seed(Found { ..self, check }, facts.pairs)
}

// Leaving out a constant byte also leaves out the frames in which it's garbled, and hides them.
// This takes in those beside the range that differ in no more than so many lone frames.
fn Found.widened(self, facts: Survey, chosen: [Rule], max_garbled: Int) -> Found {
  var ends = [Int(@check.from), Int(@check.to) - 1]
  for side, direction in [-1, 1] {
    var index = ends[side] + direction
    while @may_take_in(index, facts, chosen) {
      if index != @position {
        byte = facts.near_constant(index) else break
        if byte.has_spells or byte.unusual > max_garbled { break }
        ends[side] = index
      }

      index += direction
    }
  }

  @over(@check.checksum, ends[0], ends[1] + 1, facts)
}

// Moves each end out over bytes that are nearly constant, and then in again by each of its cuts.
fn Found.ranges_to_try(self, facts: Survey, chosen: [Rule]) -> List<(Int, Int)> {
  var start = Int(@check.from), end = Int(@check.to)
  for _ in 0..max_end_shift {
    if @may_take_in(start - 1, facts, chosen) { start -= 1 }
    if @may_take_in(end, facts, chosen) { end += 1 }
  }

  covered = @covered_by_range(start, end)
  cuts_from_end = cuts(covered.reversed(), facts)
  var ranges = List<(Int, Int)>()
  for first in cuts(covered, facts) {
    for from_end in cuts_from_end {
      if first + from_end >= covered.size { continue }
      ranges.push((covered[first], covered[covered.size - 1 - from_end] + 1))
    }
  }

  // Equal counters cancel out, and so hide any bytes that are covered beyond them.
  if @check.to <= @position and not chosen.any(other => other.field.first < @position) {
    ranges.push_unique((0, @position))
  }

  ranges
}

fn Found.may_take_in(self, index: Int, facts: Survey, chosen: [Rule]) -> Bool {
  0 <= index < facts.rows.frame_type.size
    and not chosen.any(other => other.field.first == index)
    and (index == @position or facts.near_constant(index) is not none)
}

// How many of these bytes, from the first on, are worth leaving out. A byte that only differs in
// lone frames is no reason to, since a covered byte that's garbled looks just like that.
fn cuts(indexes: [Int], facts: Survey) -> List<Int> {
  var counts: List<Int> = [0]
  for done, index in indexes {
    byte = facts.near_constant(index) else break
    if byte.has_spells { counts.push(done + 1) }
    if counts.size > max_cuts { break }
  }

  counts
}
