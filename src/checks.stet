// Finds check bytes.
//
// Whatever its seed, a check byte changes between two frames by as much as the total of the bytes
// that it covers. The search compares such changes for 32 pairs of frames at once, one in each lane
// of a vector, and gets the total of any range from two running totals.
part check_evidence

import ./copies { Lookalike }
import ./counters
import ./derived { Derived }
import ./fields { Field }
import ./fits { Fit }
import ./guesses
import ./layout
import ./recording { Table, count_differences }
import ./rules { Check, Checksum, Rule }
import ./steps
import ./survey { Survey }

const lane_count = 32
type Lanes = [u8; lane_count]

// A check may skip this many bytes, such as a counter, next to itself or at the payload's start.
const max_skipped = 2

// How many other places are tried for each end of a range.
const max_cuts = 6

data Found { position: Int, check: Check }

fn Found.rule(self) -> Rule {
  Rule { field: fields.byte(@position), pattern: :check(@check) }
}

// Whether it's right in more frames than a copy of any other byte would be.
spec fn Found.beats_every_copy(self, rows: Table) -> Bool {
  every source in 0..rows.frame_type.size {
    source == @position
      or @check.true_exceptions(@position, rows) < rows.true_differences(@position, source)
  }
}

// Returns the checks, and the bytes that would be checks if a copy didn't explain them as well.
// `counting` has the counters that there would be with no checks.
pub fn find(edit search: layout.Search, counting: [Fit]) -> (Derived, List<Lookalike>) {
  claim every rule in result.0.rules {
    if rule.pattern is :check(check) {
      Found { position: rule.field.first, check }.beats_every_copy((old search).facts.rows)
    }
  }

  ranked = likeliest_first(edit search, counting)
  var chosen = Derived(), lookalikes = List<Lookalike>()
  for rough in ranked {
    if chosen.place_for(rough.rule()) is none { continue }

    found = rough.refined(search.facts, chosen.rules)
    wrong = found.wrong_frames(search.facts.rows)
    likenesses = copies.likenesses(search.facts.rows, found.position)
    if likenesses.all(likeness => wrong < likeness.wrong) {
      chosen.add(found.rule())
    } else {
      lookalikes.push(Lookalike { position: found.position, likenesses })
    }
  }

  (chosen, lookalikes)
}

// The checks that are their bytes' cheapest rules, or that pay and are convincing. Any byte under a
// check can be worked out from the others, so it's their order that settles which is listed.
fn likeliest_first(edit search: layout.Search, counting: [Fit]) -> List<Found> {
  claim search.facts == (old search).facts

  var ranked = List<(Rank, Found)>()
  for rough in candidates(search.facts) {
    // A quiet byte has too few changes in the sample to go by.
    is_rough = is_quiet(rough.position, search.facts)
      and rough.covered().all(at => is_quiet(at, search.facts))
    found = if is_rough { rough.refined(search.facts, []) } else { rough }
    evidence = found.evidence(search.facts, counting) else continue
    rule = found.rule()
    saving = search.saving_of(rule)
    if saving <= 0 and not (evidence.is_convincing and pays(rule, edit search)) { continue }

    is_last = found.position >= found.check.to
    bonus = if is_last { saving / 8 } else { 0 }
    rank = Rank {
      spared_faults: evidence.spared_faults,
      saving: if evidence.is_restless { max(1, saving + bonus) } else { 0 },
      has_no_seed: found.check.seed == 0,
      followed: evidence.followed,
      is_at_an_end: is_last or found.position < found.check.from,
      position: found.position,
    }

    ranked.push((rank, found))
  }

  ranked.sorted_by(((rank, _)) => rank).reversed().map(((_, found)) => found)
}

// Greater is likelier. Only a restless byte's saving says anything, and in a near tie it goes to
// the last byte.
data Rank {
  spared_faults: Int,
  saving: Int,
  has_no_seed: Bool,
  followed: Int,
  is_at_an_end: Bool,
  position: Int,
}

Rank is Ordered

fn pays(rule: Rule, edit search: layout.Search) -> Bool {
  search.costs.whole.rule_size(rule) < search.costs.whole.plain_size(rule.field.first, 0xff)
}

// The frames that the search compares can't show whether a byte that seldom changes is covered, or
// always tell a sum from an XOR. This tries other ranges and kinds on all the frames. It takes in
// none of the `chosen` checks.
fn Found.refined(self, facts: Survey, chosen: [Rule]) -> Found {
  wrong_in_sample = @wrong_frames(facts.pairs)
  var best = self, fewest = @wrong_frames(facts.rows)
  ranges: List<(Int, Int)> = if fewest == 0 {
    [(Int(@check.from), Int(@check.to))]
  } else {
    @ranges_to_try(facts, chosen)
  }

  for checksum in Checksum.all.sorted_by(each => each != @check.checksum) {
    for (from, to) in ranges {
      tried = @over(checksum, from, to, facts)
      if tried == self { continue }

      // Among many unrelated checks, one would be right in a few more frames by chance.
      is_unrelated = checksum != @check.checksum or from < Int(@check.from) - max_skipped - 1
      if is_unrelated and tried.wrong_frames(facts.pairs) > wrong_in_sample { continue }
      wrong = tried.wrong_frames(facts.rows)
      is_better = wrong < fewest and (not is_unrelated or 4 * wrong <= 3 * fewest)
      if is_better or (wrong == fewest and tried.check.seed == 0 and best.check.seed != 0) {
        (best, fewest) = (tried, wrong)
      }
    }
  }

  best.widened(facts, chosen, max(1, max(fewest, facts.rows.count / 256)))
}

fn Found.over(self, checksum: Checksum, from: Int, to: Int, facts: Survey) -> Found {
  check = Check { checksum, from: u8(from), to: u8(to), seed: 0 }
  with_commonest_seed(Found { ..self, check }, facts.pairs)
}

// Leaving out a constant byte also leaves out the frames in which it's garbled, and hides them.
// This takes in those beside the range that differ in no more than so many lone frames.
fn Found.widened(self, facts: Survey, chosen: [Rule], max_garbled: Int) -> Found {
  var ends = [Int(@check.from), Int(@check.to) - 1]
  for side, direction in [-1, 1] {
    var index = ends[side] + direction
    while @may_take_in(index, facts, chosen) {
      if index != @position {
        unusual = few_unusual(index, facts) else break
        if unusual > min(max_garbled, facts.changes[index]) { break }
        ends[side] = index
      }

      index += direction
    }
  }

  @over(@check.checksum, ends[0], ends[1] + 1, facts)
}

fn Found.ranges_to_try(self, facts: Survey, chosen: [Rule]) -> List<(Int, Int)> {
  var start = Int(@check.from), end = Int(@check.to)
  for _ in 0..=max_skipped {
    if @may_take_in(start - 1, facts, chosen) { start -= 1 }
    if @may_take_in(end, facts, chosen) { end += 1 }
  }

  covered = List.filled_by(end - start, i => start + i).filter(at => at != @position)
  cuts_from_end = cuts(covered.reversed(), facts)
  var ranges = List<(Int, Int)>()
  for first in cuts(covered, facts) {
    for from_end in cuts_from_end {
      if first + from_end >= covered.size { continue }
      ranges.push((covered[first], covered[covered.size - 1 - from_end] + 1))
    }
  }

  // Equal counters cancel out, and so hide any bytes that are covered beyond them.
  if @check.to <= @position and not chosen.any(other => other.field.first < @position) {
    ranges.push_unique((0, @position))
  }

  ranges
}

fn Found.may_take_in(self, index: Int, facts: Survey, chosen: [Rule]) -> Bool {
  0 <= index < facts.rows.frame_type.size
    and not chosen.any(other => other.field.first == index)
    and (index == @position or few_unusual(index, facts) is not none)
}

// How many frames don't have the byte's usual value, if that's at most one in eight.
fn few_unusual(index: Int, facts: Survey) -> Int? {
  usual = try guesses.constant(fields.byte(index).values(facts.pairs))
  unusual = facts.rows.column(index).count(byte => byte != usual)
  if 8 * unusual <= facts.rows.count { unusual } else { none }
}

// How many of these bytes, from the first on, are worth leaving out. A byte that only differs in
// lone frames is no reason to, since a covered byte that's garbled looks just like that.
fn cuts(indexes: [Int], facts: Survey) -> List<Int> {
  var counts: List<Int> = [0]
  for done, index in indexes {
    unusual = few_unusual(index, facts) else break
    if unusual > facts.changes[index] { counts.push(done + 1) }
    if counts.size > max_cuts { break }
  }

  counts
}

fn Found.wrong_frames(self, rows: Table) -> Int {
  claim result == @check.true_exceptions(@position, rows)

  count_differences(rows.column(@position), @check.expected(@position, rows))
}

// The likeliest check for each byte that has one.
fn candidates(facts: Survey) -> List<Found> {
  // The two frames are far apart, so that even slow fields differ.
  sample = facts.pairs
  far_apart = List.filled_by(lane_count, lane => {
    row = lane * sample.count / lane_count
    (row, (row + sample.count / 2 + lane) % sample.count)
  })

  all_changes = Checksum.all.map(checksum => Changes(sample, far_apart, checksum))
  var found = List<Found>()
  for position in 0..sample.frame_type.size {
    likeliest = best_check(position, all_changes) else check_for_rare_values(position, facts)
    if likeliest is some(check) {
      found.push(with_commonest_seed(Found { position, check }, sample))
    }
  }

  found
}

fn best_check(position: Int, all_changes: [Changes]) -> Check? {
  all_changes.filter_map(changes => changes.best_fit(position)).max_by(fit => fit.rank)?.check
}

// A byte may only leave its usual value for spells that the sample misses. This compares the frames
// in those with the rest.
fn check_for_rare_values(position: Int, facts: Survey) -> Check? {
  if facts.changes[position] == 0 or not is_quiet(position, facts) { return none }

  rows = facts.rows
  column = rows.column(position)
  if (try few_unusual(position, facts)) <= facts.changes[position] { return none }

  usual = try guesses.constant(fields.byte(position).values(facts.pairs))
  rare = List.filled_by(rows.count, row => row).filter(row => column[row] != usual)
  compared = List.filled_by(lane_count, lane => {
    (rare[lane * rare.size / lane_count], lane * rows.count / lane_count)
  })

  best_check(position, Checksum.all.map(checksum => Changes(rows, compared, checksum)))
}

fn with_commonest_seed(found: Found, sample: Table) -> Found {
  var votes = [0; 256]
  for row, total in found.check.expected(found.position, sample) {
    votes[change(found.check.checksum, total, sample.column(found.position)[row])] += 1
  }

  seed = votes.find_max_by(count => count) else panic("there are 256 seeds")
  Found { ..found, check: Check { ..found.check, seed: u8(seed) } }
}

inline fn change(checksum: Checksum, from: u8, to: u8) -> u8 {
  if checksum is :xor { to ^ from } else { to -% from }
}

type Changes {
  checksum: Checksum,
  bytes: List<Lanes>,   // How each byte changed.
  totals: List<Lanes>,  // How the total of the first n bytes changed.
  moving: List<Int>,    // How many of the first n bytes changed in more than one lane.
}

// `compared` has a pair of rows for each lane.
fn Changes.new(sample: Table, compared: [(Int, Int)], checksum: Checksum) -> Changes {
  var changes = Changes { checksum, bytes: [], totals: [[0; lane_count]], moving: [0] }
  for index in 0..sample.frame_type.size {
    column = sample.column(index)
    var lanes: Lanes = [0; lane_count], total = changes.totals[index]
    for lane in 0..lane_count {
      (row, other) = compared[lane]
      lanes[lane] = change(checksum, column[row], column[other])
      total[lane] = checksum.add(total[lane], lanes[lane])
    }

    changes.bytes.push(lanes)
    changes.totals.push(total)
    changes.moving.push(changes.moving[index] + Int(lanes.count(step => step != 0) > 1))
  }

  changes
}

// A better range agrees in more lanes, then needs fewer moving bytes, and then is wider, since
// bytes that seem constant are most often covered.
data Match { check: Check, rank: (Int, Int, Int) }

simd fn Changes.best_fit(self, position: Int) -> Match? {
  size = @bytes.size
  wanted = @bytes[position]
  moved = wanted.count(step => step != 0)
  if moved < 2 { return none }

  // A range around the check byte has the byte's own change in its total.
  var wanted_around = wanted
  for lane in 0..lane_count {
    wanted_around[lane] = @checksum.add(wanted[lane], wanted[lane])
  }

  var best: Match? = none, needed = lane_count - moved + max(2, moved / 3)
  for from in 0..min(size, position + max_skipped + 2) {
    (least_to, most_to) = ends_to_try(from, position, size)
    for to in least_to..=most_to {
      target = if from < position < to { wanted_around } else { wanted }
      hits = count_agreeing(@checksum, @totals[from], @totals[to], target)
      if hits < needed or from == position or to == position + 1 { continue }

      rank = (hits, @moving[from] - @moving[to] + Int(from < position < to), to - from)
      if best is some(fit) and fit.rank >= rank { continue }
      best = Match {
        check: Check { checksum: @checksum, from: u8(from), to: u8(to), seed: 0 },
        rank,
      }

      needed = hits
    }
  }

  best
}

// A range has to begin near the payload's start or just after the check byte, or end just before
// it.
fn ends_to_try(from: Int, position: Int, size: Int) -> (Int, Int) {
  if from <= max_skipped or from > position {
    (from + 1, size)
  } else {
    (max(from + 1, position - max_skipped), position)
  }
}

inline fn count_agreeing(checksum: Checksum, before: Lanes, after: Lanes, wanted: Lanes) -> Int {
  var agreeing = u32(0)
  for lane in 0..lane_count {
    agreeing |= if change(checksum, before[lane], after[lane]) == wanted[lane] {
      u32(1) << lane
    } else {
      0
    }
  }

  agreeing.count_ones()
}
