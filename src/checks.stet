// Finds check bytes.
//
// Whatever its seed, a check byte changes between two frames by as much as the total of the bytes
// that it covers. The search compares such changes for 32 pairs of frames at once, one in each lane
// of a vector, and gets the total of any range from two running totals.
import ./columns
import ./copies { Likeness, count_differences }
import ./counters
import ./derived { Derived }
import ./fields { Field }
import ./fits { Fit }
import ./guesses
import ./layout
import ./recording { Table }
import ./rules { Check, Checksum, Rule }
import ./steps
import ./survey { Survey }

const lane_count = 32
type Lanes = [u8; lane_count]

// A check may skip this many bytes, such as a counter, next to itself or at the payload's start.
const max_skipped = 2

// How many other places are tried for each end of a range.
const max_cuts = 6

data Found { position: Int, check: Check }

fn Found.rule(self) -> Rule {
  Rule { field: fields.byte(@position), pattern: :check(@check) }
}

// Whether it's right in more frames than a copy of any other byte would be.
spec fn Found.beats_every_copy(self, rows: Table) -> Bool {
  every source in 0..rows.frame_type.size {
    source == @position
      or @check.true_exceptions(@position, rows) < rows.true_differences(@position, source)
  }
}

// Returns the checks that beat any other rule for their bytes, and the copies that only looked like
// checks. `counting` has the counters that there would be with neither.
pub fn find(edit search: layout.Search, counting: [Fit]) -> Derived {
  claim every rule in result.rules {
    if rule.pattern is :check(check) {
      Found { position: rule.field.first, check }.beats_every_copy((old search).facts.rows)
    }
  }

  var ranked = List<(Int, Found)>()
  for found in candidates(search.facts.pairs) {
    if found.is_part_of_a_counter(search.facts, counting) { continue }
    saving = saving_of(found.rule(), edit search)

    // Any byte under an XOR can be worked out from the others. In a near tie, it's the last.
    bonus = if found.position >= found.check.to { saving / 8 } else { 0 }
    if saving > 0 and not found.is_just_a_counter(search.facts) {
      ranked.push((saving + bonus, found))
    }
  }

  ranked.sort_by(((score, found)) => (-score, -found.position))
  var chosen = Derived(), lookalikes = List<(Int, List<Likeness>)>()
  for (_, rough) in ranked {
    if chosen.place_for(rough.rule()) is none { continue }

    found = rough.refined(search.facts, chosen.rules)
    wrong = found.wrong_frames(search.facts.rows)
    likenesses = copies.likenesses(search.facts.rows, found.position)
    if likenesses.all(likeness => wrong < likeness.wrong) {
      chosen.add(found.rule())
    } else {
      lookalikes.push((found.position, likenesses))
    }
  }

  // Of bytes that equal each other, one is left over, and may then copy one that's nearly as close.
  free = columns.plain_bits(search.facts.rows.frame_type.size, counting.map(fit => fit.rule()))
  for leeway in [0, search.facts.rows.count / 8] {
    for (position, likenesses) in lookalikes {
      rule = copies.closest(position, free[position], likenesses, leeway, chosen) else continue
      if saving_of(rule, edit search) > 0 { chosen.add(rule) }
    }
  }

  chosen
}

// How much less it costs than the best rules that go by no other byte.
fn saving_of(rule: Rule, edit search: layout.Search) -> Int {
  search.word(rule.field).cost - search.costs.of_rule(rule)
}

// If two wide counters keep pace, each byte of one looks like a sum of the other's, give or take a
// carry. It's the counter's, unless a check would leave fewer faults.
fn Found.is_part_of_a_counter(self, facts: Survey, counting: [Fit]) -> Bool {
  own = counting.first_where(fit => fit.field.first <= @position < fit.field.end())
    else return false
  if own.field.byte_count() == 1 { return false }

  wrong = @wrong_frames(facts.rows)
  others = columns.plain_bits(facts.rows.frame_type.size, [own.rule()])[@position]
  for bit, flips in facts.flips(fields.byte(@position)) {
    if (others >> bit) & 1 == 1 and flips > 2 * wrong { return false }
  }

  is_sure = wrong == 0 and @is_plain_total(facts)
  counting.any(fit => {
    fit != own
      and @covers_part_of(fit.field)
      and own.misses <= fit.misses + wrong
      and (fit.counter == own.counter or not is_sure)
  })
}

fn Found.covers_part_of(self, field: Field) -> Bool {
  @check.from < field.end() and field.first < @check.to
}

// A byte would be the total of several nonzero bytes, with no seed, only by chance.
fn Found.is_plain_total(self, facts: Survey) -> Bool {
  if @check.seed != 0 { return false }

  var nonzero_bytes = 0
  for index in Int(@check.from)..@check.to {
    if index != @position and guesses.constant(fields.byte(index).values(facts.pairs)) != 0 {
      nonzero_bytes += 1
      if nonzero_bytes > 1 { return true }
    }
  }

  false
}

// Counters that keep pace with each other look like sums of each other, and a sum over a counter
// and a reading looks like a counter. So a byte that only counts needs more to show that it's a
// check.
fn Found.is_just_a_counter(self, facts: Survey) -> Bool {
  var own_bits = List.filled(facts.rows.frame_type.size, u8(0))
  own_bits[@position] = u8.max_value()
  [counter] = counters.find(facts, own_bits) else return false
  if facts.flips(counter.field).sum() < facts.flips(fields.byte(@position)).sum() { return false }

  for index in Int(@check.from)..@check.to {
    if index == @position { continue }
    covered = fields.byte(index)

    // A real sum also jumps when the reading changes.
    step = steps.usual(covered, facts) else continue
    if fits.best(covered, facts.rows, step).jumps < counter.jumps { return false }
  }

  not @is_plain_total(facts)
}

// The frames that the search compares can't show whether a byte that seldom changes is covered, or
// always tell a sum from an XOR. This tries other ranges and kinds on all the frames. It takes in
// none of the `chosen` checks.
fn Found.refined(self, facts: Survey, chosen: [Rule]) -> Found {
  var best = @check, fewest = @wrong_frames(facts.rows)
  if fewest == 0 { return self }

  var start = Int(@check.from), end = Int(@check.to)
  for _ in 0..=max_skipped {
    if @may_take_in(start - 1, facts, chosen) { start -= 1 }
    if @may_take_in(end, facts, chosen) { end += 1 }
  }

  covered = List.filled_by(end - start, i => start + i).filter(at => at != @position)
  cuts_from_end = cuts(covered.reversed(), facts)
  var ranges = List<(Int, Int)>()
  for first in cuts(covered, facts) {
    for from_end in cuts_from_end {
      if first + from_end >= covered.size { continue }
      ranges.push((covered[first], covered[covered.size - 1 - from_end] + 1))
    }
  }

  // Equal counters cancel out, and so hide any bytes that are covered beyond them.
  if @check.to <= @position and not chosen.any(other => other.field.first < @position) {
    ranges.push_unique((0, @position))
  }

  wrong_in_sample = @wrong_frames(facts.pairs)
  for checksum in Checksum.all.sorted_by(each => each != @check.checksum) {
    for (from, to) in ranges {
      check = Check { checksum, from: u8(from), to: u8(to), seed: 0 }
      tried = with_commonest_seed(Found { ..self, check }, facts.pairs)
      if tried == self { continue }
      if checksum != @check.checksum and tried.wrong_frames(facts.pairs) > wrong_in_sample {
        continue
      }

      wrong = tried.wrong_frames(facts.rows)
      if wrong < fewest { (best, fewest) = (tried.check, wrong) }
    }
  }

  Found { ..self, check: best }
}

fn Found.may_take_in(self, index: Int, facts: Survey, chosen: [Rule]) -> Bool {
  0 <= index < facts.rows.frame_type.size
    and not chosen.any(other => other.field.first == index)
    and (index == @position or few_unusual(index, facts) is not none)
}

// How many frames don't have the byte's usual value, if that's at most one in eight.
fn few_unusual(index: Int, facts: Survey) -> Int? {
  usual = try guesses.constant(fields.byte(index).values(facts.pairs))
  unusual = facts.rows.column(index).count(byte => byte != usual)
  if 8 * unusual <= facts.rows.count { unusual } else { none }
}

// How many of these bytes, from the first on, are worth leaving out. A byte that only differs in
// lone frames is no reason to, since a covered byte that's garbled looks just like that.
fn cuts(indexes: [Int], facts: Survey) -> List<Int> {
  var counts: List<Int> = [0]
  for done, index in indexes {
    unusual = few_unusual(index, facts) else break
    if unusual > changes_in(facts.rows.column(index)) { counts.push(done + 1) }
    if counts.size > max_cuts { break }
  }

  counts
}

fn Found.wrong_frames(self, rows: Table) -> Int {
  claim result == @check.true_exceptions(@position, rows)

  count_differences(rows.column(@position), @check.expected(@position, rows))
}

fn changes_in(column: [u8]) -> Int { count_differences(column[1..], column[..column.size - 1]) }

// The likeliest check for each byte that has one.
fn candidates(sample: Table) -> List<Found> {
  all_changes = Checksum.all.map(checksum => Changes(sample, checksum))
  var found = List<Found>()
  for position in 0..sample.frame_type.size {
    matches = all_changes.filter_map(changes => changes.best_fit(position))
    if matches.max_by(fit => fit.rank) is some(fit) {
      found.push(with_commonest_seed(Found { position, check: fit.check }, sample))
    }
  }

  found
}

fn with_commonest_seed(found: Found, sample: Table) -> Found {
  var votes = [0; 256]
  for row, total in found.check.expected(found.position, sample) {
    votes[change(found.check.checksum, total, sample.column(found.position)[row])] += 1
  }

  seed = votes.find_max_by(count => count) else panic("there are 256 seeds")
  Found { ..found, check: Check { ..found.check, seed: u8(seed) } }
}

inline fn change(checksum: Checksum, from: u8, to: u8) -> u8 {
  if checksum is :xor { to ^ from } else { to -% from }
}

type Changes {
  checksum: Checksum,
  bytes: List<Lanes>,   // How each byte changed.
  totals: List<Lanes>,  // How the total of the first n bytes changed.
  moving: List<Int>,    // How many of the first n bytes changed in more than one lane.
}

fn Changes.new(sample: Table, checksum: Checksum) -> Changes {
  var changes = Changes { checksum, bytes: [], totals: [[0; lane_count]], moving: [0] }

  // The two frames are far apart, so that even slow fields differ.
  compared = List.filled_by(lane_count, lane => {
    row = lane * sample.count / lane_count
    (row, (row + sample.count / 2 + lane) % sample.count)
  })

  for index in 0..sample.frame_type.size {
    column = sample.column(index)
    var lanes: Lanes = [0; lane_count], total = changes.totals[index]
    for lane in 0..lane_count {
      (row, other) = compared[lane]
      lanes[lane] = change(checksum, column[row], column[other])
      total[lane] = checksum.add(total[lane], lanes[lane])
    }

    changes.bytes.push(lanes)
    changes.totals.push(total)
    changes.moving.push(changes.moving[index] + Int(lanes.count(step => step != 0) > 1))
  }

  changes
}

// A better range agrees in more lanes, then needs fewer moving bytes, and then is wider, since
// bytes that seem constant are most often covered.
data Match { check: Check, rank: (Int, Int, Int) }

simd fn Changes.best_fit(self, position: Int) -> Match? {
  size = @bytes.size
  wanted = @bytes[position]
  moved = wanted.count(step => step != 0)
  if moved < 2 { return none }

  // A range around the check byte has the byte's own change in its total.
  var wanted_around = wanted
  for lane in 0..lane_count {
    wanted_around[lane] = @checksum.add(wanted[lane], wanted[lane])
  }

  var best: Match? = none, needed = lane_count - moved + max(2, moved / 3)
  for from in 0..min(size, position + max_skipped + 2) {
    (least_to, most_to) = ends_to_try(from, position, size)
    for to in least_to..=most_to {
      target = if from < position < to { wanted_around } else { wanted }
      hits = count_agreeing(@checksum, @totals[from], @totals[to], target)
      if hits < needed or from == position or to == position + 1 { continue }

      rank = (hits, @moving[from] - @moving[to] + Int(from < position < to), to - from)
      if best is some(fit) and fit.rank >= rank { continue }
      best = Match {
        check: Check { checksum: @checksum, from: u8(from), to: u8(to), seed: 0 },
        rank,
      }

      needed = hits
    }
  }

  best
}

// A range has to begin near the payload's start or just after the check byte, or end just before
// it.
fn ends_to_try(from: Int, position: Int, size: Int) -> (Int, Int) {
  if from <= max_skipped or from > position {
    (from + 1, size)
  } else {
    (max(from + 1, position - max_skipped), position)
  }
}

inline fn count_agreeing(checksum: Checksum, before: Lanes, after: Lanes, wanted: Lanes) -> Int {
  var agreeing = u32(0)
  for lane in 0..lane_count {
    agreeing |= if change(checksum, before[lane], after[lane]) == wanted[lane] {
      u32(1) << lane
    } else {
      0
    }
  }

  agreeing.count_ones()
}
