// Finds a rough check for each byte, from a sample of the frames.
//
// Whatever its seed, a check byte changes between two frames by as much as the total of the bytes
// that it covers. The search compares such changes for 32 pairs of frames at once, one in each lane
// of a vector, and gets the total of any range from two running totals.
part of checks

const lane_count = 32
type Lanes = [u8; lane_count]

// The likeliest check for each byte that has one.
fn candidates(facts: Survey) -> List<Found> {
  // The two frames are far apart, so that even slow fields differ.
  sample = facts.pairs
  far_apart = List.filled_by(lane_count, lane => {
    row = lane * sample.count / lane_count
    (row, (row + sample.count / 2 + lane) % sample.count)
  })

  all_changes = Checksum.all.map(checksum => Changes(sample, far_apart, checksum))
  var found = List<Found>()
  for position in 0..sample.frame_type.size {
    likeliest = best_check(position, all_changes) else check_for_rare_values(position, facts)
    if likeliest is some(check) {
      found.push(with_commonest_seed(Found { position, check }, sample))
    }
  }

  found
}

fn best_check(position: Int, all_changes: [Changes]) -> Check? {
  all_changes.filter_map(changes => changes.best_match(position)).max_by(each => each.rank)?.check
}

// A byte may only leave its usual value for spells that the sample misses. This compares the frames
// in those with the rest.
fn check_for_rare_values(position: Int, facts: Survey) -> Check? {
  if facts.changes[position] == 0 or not facts.is_quiet(position) { return none }

  NearConstant { usual, has_spells, .. } = try facts.near_constant(position)
  if not has_spells { return none }

  rows = facts.rows
  column = rows.column(position)
  rare = List.filled_by(rows.count, row => row).filter(row => column[row] != usual)
  compared = List.filled_by(lane_count, lane => {
    (rare[lane * rare.size / lane_count], lane * rows.count / lane_count)
  })

  best_check(position, Checksum.all.map(checksum => Changes(rows, compared, checksum)))
}

fn with_commonest_seed(found: Found, sample: Table) -> Found {
  var votes = [0; 256]
  for row, total in found.check.expected(found.position, sample) {
    votes[change(found.check.checksum, total, sample.column(found.position)[row])] += 1
  }

  seed = votes.find_max_by(count => count) else panic("there are 256 seeds")
  Found { ..found, check: Check { ..found.check, seed: u8(seed) } }
}

inline fn change(checksum: Checksum, from: u8, to: u8) -> u8 {
  if checksum is :xor { to ^ from } else { to -% from }
}

type Changes {
  checksum: Checksum,
  bytes: List<Lanes>,   // How each byte changed.
  totals: List<Lanes>,  // How the total of the first n bytes changed.
  moving: List<Int>,    // How many of the first n bytes changed in more than one lane.
}

// `compared` has a pair of rows for each lane.
fn Changes.new(sample: Table, compared: [(Int, Int)], checksum: Checksum) -> Changes {
  var changes = Changes { checksum, bytes: [], totals: [[0; lane_count]], moving: [0] }
  for index in 0..sample.frame_type.size {
    column = sample.column(index)
    var lanes: Lanes = [0; lane_count], total = changes.totals[index]
    for lane in 0..lane_count {
      (row, other) = compared[lane]
      lanes[lane] = change(checksum, column[row], column[other])
      total[lane] = checksum.add(total[lane], lanes[lane])
    }

    changes.bytes.push(lanes)
    changes.totals.push(total)
    changes.moving.push(changes.moving[index] + Int(lanes.count(step => step != 0) > 1))
  }

  changes
}

// A range has to agree in as many lanes as the byte stayed the same in, and in more for the lanes
// in which it changed: one in every so many of those, and never too few to rule out chance.
const agreeing_one_in = 3
const min_agreeing_changes = 2

// A better range agrees in more lanes, then needs fewer moving bytes, and then is wider, since
// bytes that seem constant are most often covered.
data Match { check: Check, rank: (Int, Int, Int) }

simd fn Changes.best_match(self, position: Int) -> Match? {
  size = @bytes.size
  wanted = @bytes[position]
  moved = wanted.count(step => step != 0)
  if moved < min_agreeing_changes { return none }

  // A range around the check byte has the byte's own change in its total.
  var wanted_around = wanted
  for lane in 0..lane_count {
    wanted_around[lane] = @checksum.add(wanted[lane], wanted[lane])
  }

  var best: Match? = none
  var needed = lane_count - moved + max(min_agreeing_changes, moved / agreeing_one_in)
  for from in 0..min(size, position + max_skipped + 2) {
    (least_to, most_to) = ends_to_try(from, position, size)
    for to in least_to..=most_to {
      target = if from < position < to { wanted_around } else { wanted }
      hits = count_agreeing(@checksum, @totals[from], @totals[to], target)
      if hits < needed or from == position or to == position + 1 { continue }

      rank = (hits, @moving[from] - @moving[to] + Int(from < position < to), to - from)
      if best is some(so_far) and so_far.rank >= rank { continue }
      best = Match {
        check: Check { checksum: @checksum, from: u8(from), to: u8(to), seed: 0 },
        rank,
      }

      needed = hits
    }
  }

  best
}

// A range has to begin near the payload's start or just after the check byte, or end just before
// it.
fn ends_to_try(from: Int, position: Int, size: Int) -> (Int, Int) {
  if from <= max_skipped or from > position {
    (from + 1, size)
  } else {
    (max(from + 1, position - max_skipped), position)
  }
}

inline fn count_agreeing(checksum: Checksum, before: Lanes, after: Lanes, wanted: Lanes) -> Int {
  var agreeing = u32(0)
  for lane in 0..lane_count {
    agreeing |= if change(checksum, before[lane], after[lane]) == wanted[lane] {
      u32(1) << lane
    } else {
      0
    }
  }

  agreeing.count_ones()
}
