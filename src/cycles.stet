// Learns the polling cycle: the order in which frame types recur, and the time between them.
//
// If a type is polled n times in a cycle, the frames from one of its polls to the nth next are one
// whole cycle, unless something disturbed them. Disturbed laps differ from each other, so the
// commonest lap is a candidate. A good one holds the types in the proportions that the block has.
import ./recording { Recording, Time }

// Nearly 13 days. A longer gap is predicted as this, and the rest of it is a departure.
pub const max_gap = 1 << 40

pub type Gap = Int where 0 <= it <= max_gap

// A frame of the type whose table has this index, `gap` microseconds after the slot before.
pub data Slot { index: u32, gap: Gap }

// These limit the search, and not what can be packed.
const max_polls_per_lap = 12
const max_anchors_per_rate = 8
const max_laps_compared = 512
const max_candidates = 3

// Laps of the same frame types, by the positions of their first frames.
data Laps { starts: List<Int>, size: Int }

fn Laps.types(self, order: [u32]) -> [u32] { order[@starts[0]..@starts[0] + @size] }

// Returns the cycles that are worth measuring, likeliest first.
pub fn candidates(frames: Recording) -> List<List<Slot>> {
  hashes = Hashes(frames.order)
  var scored = List<(Int, Laps)>()
  for polls in anchors(frames) {
    for polls_per_lap in 1..=max_polls_per_lap {
      laps = commonest_lap(polls, polls_per_lap, hashes) else break
      if not is_typical(laps, polls, polls_per_lap, frames.times) { continue }
      types = laps.types(frames.order)
      if not is_repetition(types) { scored.push((types.size + misfits(types, frames), laps)) }
    }
  }

  scored.sort_by(((score, _)) => score)
  var best = List<List<Slot>>()
  for (score, laps) in scored {
    if best.size == max_candidates or score > 8 * scored[0].0 { break }
    if not best.any(slots => slots.size == laps.size) { best.push(timed_slots(laps, frames)) }
  }

  best
}

// The positions of the frames of a few types from each rate of polling.
fn anchors(frames: Recording) -> List<List<u32>> {
  var positions = List.filled(frames.tables.size, List<u32>())
  for at, index in frames.order { positions[index].push(u32(at)) }

  var chosen_by_rate = [0; 64]
  positions.retain(polls => {
    edit chosen = chosen_by_rate[polls.size.bit_width()]
    chosen += 1
    chosen <= max_anchors_per_rate
  })

  positions
}

// Visits the start and end of each lap, or of an even spread of them.
fn each_lap(polls: [u32], polls_per_lap: Int, visit: fn(Int, Int)) {
  available = polls.size - polls_per_lap
  count = min(available, max_laps_compared)
  for i in 0..count {
    poll = i * available / count
    visit(Int(polls[poll]) + 1, Int(polls[poll + polls_per_lap]) + 1)
  }
}

// Returns none if no lap comes twice.
fn commonest_lap(polls: [u32], polls_per_lap: Int, hashes: Hashes) -> Laps? {
  var starts_by_lap = Map<(u64, Int), List<Int>>()
  each_lap(polls, polls_per_lap, (start, end) => {
    starts_by_lap.get_or_insert((hashes.of(start, end), end - start), []).push(start)
  })

  var best: Laps? = none, most = 1
  for (_, size), starts in starts_by_lap {
    if starts.size > most {
      most = starts.size
      best = Laps { starts, size }
    }
  }

  best
}

// An alarm's laps may match by chance, but most are then far from that size and that duration.
fn is_typical(laps: Laps, polls: [u32], polls_per_lap: Int, times: [Time]) -> Bool {
  duration = gap_between(times[laps.starts[0] - 1], times[laps.starts[0] + laps.size - 1])
  var balance = 0
  each_lap(polls, polls_per_lap, (start, end) => {
    is_alike = is_near(end - start, laps.size)
      or is_near(gap_between(times[start - 1], times[end - 1]), duration)
    balance += if is_alike { 1 } else { -1 }
  })

  balance >= 0
}

fn is_near(number: Int, target: Int) -> Bool { 8 * (number - target).abs() < target }

fn is_repetition(types: [u32]) -> Bool {
  for times in 2..=max_polls_per_lap {
    if types.size % times != 0 { continue }
    size = types.size / times
    if types[size..] == types[..types.size - size] { return true }
  }

  false
}

// The fewest frames that would be missing or extra if the block ran on this cycle.
fn misfits(types: [u32], frames: Recording) -> Int {
  var polls = List.filled(frames.tables.size, 0)
  for index in types { polls[index] += 1 }

  busiest = polls.find_max_by(count => count) else panic("a lap has a frame")
  var total = 0
  for index, rows in frames.tables {
    total += (rows.count - polls[index] * frames.tables[busiest].count / polls[busiest]).abs()
  }

  total
}

// Each gap is the mean of the middle half of those seen, which ignores late frames and pauses. What
// rounding loses is carried into the next gap, so that the period is right.
fn timed_slots(laps: Laps, frames: Recording) -> List<Slot> {
  quarter = laps.starts.size / 4
  count = laps.starts.size - 2 * quarter
  var slots = List<Slot>(), carried = count / 2
  for i, index in laps.types(frames.order) {
    gaps = laps.starts
      .map(start => gap_between(frames.times[start + i - 1], frames.times[start + i]))
      .sorted()
    total = gaps[quarter..quarter + count].sum() + carried
    slots.push(Slot { index, gap: total / count })
    carried = total % count
  }

  slots
}

pub fn gap_between(earlier: Time, later: Time) -> Gap { (later - earlier).clamp(0, max_gap) }

// A polynomial hash of each prefix, from which that of any stretch follows.
type Hashes { prefixes: List<u64>, powers: List<u64> }

const hash_base: u64 = 0x9e37_79b9_7f4a_7c15

fn Hashes.new(order: [u32]) -> Hashes {
  var prefixes = List.filled(order.size + 1, u64(0)), powers = List.filled(order.size + 1, u64(1))
  for at, index in order {
    prefixes[at + 1] = prefixes[at] *% hash_base +% u64(index)
    powers[at + 1] = powers[at] *% hash_base
  }

  Hashes { prefixes, powers }
}

fn Hashes.of(self, start: Int, end: Int) -> u64 {
  @prefixes[end] -% @prefixes[start] *% @powers[end - start]
}
