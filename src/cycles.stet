// Learns the polling cycle: the order in which frame types recur, and the time between them.
//
// If a type is polled n times in a cycle, the frames from one of its polls to the nth next are one
// whole cycle, unless something disturbed them. Disturbed laps differ from each other, so the
// commonest lap is a candidate. A good one holds the types in the proportions that the block has.
import random
import ./recording { Recording, Time }

// Nearly 13 days. A longer gap is predicted as this, and the rest of it is a departure.
pub const max_gap = 1 << 40

pub type Gap = Int where 0 <= it <= max_gap

// A frame of the type whose table has this index, `gap` microseconds after the slot before.
pub data Slot { index: u32, gap: Gap }

// A gap that's within `slack` of its slot's is only jitter.
pub data Cycle { slots: List<Slot> = [], slack: Int = 0 }

// These limit the search, and not what can be packed.
const max_polls_per_lap = 12
const max_anchors_per_rate = 8
const max_laps_compared = 512
const max_candidates = 16

// Laps of the same frame types, by the positions of their first frames.
data Laps { starts: List<Int>, size: Int }

fn Laps.types(self, order: [u32]) -> [u32] {
  from order

  order[@starts[0]..@starts[0] + @size]
}

// Returns the cycles that are worth measuring, likeliest first.
pub fn candidates(frames: Recording) -> List<Cycle> {
  hashes = Hashes(frames.order)
  var scored = List<(Int, Laps)>()
  for polls in anchors(frames) {
    for polls_per_lap in 1..=max_polls_per_lap {
      var laps = commonest_lap(polls, polls_per_lap, hashes) else break
      if not is_typical(laps, polls, polls_per_lap, frames.times) { continue }
      types = laps.types(frames.order)
      if round_size(types) is some(size) {
        laps = unevenly_spaced(laps, size, frames.times) else continue
      }

      scored.push((types.size + misfits(types, frames), laps))
    }
  }

  scored.sort_by(((score, _)) => score)
  var best = List<Cycle>(), seen = Set<List<u32>>()
  for (score, laps) in scored {
    if best.size == max_candidates or score > max_polls_per_lap * scored[0].0 { break }
    types = laps.types(frames.order)
    start = first_in_order(types, frames)
    turned = types[start..] + types[..start]
    if not seen.has(turned) { best.push(timed(laps, start, frames)) }
    seen.add(turned)
  }

  best
}

// The positions of the frames of a few types from each rate of polling.
fn anchors(frames: Recording) -> List<List<u32>> {
  var positions = List.filled(frames.tables.size, List<u32>())
  for at, index in frames.order { positions[index].push(u32(at)) }

  var chosen_by_rate = [0; 64]
  positions.retain(polls => {
    edit chosen = chosen_by_rate[polls.size.bit_width()]
    chosen += 1
    chosen <= max_anchors_per_rate
  })

  positions
}

// Visits the start and end of each lap, or of a spread of them that can't fall in step with a
// cycle.
fn each_lap(polls: [u32], polls_per_lap: Int, visit: fn(Int, Int)) {
  available = polls.size - polls_per_lap
  count = min(available, max_laps_compared)
  var rng = random.new(0)
  for i in 0..count {
    poll = rng.between(i * available / count, (i + 1) * available / count - 1)
    visit(Int(polls[poll]) + 1, Int(polls[poll + polls_per_lap]) + 1)
  }
}

// Returns none if no lap comes twice.
fn commonest_lap(polls: [u32], polls_per_lap: Int, hashes: Hashes) -> Laps? {
  var starts_by_lap = Map<(u64, Int), List<Int>>()
  each_lap(polls, polls_per_lap, (start, end) => {
    starts_by_lap.get_or_insert((hashes.of(start, end), end - start), []).push(start)
  })

  var best: Laps? = none, most = 1
  for (_, size), starts in starts_by_lap {
    if starts.size > most {
      most = starts.size
      best = Laps { starts, size }
    }
  }

  best
}

// An alarm's laps may match by chance, but most are then far from that size and that duration.
fn is_typical(laps: Laps, polls: [u32], polls_per_lap: Int, times: [Time]) -> Bool {
  usual = duration(laps.starts[0], laps.size, times)
  var balance = 0
  each_lap(polls, polls_per_lap, (start, end) => {
    is_alike =
      is_near(end - start, laps.size) or is_near(duration(start, end - start, times), usual)
    balance += if is_alike { 1 } else { -1 }
  })

  balance >= 0
}

fn is_near(number: Int, target: Int) -> Bool { 8 * (number - target).abs() <= target }

// If a lap is the same round of types several times over, returns the size of that round.
fn round_size(types: [u32]) -> Int? {
  for rounds in reverse 2..=max_polls_per_lap {
    size = types.size / rounds
    if types.size % rounds == 0 and types[size..] == types[..types.size - size] { return size }
  }

  none
}

// Equal rounds make a longer cycle if they're unevenly spaced, as when the bus rests after every
// fourth. Laps that begin with different rounds then differ, and this returns those of one kind.
fn unevenly_spaced(laps: Laps, round: Int, times: [Time]) -> Laps? {
  // The example has the median duration, so that it isn't a lap with a pause or a missed round.
  timed_laps = laps.starts.map(start => (duration(start, laps.size, times), start)).sorted()
  (_, example) = timed_laps[timed_laps.size / 2]
  jitter = 3 * (timed_laps[timed_laps.size * 3 / 4].0 - timed_laps[timed_laps.size / 4].0)

  rounds = laps.size / round
  rhythm = List.filled_by(rounds, i => duration(example + i * round, round, times))
  for shift in 1..rounds {
    if rounds.all_below(i => (rhythm[(i + shift) % rounds] - rhythm[i]).abs() <= jitter) {
      return none  // A shorter lap has the same rhythm.
    }
  }

  // The rhythm has to hold for the next lap too, or it's only part of a longer one.
  starts = laps.starts.filter(start => {
    start + 2 * laps.size <= times.size and (2 * rounds).all_below(i => {
      (duration(start + i * round, round, times) - rhythm[i % rounds]).abs() <= jitter
    })
  })

  // About one lap in `rounds` should have it. If nearly all do, it was only jitter.
  if 2 * rounds * starts.size > laps.starts.size and 3 * starts.size < 2 * laps.starts.size {
    Laps { starts, size: laps.size }
  } else {
    none
  }
}

// The sum of the gaps before `count` frames.
fn duration(start: Int, count: Int, times: [Time]) -> Gap {
  gap_between(times[start - 1], times[start + count - 1])
}

// The fewest frames that would be missing or extra if the block ran on this cycle.
fn misfits(types: [u32], frames: Recording) -> Int {
  var polls = List.filled(frames.tables.size, 0)
  for index in types { polls[index] += 1 }

  busiest = polls.find_max_by(count => count) else panic("a lap has a frame")
  var total = 0
  for index, rows in frames.tables {
    total += (rows.count - polls[index] * frames.tables[busiest].count / polls[busiest]).abs()
  }

  total
}

// Each gap is the mean of those seen, in which one that's far out, as after a pause, counts as the
// median. What rounding loses is carried into the next gap, so that errors don't add up along a
// lap.
fn timed(laps: Laps, first: Int, frames: Recording) -> Cycle {
  count = laps.starts.size
  var slots = List<Slot>(), carried = count / 2, spread = 0
  for i, index in laps.types(frames.order) {
    gaps = laps.starts.map(start => duration(start + i, 1, frames.times)).sorted()
    median = gaps[count / 2]
    far_out = 4 * (gaps[count - 1 - count / 4] - gaps[count / 4] + 1)
    total = carried + gaps.sum(gap => if (gap - median).abs() < far_out { gap } else { median })
    slots.push(Slot { index, gap: total / count })
    carried = total % count
    spread = max(spread, gaps[count - 1 - count / 16] - gaps[count / 16])
  }

  mean_gap = slots.sum(slot => slot.gap) / slots.size
  Cycle { slots: slots[first..] + slots[..first], slack: min(spread, mean_gap / 4) }
}

// A cycle begins where its types sort first, so that it reads the same however it was found.
fn first_in_order(types: [u32], frames: Recording) -> Int {
  keys = types.map(index => frames.tables[index].frame_type.key())
  var start = 0, rival = 1, equal = 0
  while rival < keys.size and equal < keys.size {
    (ours, theirs) = (keys[(start + equal) % keys.size], keys[(rival + equal) % keys.size])
    if ours == theirs {
      equal += 1
    } else if ours < theirs {
      (rival, equal) = (rival + equal + 1, 0)
    } else {
      (start, rival, equal) = (rival, max(rival, start + equal) + 1, 0)
    }
  }

  start
}

pub fn gap_between(earlier: Time, later: Time) -> Gap { (later - earlier).clamp(0, max_gap) }

// A polynomial hash of each prefix, from which that of any stretch follows.
type Hashes { prefixes: List<u64>, powers: List<u64> }

const hash_base: u64 = 0x9e37_79b9_7f4a_7c15

fn Hashes.new(order: [u32]) -> Hashes {
  var prefixes = List.filled(order.size + 1, u64(0)), powers = List.filled(order.size + 1, u64(1))
  for at, index in order {
    prefixes[at + 1] = prefixes[at] *% hash_base +% u64(index)
    powers[at + 1] = powers[at] *% hash_base
  }

  Hashes { prefixes, powers }
}

fn Hashes.of(self, start: Int, end: Int) -> u64 {
  @prefixes[end] -% @prefixes[start] *% @powers[end - start]
}
