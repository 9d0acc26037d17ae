// Learns the polling cycle: the order in which frame types recur, and the time between them.
//
// If a type is polled n times in a cycle, the frames from one of its polls to the nth next are one
// whole cycle, unless something disturbed them. Disturbed laps differ from each other, so the
// commonest lap is a candidate. A good one holds the types in the proportions that the block has.
import random
import sorted/numbers
import ./bus_clock { Tick }
import ./gap_samples
import ./recording { Recording, Time }

// Nearly 13 days. A longer gap is predicted as this, and the rest of it is a departure.
pub const max_gap = 1 << 40

pub type Gap = Int where 0 <= it <= max_gap

// A frame of the type whose table has this index, `gap` microseconds after the slot before.
pub data Slot { index: u32, gap: Gap }

// The frame at this position is known to fill this slot.
pub data Mark { frame: Size = 0, slot: Size = 0 }

// A gap that's within `slack` of its slot's is only jitter, or the logger's rounding to `tick`.
// `spacing` has the gaps for the list.
pub data Cycle {
  slots: List<Slot> = [],
  slack: Int = 0,
  mark: Mark = Mark {},
  spacing: List<Int> = [],
  tick: Tick = 1,
}

// These limit the search, and not what can be packed.
pub const max_polls_per_lap = 12
const max_anchors_per_rate = 8
const max_laps_compared = 512
const max_laps_for_jitter = 7
const max_laps_for_mark = 16
const max_candidates = 16

// Laps of the same frame types, by the positions of their first frames.
data Laps { starts: List<u32>, size: Int }

fn Laps.types(self, order: [u32]) -> [u32] {
  from order

  order[@starts[0]..][..@size]
}

// Returns the cycles that are worth measuring, likeliest first. `gaps` are the frames'
// `short_gaps`.
pub fn candidates(frames: Recording, gaps: [i32]) -> List<Cycle> {
  var scored = scored_laps(frames, gaps)
  scored.sort_by(((score, _)) => score)
  var best = List<Cycle>(), seen = List<List<u32>>()
  for (score, laps) in scored {
    if best.size == max_candidates or score > max_polls_per_lap * scored[0].0 { break }
    types = laps.types(frames.order)
    if seen.any(earlier => earlier == types) { continue }

    start = first_in_order(types, frames)
    turned = types[start..] + types[..start]
    if not seen.has(turned) { best.push(timed(laps, start, frames, gaps)) }
    seen.extend([copy types, turned])
  }

  best
}

// The cycles that either half of the block repeats exactly. One extra frame can change which laps
// are the likeliest, but leaves a half as it was.
pub fn exact_in_halves(frames: Recording, gaps: [i32]) -> List<Cycle> {
  count = (frames.order.size - 1) / 2
  [1, frames.order.size - count].filter_map(start => {
    size = try shortest_repeat(frames.order[start..][..count], gaps[start..][..count])
    laps = Laps { starts: [u32(start), u32(start + size)], size }
    timed(laps, first_in_order(laps.types(frames.order), frames), frames, gaps)
  })
}

// The fewest frames after which these types and gaps repeat, if that's at most half of them.
fn shortest_repeat(order: [u32], gaps: [i32]) -> Int? {
  if order.size < 2 { return none }

  // As in Knuth, Morris and Pratt's search, the first overlaps[i] frames also end at frame i.
  var overlaps: List<u32> = [0], overlap = 0
  for at in 1..order.size {
    while order[at] != order[overlap] or gaps[at] != gaps[overlap] {
      overlap = if overlap == 0 { -1 } else { overlaps[overlap - 1] }
      if overlap < 0 { break }
    }

    overlap += 1
    if 2 * (at + 1 - overlap) > order.size { return none }
    overlaps.push(u32(overlap))
  }

  order.size - overlap
}

// A lower score is better.
fn scored_laps(frames: Recording, gaps: [i32]) -> List<(Int, Laps)> {
  hashes = Hashes(frames.order)
  var scored = List<(Int, Laps)>(), samples = Map<Int, List<u32>>()
  for index in anchors(frames) {
    ends = frame_ends(frames.order, index, frames.tables[index].count)
    for polls_per_lap in 1..=max_polls_per_lap {
      available = ends.size - polls_per_lap
      sample = samples.get_or_insert_by(available, () => spread_over(available))
      spans = sample.map(poll => Span { start: ends[poll], end: ends[poll + polls_per_lap] })

      var laps = commonest_lap(spans, hashes) else break
      if not is_typical(laps, spans, frames.times) { continue }
      types = laps.types(frames.order)
      if round_size(types) is some(size) {
        laps = unevenly_spaced(laps, size, frames.times, gaps) else continue
      }

      scored.push((types.size + misfits(types, frames), laps))
    }
  }

  scored
}

// The indexes of a few types from each rate of polling.
fn anchors(frames: Recording) -> List<u32> {
  var chosen = List<u32>(), seen_by_rate = [0; 64]
  for index, rows in frames.tables {
    edit seen = seen_by_rate[rows.count.bit_width()]
    seen += 1
    if seen <= max_anchors_per_rate { chosen.push(u32(index)) }
  }

  chosen
}

// The position after each of a type's frames, of which there are `count`.
simd fn frame_ends(order: [u32], index: u32, count: Size) -> List<u32> {
  var ends = List.filled(count, u32(0)), found = 0, start: Size = 0
  while start + 64 <= order.size {
    var matching = u64(0)
    for k in 0..64 {
      matching |= if order[start + k] == index { u64(1) << k } else { 0 }
    }

    while matching != 0 {
      ends[found] = u32.wrap(start + matching.trailing_zeros() + 1)
      found += 1
      matching &= matching - 1
    }

    start += 64
  }

  for at in start..order.size {
    if order[at] == index {
      ends[found] = u32(at + 1)
      found += 1
    }
  }

  ends
}

// Each of so many polls, or a spread of them that can't fall in step with a cycle.
fn spread_over(available: Int) -> List<u32> {
  if available <= max_laps_compared { return List.filled_by(max(0, available), poll => u32(poll)) }

  var rng = random.new(0)
  List.filled_by(max_laps_compared, i => {
    u32(rng.between(i * available / max_laps_compared, (i + 1) * available / max_laps_compared - 1))
  })
}

// The positions of a lap's first frame, and of the one after its last.
data Span { start: u32, end: u32 }

inline fn Span.size(self) -> u32 { @end - @start }

// Returns none if no lap comes twice. Of those that tie, it takes the one that came first.
fn commonest_lap(spans: [Span], hashes: Hashes) -> Laps? {
  require spans.size <= max_laps_compared

  keys = spans.map(span => hashes.of(span))

  // Each lap is counted under the first one like it. The table holds those, counting from 1.
  var firsts = [u16(0); 4 * max_laps_compared], counts = [u16(0); max_laps_compared]
  for i, key in keys {
    var at = Int(((key +% u64(spans[i].size())) *% hash_base) >> 53)
    while firsts[at] != 0
        and (keys[firsts[at] - 1] != key or spans[firsts[at] - 1].size() != spans[i].size()) {
      at = (at + 1) % firsts.size
    }

    if firsts[at] == 0 { firsts[at] = u16(i + 1) }
    counts[firsts[at] - 1] += 1
  }

  most = counts.max() else panic("the array isn't empty")
  if most < 2 { return none }

  best = counts.find(most) else panic("the maximum is one of them")
  size = spans[best].size()
  var starts = List.filled(Int(most) + 1, u32(0)), found = 0
  for i, span in spans {
    starts[found] = span.start
    found += Int((keys[i] == keys[best]) & (span.size() == size))
  }

  starts.truncate(most)
  Laps { starts, size }
}

// An alarm's laps may match by chance, but most are then far from that size and that duration.
fn is_typical(laps: Laps, spans: [Span], times: [Time]) -> Bool {
  if 2 * laps.starts.size >= spans.size { return true }

  usual = duration(laps.starts[0], laps.size, times)
  alike = spans.count(span => {
    is_near(span.size(), laps.size) or is_near(duration(span.start, span.size(), times), usual)
  })

  2 * alike >= spans.size
}

fn is_near(number: Int, target: Int) -> Bool { 8 * (number - target).abs() <= target }

// If a lap is the same round of types several times over, returns the size of that round.
pub fn round_size<T: Equal>(types: [T]) -> Int? {
  for rounds in reverse 2..=max_polls_per_lap {
    size = types.size / rounds
    if types.size % rounds == 0 and types[size..] == types[..types.size - size] { return size }
  }

  none
}

// Equal rounds make a longer cycle if they're unevenly spaced, as when the bus rests after every
// fourth. Laps that begin with different rounds then differ, and this returns those of one kind.
fn unevenly_spaced(laps: Laps, round: Int, times: [Time], gaps: [i32]) -> Laps? {
  // The example has the median duration, so that it isn't a lap with a pause or a missed round.
  count = laps.starts.size
  var ranks =
    List.filled_by(count, i => duration(laps.starts[i], laps.size, times) * max_laps_compared + i)
  numbers.sort_ints(edit ranks)
  example = Int(laps.starts[ranks[count / 2] % max_laps_compared])
  jitter = 3 * (ranks[count * 3 / 4] / max_laps_compared - ranks[count / 4] / max_laps_compared)

  by_rounds = with_rhythm(laps, example, round, times, Beat { frames: round, jitter })
  if by_rounds is not none or round == 1 { return by_rounds }

  // Rounds of the same length can still differ in the gaps inside them.
  with_rhythm(laps, example, round, times, Beat { frames: 1, jitter: try gap_jitter(laps, gaps) })
}

// Twice the most that a gap usually changes from one lap to the next. A lap's duration can't show
// that, since replies may jitter inside a round that's always on time.
simd fn gap_jitter(laps: Laps, gaps: [i32]) -> Int? {
  var changes = List<Int>()
  for i in 0..laps.starts.size by laps.starts.size.ceil_div(max_laps_for_jitter) {
    start = Int(laps.starts[i])
    if start + 2 * laps.size > gaps.size { break }

    (lap, next_lap) = (gaps[start..][..laps.size], gaps[start + laps.size..][..laps.size])
    var most = i32(0)
    for at in 0..lap.size {
      most = max(most, max(lap[at] -% next_lap[at], next_lap[at] -% lap[at]))
    }

    changes.push(most)
  }

  changes.sort()
  2 * (try changes.get(changes.size / 2))
}

// A rhythm is the durations of so many frames at a time, give or take the jitter.
data Beat { frames: Int, jitter: Int }

// The laps with the rhythm of the one at `example`, if it takes that whole lap to repeat.
fn with_rhythm(laps: Laps, example: Int, round: Int, times: [Time], beat: Beat) -> Laps? {
  Beat { frames, jitter } = beat
  (rounds, beats) = (laps.size / round, laps.size / frames)
  rhythm = List.filled_by(beats, i => duration(example + i * frames, frames, times))
  for turn in 1..rounds {
    shift = turn * round / frames
    if beats.all_below(i => (rhythm[(i + shift) % beats] - rhythm[i]).abs() <= jitter) {
      return none  // A shorter lap has the same rhythm.
    }
  }

  // The rhythm has to hold for the next lap too, or it's only part of a longer one.
  starts = laps.starts.filter(first => {
    start = Int(first)
    start + 2 * laps.size <= times.size and (2 * beats).all_below(i => {
      (duration(start + i * frames, frames, times) - rhythm[i % beats]).abs() <= jitter
    })
  })

  // About one lap in `rounds` should have it. If nearly all do, it was only jitter.
  if 2 * rounds * starts.size > laps.starts.size and 3 * starts.size < 2 * laps.starts.size {
    Laps { starts, size: laps.size }
  } else {
    none
  }
}

// The sum of the gaps before `count` frames.
fn duration(start: Int, count: Int, times: [Time]) -> Gap {
  gap_between(times[start - 1], times[start + count - 1])
}

// The fewest frames that would be missing or extra if the block ran on this cycle.
fn misfits(types: [u32], frames: Recording) -> Int {
  var polls = List.filled(frames.tables.size, 0)
  for index in types { polls[index] += 1 }

  busiest = polls.find_max_by(count => count) else panic("a lap has a frame")
  var total = 0
  for index, rows in frames.tables {
    total += (rows.count - polls[index] * frames.tables[busiest].count / polls[busiest]).abs()
  }

  total
}

// Each gap is the mean of those seen. What rounding loses is carried into the next gap, so that
// errors don't add up along a lap.
fn timed(laps: Laps, first: Int, frames: Recording, gaps: [i32]) -> Cycle {
  count = laps.starts.size
  var slots = List<Slot>(), carried = count / 2, spread = 0
  for group, types in laps.types(frames.order).chunks(gap_samples.lane_count) {
    offset = group * gap_samples.lane_count
    summaries = gap_samples.summarize_group(gaps, laps.starts, offset)
    for i, index in types {
      summary = summaries.get(i) else gap_samples.summarize(
        laps.starts.map(start => Int(duration(Int(start) + offset + i, 1, frames.times)))
      )
      total = carried + summary.total
      slots.push(Slot { index, gap: total / count })
      carried = total % count
      spread = max(spread, summary.spread)
    }
  }

  mean_gap = slots.sum(slot => slot.gap) / slots.size
  spacing = spacing_of(laps, slots, frames.times)
  Cycle {
    slots: slots[first..] + slots[..first],
    slack: min(spread, mean_gap / 4),
    mark: Mark { frame: early_example(laps, slots, frames) + first, slot: 0 },
    spacing: spacing[first..] + spacing[..first],
  }
}

// Times that are this close are listed as the same.
pub fn leeway(period: Int) -> Int { period / 50 + 1 }

// The slots' gaps, if they add up to a usual lap. They don't if a coarse clock makes most gaps 0,
// and so makes its ticks look like pauses. Each gap is then the plain mean over the usual laps.
fn spacing_of(laps: Laps, slots: [Slot], times: [Time]) -> List<Int> {
  gaps: List<Int> = slots.map(slot => slot.gap)
  durations: List<Int> = laps.starts.map(start => duration(start, laps.size, times))
  bounds = gap_samples.Bounds(durations.sorted())
  if not (0 < 2 * bounds.median < max_gap) { return gaps }

  usual = laps.starts.filter(start => {
    time = duration(start, laps.size, times)
    bounds.has(time) and time <= 2 * bounds.median
  })

  period = usual.sum(start => Int(duration(start, laps.size, times))) / usual.size
  if (gaps.sum() - period).abs() <= leeway(period) { return gaps }

  offsets = List.filled_by(laps.size + 1, count => {
    usual.sum(start => Int(duration(start, count, times))) / usual.size
  })

  List.filled_by(laps.size, i => offsets[i + 1] - offsets[i])
}

// Where one of the first laps begins. An extra frame may have let in a lap that begins at the wrong
// slot, and so may jitter if the rounds have the same types. The slots' gaps show which are right.
fn early_example(laps: Laps, slots: [Slot], frames: Recording) -> Int {
  (least_error, closest) = laps.starts.first_items(max_laps_for_mark)
      .map(start => {
        var error = 0
        for i, slot in slots {
          error += (duration(Int(start) + i, 1, frames.times) - slot.gap).abs()
        }

        (error, start)
      })
      .min()
    else panic("a cycle has laps")

  has_rounds = round_size(laps.types(frames.order)) is not none
  if least_error == 0 or has_rounds { closest } else { laps.starts[0] }
}

// A cycle begins where its types sort first, so that it reads the same however it was found.
fn first_in_order(types: [u32], frames: Recording) -> Int {
  keys = types.map(index => frames.tables[index].frame_type.key())
  twice = keys + keys
  var start = 0, rival = 1, equal = 0
  while rival < keys.size and equal < keys.size {
    (ours, theirs) = (twice[start + equal], twice[rival + equal])
    if ours == theirs {
      equal += 1
    } else if ours < theirs {
      (rival, equal) = (rival + equal + 1, 0)
    } else {
      (start, rival, equal) = (rival, max(rival, start + equal) + 1, 0)
    }
  }

  start
}

pub fn gap_between(earlier: Time, later: Time) -> Gap { (later - earlier).clamp(0, max_gap) }

// A polynomial hash of every other prefix, from which that of any stretch follows. The base's nth
// power is low_powers[n % 1_024] times high_powers[n / 1_024].
type Hashes { order: [u32], prefixes: List<u64>, high_powers: List<u64> }

const hash_base: u64 = 0x9e37_79b9_7f4a_7c15
const low_powers: List<u64> = powers_of(hash_base, 1_025)

fn powers_of(base: u64, count: Size) -> List<u64> {
  var powers = List.filled(count, u64(1))
  for n in 1..count { powers[n] = powers[n - 1] *% base }
  powers
}

fn Hashes.new(order: [u32]) -> Hashes {
  var prefixes = List.filled(order.size / 2 + 1, u64(0)), hash = u64(0)
  for pair in 0..order.size / 2 {
    both = u64(order[2 * pair]) *% hash_base +% u64(order[2 * pair + 1])
    hash = hash *% (hash_base *% hash_base) +% both
    prefixes[pair + 1] = hash
  }

  Hashes { order, prefixes, high_powers: powers_of(low_powers[1_024], order.size / 1_024 + 1) }
}

inline fn Hashes.of(self, span: Span) -> u64 {
  power = low_powers[span.size() % 1_024] *% @high_powers[span.size() / 1_024]
  @prefix(span.end) -% @prefix(span.start) *% power
}

// A lap begins after a frame, so `end` isn't 0.
inline fn Hashes.prefix(self, end: u32) -> u64 {
  even = @prefixes[end / 2]
  odd = even *% hash_base +% u64(@order[end - 1])
  even +% u64(end % 2) *% (odd -% even)
}
