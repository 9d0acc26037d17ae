import random
import ./helpers { Poll, polls_of, recording_of }

fn candidates_in(frames: Recording) -> List<Cycle> {
  candidates(frames, gap_samples.short_gaps(frames.times))
}

// The best candidate's identifiers and gaps, turned to begin as `cycle` does.
fn learned(polls: [Poll], cycle: [(u16, Int)]) -> List<(u16, Int)> {
  frames = recording_of(polls)
  var slots: List<(u16, Int)> =
    candidates_in(frames)[0].slots.map(slot => (frames.tables[slot.index].frame_type.id, slot.gap))
  for _ in 0..slots.size {
    if slots != cycle { slots = slots[1..] + slots[..1] }
  }

  slots
}

const simple: List<(u16, Int)> = [(1, 700), (2, 100), (3, 200)]

// Type 1 comes every 20 ms and type 2 every 50 ms, so neither is polled just once.
const two_rates: List<(u16, Int)> = [
  (1, 20_000),
  (2, 500),
  (1, 19_500),
  (1, 20_000),
  (2, 10_500),
  (1, 9_500),
  (1, 20_000),
]

test "the order and spacing are learned from a few laps" {
  cycle = each(simple, two_rates, [(9, 0)])
  expect learned(polls_of(cycle, 10), cycle) == cycle
}

test "missed polls and stray frames don't change what's learned" (seed: u8) {
  var rng = random.new(seed), polls = List<Poll>()
  for poll in polls_of(two_rates, 200) {
    if rng.below(30) > 0 { polls.push(poll) }
    if rng.below(30) == 0 { polls.push(Poll { time: poll.time + 50, id: 7 }) }
  }

  expect learned(polls, two_rates) == two_rates
}

expect candidates_in(recording_of(polls_of(simple, 1))) == []

type FewIds = u16 where it < 3

test "a cycle begins at the first of its rotations" (ids: List<FewIds>) {
  frames = recording_of(ids.map(id => Poll { time: 0, id }))
  rotations = List.filled_by(ids.size + 1, at => (ids[at..] + ids[..at]).map(id => u16(id)))
  expect rotations.min() == rotations[first_in_order(frames.order, frames)]
}

fn plain_commonest_lap(spans: [Span], order: [u32]) -> Laps? {
  var starts_by_lap = Map<List<u32>, List<u32>>(), best: Laps? = none, most = 1
  for span in spans {
    starts_by_lap.get_or_insert(order[span.start..span.end], []).push(span.start)
  }

  for types, starts in starts_by_lap {
    if starts.size > most {
      most = starts.size
      best = Laps { starts, size: types.size }
    }
  }

  best
}

test "hashes find the lap that comparing them whole does" (seed: Int, polls_per_lap: FewIds) {
  var rng = random.new(seed)
  (kinds, stray) = (rng.between(1, 9), rng.between(1, 30))
  order = List.filled_by(
    rng.below(500),
    at => u32(if rng.below(stray) == 0 { rng.below(kinds) } else { at % kinds }),
  )
  ends = frame_ends(order, 0, order.count(index => index == 0))
  expect ends == List.filled_by(order.size, at => u32(at + 1)).filter(end => order[end - 1] == 0)

  polls = Int(polls_per_lap) + 1
  spans =
    spread_over(ends.size - polls).map(poll => Span { start: ends[poll], end: ends[poll + polls] })
  expect commonest_lap(spans, Hashes(order)) == plain_commonest_lap(spans, order)
}

test "the shortest repeat is the first shift that changes nothing" (lap: List<Bool>, count: u8) {
  bits = lap.repeat(4).first_items(count).map(bit => Int(bit))
  shifts = List.filled_by(bits.size / 2, i => i + 1)
  shortest = shifts.first_where(shift => bits[shift..] == bits[..bits.size - shift])
  expect shortest_repeat(bits.map(bit => u32(bit)), List.filled(bits.size, i32(0))) == shortest
  expect shortest_repeat(List.filled(bits.size, u32(0)), bits.map(bit => i32(bit))) == shortest
}
