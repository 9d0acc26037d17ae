// Made-up buses that several modules' tests share.
import random
import ./helpers { Poll }

pub const plant: List<(u16, Int)> = [(1, 900), (2, 100), (3, 100), (1, 800), (2, 100)]

// Rounds of the same types and length, each with gaps of its own. Drawing every gap by itself would
// seldom give these.
pub fn equally_long_rounds(edit rng: random.Rng) -> List<(u16, Int)> {
  ids = List.filled_by(rng.between(2, 4), _ => u16(rng.below(3)))
  spare_time = [2, 100, 5_000][rng.below(3)]
  var cycle = List<(u16, Int)>()
  for _ in 0..rng.between(2, 8 / ids.size) {
    var left = spare_time
    for id in ids {
      more = [0, left / 2, rng.between(0, left)][rng.below(3)]
      cycle.push((id, 50 + more))
      left -= more
    }

    cycle[cycle.size - 1].1 += left
  }

  cycle
}

pub fn with_jitter(polls: [Poll]) -> List<Poll> {
  var rng = random.new(1)
  polls.map(poll => Poll { ..poll, time: poll.time + rng.below(8) })
}

test "the jitter is still the one that the cases of past bugs were found with" {
  expect with_jitter(List.filled(12, Poll { time: 0, id: 0 })).map(poll => poll.time)
    == [5, 4, 4, 3, 5, 1, 0, 3, 6, 4, 7, 7]
}

// A round every 10 ms polls each device whose turn it is. A device is given as the number of rounds
// between its polls, and the first of them.
pub fn timetable(devices: [(Int, Int)], rounds: Size) -> List<Poll> {
  var polls = List<Poll>()
  for round in 0..rounds {
    for id, (every_so_many, first) in devices {
      if round % every_so_many == first {
        polls.push(Poll { time: 10_000 * round + 250 * id, id: u16(id) })
      }
    }
  }

  polls
}

// A lap of three ticks or more. It's often at or near a simple fraction of a tick, since the
// rounding then repeats soon, or hardly changes.
pub fn draw_period(edit rng: random.Rng, tick: Int) -> Int {
  parts = rng.between(1, 12)
  near_fraction = tick * rng.between(1, parts) / parts + rng.between(-1, 1) * rng.below(4)
  tick * [3, rng.between(3, 40)][rng.below(2)]
    + [near_fraction.abs(), rng.below(tick)][rng.below(2)]
}

// 1,000 laps that poll these types, at any offsets and from any time on.
pub fn draw_steady_bus(edit rng: random.Rng, ids: [u16], period: Int) -> List<Poll> {
  busy_time = rng.between(1, period)
  offsets = ids.map(_ => rng.below(busy_time)).sorted()
  start = rng.below(1 << 50)
  List.filled_by(1_000 * ids.size, i => Poll {
    time: start + i / ids.size * period + offsets[i % ids.size],
    id: ids[i % ids.size],
  })
}
