// What one extra frame does to a block's cycle and its count of missed polls.
import random
import ./buses { draw_period, draw_steady_bus, equally_long_rounds, timetable }
import ./helpers { Poll, polls_of, rounded_down, with_extra }
import ./timeline { timeline_of }

// The extra frame may be of any type, near either end of the block, and at a poll's very time.
fn expect_harmless_extra_frame(seed: Int) {
  var rng = random.new(seed)
  (unit, least_gap) = ([1, 37, 1_000][rng.below(3)], rng.below(2))
  var cycle: List<(u16, Int)> = List.filled_by(rng.between(1, 8), _ => {
    (u16(rng.below(4)), unit * rng.between(least_gap, [3, 200][rng.below(2)]))
  })

  cycle[0].1 += unit
  if rng.below(4) == 0 { cycle = equally_long_rounds(edit rng) }
  var polls = copy polls_of(cycle, 150)[rng.below(cycle.size)..]
  undisturbed = timeline_of(polls)

  near_end = rng.between(1, 2 * cycle.size)
  at = [near_end, polls.size - near_end, rng.between(1, polls.size - 1)][rng.below(3)]
  (earliest, latest) = (polls[at - 1].time, polls[at].time)
  between = rng.between(earliest, latest)
  time = [earliest, latest, between, max(earliest, between / 100 * 100)][rng.below(4)]
  id = [polls[at - 1].id, polls[at].id, u16(rng.below(5))][rng.below(3)]
  polls.insert(at, Poll { time, id })

  found = timeline_of(polls)
  expect found.missed_polls <= undisturbed.missed_polls
  if undisturbed.missed_polls == 0 and undisturbed.extra_frames == 0 {
    expect found.extra_frames == Int(not is_steady(polls, cycle.size))
  }
}

// With a gap of 0, a repeat of the first frame may be just the poll that comes before it.
fn is_steady(polls: [Poll], lap: Size) -> Bool {
  period = polls[lap].time - polls[0].time
  (polls.size - lap).all_below(i => {
    polls[i + lap].id == polls[i].id and polls[i + lap].time - polls[i].time == period
  })
}

test "on a bus that's exactly on time, an extra frame adds no missed poll" (seed: Int) {
  expect_harmless_extra_frame(seed)
}

// Round times and short gaps leave the most doubt, and are few enough to try them all.
test "an extra frame adds no missed poll to any short cycle of whole ticks" {
  set_time_limit(120s)
  choices = [1_000, 2_000, 34_000].flat_map(gap => [(u16(0), gap), (u16(1), gap)])
  cycle = List.filled_by(each(1..=3), _ => choices[each(0..6)])
  polls = polls_of(cycle, 30)
  for at in [1, 2, 3, 24, 25, 26, polls.size - 2, polls.size - 1] {
    for time in [polls[at - 1].time, polls[at].time] {
      for id in [u16(0), 1] {
        expect timeline_of(polls[..at] + [Poll { time, id }] + polls[at..]).missed_polls == 0
      }
    }
  }
}

test "an extra frame doesn't change what's learned of a short recording's cycle" {
  (polls, time, id) = each(
    // It could look like jitter, like rounding, or like the first lap.
    (polls_of([(2, 119_000), (1, 3_000), (1, 3_000), (1, 52_000), (1, 1_000)], 12), 1_475_000, 1),
    (polls_of([(0, 100), (1, 100)], 40), 1_005_500, 1),
    (polls_of([(2, 60), (1, 61), (2, 60), (1, 60), (2, 60)], 12), 1_000_241, 2),
    // Or it could make half of the cycle the commonest lap.
    (timetable([(1, 0), (5, 4), (10, 8)], 120), each(25_000, 75_000, 125_000), 0),
  )

  found = timeline_of(with_extra(polls, time, u16(id)))
  expect (found.missed_polls, found.extra_frames, found.tick) == (0, 1, 1)
}

test "an extra frame doesn't make an exact bus seem rounded, if a gap is just a tick" {
  (polls, time, id) = each(
    (polls_of([(0, 3_400), (0, 100)], 1_000), 1_003_400, 0),
    (polls_of([(0, 1_000), (1, 1_000)], 30), 1_025_000, 1),
  )

  found = timeline_of(with_extra(polls, time, u16(id), comes_last: true))
  expect (found.missed_polls, found.extra_frames, found.tick) == (0, 1, 1)
}

test "a repeat of a block's first or last frame is an extra, even if its type is next in turn" {
  polls = polls_of([(0, 700), (1, 300), (0, 500)], 100)
  repeated = polls[each(0, polls.size - 1)]
  found = timeline_of(with_extra(polls, repeated.time, repeated.id))
  expect (found.missed_polls, found.extra_frames) == (0, 1)
}

test "an extra frame doesn't make a rounded bus seem exact" {
  polls = with_extra(polls_of([(0, 5_000), (1, 5_500)], 1_000), 2_000_000, 1)
  found = timeline_of(rounded_down(polls, 1_000))
  expect (found.slots.size, found.extra_frames, found.tick) == (2, 1, 1_000)
}

test "on rounded times, an extra frame adds no missed poll" (seed: Int) {
  set_time_limit(120s)
  var rng = random.new(seed)
  tick = [10, 100, 1_000][rng.below(3)]
  (lap, period) = (rng.between(1, 8), draw_period(edit rng, tick))
  polls = draw_steady_bus(edit rng, List.filled_by(lap, id => u16(id)), period)
  at = rng.between(2 * lap, polls.size - 1)
  time = rng.between(polls[at - 1].time, polls[at].time)
  disturbed = with_extra(polls, time, polls[at - rng.below(3)].id)
  expect timeline_of(rounded_down(disturbed, tick)).missed_polls == 0
}

test "heavy jitter doesn't make a poll look like an extra, when two gaps add up to one" {
  var rng = random.new(1)
  polls = polls_of(List.filled_by(2_000, _ => (u16(1), rng.between(50, 350) + rng.below(300))), 1)
  found = timeline_of(polls)
  expect found.slots.size == 1 and found.extra_frames == 0
}

test "an extra frame adds no missed poll to a few laps of a bus with many rates" (seed: Int) {
  var rng = random.new(seed)
  devices = List.filled_by(rng.between(2, 30), _ => {
    rounds = [1, 1, 1, 2, 5, 10][rng.below(6)]
    (rounds, rng.below(rounds))
  })

  polls = timetable(devices, rng.between(50, 120))
  time = rng.between(polls[1].time, polls[polls.size - 1].time)
  found = timeline_of(with_extra(polls, time, u16(rng.below(devices.size))))
  expect found.missed_polls <= timeline_of(polls).missed_polls
}
