import random
import ./buses { draw_period, draw_steady_bus, timetable }
import ./helpers { Poll, evenly_polled, polls_of, rounded_down, with_timeout }
import ./timeline { timeline_of }

// What README.md promises of a steady bus with rounded times: its own cycle and missed polls, its
// period to within 0.1%, and at most 1.5 bits a frame.
fn expect_steady(polls: [Poll], tick: Int, lap: Int, period: Int, missed: Int) {
  found = timeline_of(rounded_down(polls, tick))
  expect (found.slots.size, found.missed_polls, found.extra_frames) == (lap, i128(missed), 0)
  expect 1_000 * (found.spacing.sum() - period).abs() <= period
  expect 16 * found.bytes.size <= 3 * polls.size
}

test "a steady bus in milliseconds has its own cycle, and no missed polls" {
  expect_steady(evenly_polled(5, 450, 3_417, 1_000), 1_000, 5, 3_417, missed: 0)
}

test "one missed poll on rounded times counts as one" {
  polls = with_timeout(evenly_polled(5, 750, 4_439, 1_000), 1_901, 0)
  expect_steady(polls, 1_000, 5, 4_439, missed: 1)

  held_up = with_timeout(evenly_polled(6, 450, 4_257, 1_000), 2_201, 300)
  expect_steady(held_up, 100, 6, 4_257, missed: 1)
}

test "a missed poll that shifts the pattern of rounding doesn't throw off the rest" {
  polls = evenly_polled(6, 350, 3_375, 1_000)
  held_up = with_timeout(polls, 2_401, 450)
  expect_steady(polls, 1_000, 6, 3_375, missed: 0)
  expect_steady(held_up, 1_000, 6, 3_375, missed: 1)
  expect timeline_of(rounded_down(held_up, 1_000)).bytes.size < 198
}

test "on any tick, a steady bus has its own cycle and just its own missed polls" (seed: Int) {
  set_time_limit(120s)
  var rng = random.new(seed)
  tick = [10, 100, 1_000][rng.below(3)]
  (lap, period) = (rng.between(1, 8), draw_period(edit rng, tick))
  var polls = draw_steady_bus(edit rng, List.filled_by(lap, id => u16(id)), period)

  // A wait within two ticks of a lap could be logged just as a whole lap is. With one type, nothing
  // could tell any wait from a pause.
  missed = rng.below(3)
  for nth in 0..missed {
    wait = if lap == 1 { 0 } else { rng.below(2) * rng.below(period - 2 * tick + 1) }
    polls = with_timeout(polls, nth * 500 * lap + rng.between(1, 490 * lap), wait)
  }

  expect_steady(polls, tick, lap, period, missed)
}

test "a rounded cycle is found though a fragment of it has the types in the same proportions" {
  ids: List<u16> = [2, 3, 2, 1, 3, 1]
  polls = polls_of(ids.map(id => (id, 4_766)), 1_000)
  expect_steady(polls, 1_000, 6, 6 * 4_766, missed: 0)
}

test "a stray time that's off the tick comes back, and changes nothing else" {
  lap = each(1, 5)
  var polls = rounded_down(evenly_polled(lap, 450, 3_417, 1_000), 1_000)
  undisturbed = timeline_of(polls)
  polls[each(0, 1, 500, 999)].time += each(1, 999, 1_007)
  found = timeline_of(polls)
  expect found.slots.size == lap and found.missed_polls == 0 and found.spacing.sum() == 3_417

  // It pays for its remainder, and in a wrong tick also for misleading the clock.
  expect found.bytes.size <= undisturbed.bytes.size + 24
}

test "rounding costs less than exact times do, with jitter, drift or several rates" {
  var rng = random.new(1)
  (jitter, tick) = (each(1, 8, 200), each(10, 100, 1_000))
  polls = timetable([(1, 0), (1, 0), (1, 0), (2, 1), (10, 4)], 3_000)
    .map(poll => Poll { ..poll, time: poll.time + poll.time / 27_027 + rng.below(jitter) })
  found = timeline_of(rounded_down(polls, tick))
  expect found.slots.size == 36 and found.missed_polls == 0 and found.extra_frames == 0
  expect found.bytes.size < timeline_of(polls).bytes.size
}

test "rounding doesn't make a cycle of frames that come at random" {
  var rng = random.new(1), time = 0
  polls = List.filled_by(5_000, _ => {
    time += rng.below(20_000)
    Poll { time, id: u16(rng.below(4)) }
  })

  expect timeline_of(rounded_down(polls, each(10, 1_000))).slots == []
}

test "a rounded bus is listed with its shortest cycle, though the pattern would pack smaller" {
  expect_steady(evenly_polled(1, 0, 35, 1_000), 10, 1, 35, missed: 0)
  expect_steady(evenly_polled(2, 300, 3_500, 1_000), 1_000, 2, 3_500, missed: 0)
}

test "equal rounds with a rest between them are one cycle on rounded times" (seed: Int) {
  set_time_limit(120s)
  var rng = random.new(seed)
  (tick, types, rounds) = ([10, 100, 1_000][rng.below(3)], rng.between(1, 3), rng.between(2, 12))
  gap = [rng.between(1, 3 * tick), tick * rng.between(1, 3)][rng.below(2)]
  var cycle = List.filled_by(types * rounds, i => (u16(i % types), gap))
  cycle[0].1 += rng.between(3 * tick, 8 * tick)

  all = polls_of(cycle, 1_000)[rng.below(cycle.size)..]
  wait = if types == 1 { 0 } else { rng.below(2 * tick) }
  polls = with_timeout(all, rng.between(cycle.size, all.size - cycle.size), wait)
  expect_steady(polls, tick, cycle.size, cycle.sum(((_, each_gap)) => each_gap), missed: 1)
}

test "an exact bus that polls one type each millisecond still has its missed polls counted" {
  var rng = random.new(1)
  all = polls_of([(1, 1_000)], 5_000)
  one_in = each(10, 100, 1_000)
  polls = all[..1] + all[1..4_999].filter(_ => rng.below(one_in) > 0) + all[4_999..]
  expect timeline_of(polls).missed_polls == all.size - polls.size
}

test "rounds that are uneven by about a tick still have the right period and count" (seed: Int) {
  set_time_limit(120s)
  var rng = random.new(seed)
  var cycle = List.filled_by(2 * rng.between(2, 12), i => (u16(i % 2), 1_500))
  cycle[0].1 += rng.between(200, 2_500)
  polls = with_timeout(polls_of(cycle, 1_000), rng.between(1, 990 * cycle.size), 0)
  found = timeline_of(rounded_down(polls, 1_000))

  // Fewer rounds may explain the times to within a tick too.
  expect 0 < found.slots.size <= cycle.size
  period = cycle.sum(((_, gap)) => gap) * found.slots.size / cycle.size
  expect 1_000 * (found.spacing.sum() - period).abs() <= period
  expect found.missed_polls == 1 and 16 * found.bytes.size <= 3 * polls.size
}

test "on an exact bus in round numbers, a pause that's a tick from whole laps isn't missed polls" {
  var polls = polls_of([(1, 1_000), (2, 3_000)], 5_000)
  for (at, wait) in [(1_000, 1_000), (3_000, 3_000), (5_000, 5_000), (7_000, 8_000)] {
    for edit poll in polls[at..] { poll.time += wait }
  }

  expect timeline_of(polls).missed_polls == 4
}

test "in laps of under three ticks, a missed poll counts once and costs a few bytes" {
  (period, wait) = (each(625, 1_000, 1_250, 2_800), each(0, 794))
  polls = evenly_polled(5, period / 5, period, 1_000)
  found = timeline_of(rounded_down(with_timeout(polls, 2_401, wait), 1_000))
  expect found.missed_polls == 1 and found.slots.size == 5
  expect found.bytes.size <= timeline_of(rounded_down(polls, 1_000)).bytes.size + 32
}

test "a wait that moves only a few early polls into another tick doesn't count as many" {
  ids: List<u16> = [3, 0, 3, 3, 0, 0, 1, 1, 3]
  polls = List.filled_by(9_000, i => Poll { time: i / 9 * 30 + i % 9, id: ids[i % 9] })
  expect_steady(with_timeout(polls, each(171..180), 9), 10, 9, 30, missed: 1)
}

test "a wrong number of rounds that happens to keep within a tick isn't taken for the cycle" {
  var cycle = List.filled_by(14, i => (u16(i % 2), 219))
  cycle[0].1 += 55
  found = timeline_of(rounded_down(polls_of(cycle, 1_000), 100))
  expect (found.slots.size == 2 or found.slots.size == 14) and found.missed_polls == 0
}

test "uneven rounds whose rounding seldom changes aren't taken for an exact bus" {
  polls = with_timeout(polls_of([(1, 7_414), (1, 3_287), (1, 3_287)], 1_000), 2_537, 0)
  expect_steady(polls, 1_000, 3, 13_988, missed: 1)
}

test "rounding is noticed in a long block though only its last laps show it" {
  polls = with_timeout(evenly_polled(3, 450, 4_000, 20_000), 59_900, 450)
  found = timeline_of(rounded_down(polls, 1_000))
  expect found.tick == 1_000 and found.missed_polls == 1 and found.bytes.size < 64
}

test "a wait that's nearly a lap isn't one, if the rounding around it shows that" {
  expect_steady(
    with_timeout(evenly_polled(6, 350, 3_375, 1_000), 2_401, each(2_400, 2_900, 3_900)),
    1_000,
    6,
    3_375,
    missed: 1,
  )

  // Here the frames next to the wait are logged as they would be after a whole lap.
  slowly_changing = evenly_polled(2, 0, 399, 1_000)
  expect_steady(with_timeout(slowly_changing, 222, 221), 100, 2, 399, missed: 1)
}

test "on rounded times with jitter and drift, whole laps that are missed count" {
  var rng = random.new(1)
  (tick, jitter) = (each(10, 100, 1_000), each(1, 30, 300))
  polls = evenly_polled(5, 1_500, 10_417, 1_000)
    .map(poll => Poll { ..poll, time: poll.time + poll.time / 27_027 + rng.below(jitter) })
  expect timeline_of(rounded_down(polls[..2_002] + polls[2_012..], tick)).missed_polls == 10
}
