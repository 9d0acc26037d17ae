import random
import ./cycle_choice
import ./gap_samples
import ./helpers {
  Poll, evenly_polled, polls_of, rounded_down, recording_of, with_extra, with_timeout,
}

fn expect_to_come_back(frames: Recording, found: Timeline) {
  var input = wire.Reader(found.bytes), order = List<u32>(), times = List<Time>()
  _ = read(edit input, frames.tables.map(rows => rows.count), (indexes, more_times) => {
    order.extend(indexes)
    times.extend(more_times)
  })

  expect order == frames.order and times == frames.times
}

// Checks that the frames come back.
pub fn timeline_of(polls: [Poll]) -> Timeline {
  frames = recording_of(polls)
  found = cycle_choice.discover(frames)
  expect_to_come_back(frames, found)
  found
}

type FewIds = u16 where it < 5
type ShortGap = Int where 50 <= it <= 5_000
type ShortCycle = List<(FewIds, ShortGap)> where 1 <= it.size <= 8

const plant: List<(u16, Int)> = [(1, 900), (2, 100), (3, 100), (1, 800), (2, 100)]

test "a perfect cycle takes the same few bytes however long it runs" {
  expect timeline_of(polls_of(plant, 1_000)).bytes == timeline_of(polls_of(plant, 50)).bytes
  expect timeline_of(polls_of(plant, 50)).bytes.size < 32
}

fn expect_cheap_missed_poll(cycle: [(u16, Int)], position: Int) {
  var polls = polls_of(cycle, 150)
  undisturbed = timeline_of(polls)
  at = position % (polls.size - 1)
  _ = polls.remove(at)
  found = timeline_of(polls)
  cost = found.bytes.size - undisturbed.bytes.size

  // A poll before the first frame can't be seen to be missing.
  expect cost <= 8 and found.missed_polls == Int(at > 0) and found.extra_frames == 0
}

test "in any cycle, one missed poll costs a few bytes" (cycle: ShortCycle, position: u16) {
  expect_cheap_missed_poll(cycle.map(((id, gap)) => (u16(id), Int(gap))), position)
}

// Rounds of the same types and length, each with gaps of its own. Drawing every gap by itself would
// seldom give these.
fn equally_long_rounds(edit rng: random.Rng) -> List<(u16, Int)> {
  ids = List.filled_by(rng.between(2, 4), _ => u16(rng.below(3)))
  spare_time = [2, 100, 5_000][rng.below(3)]
  var cycle = List<(u16, Int)>()
  for _ in 0..rng.between(2, 8 / ids.size) {
    var left = spare_time
    for id in ids {
      more = [0, left / 2, rng.between(0, left)][rng.below(3)]
      cycle.push((id, 50 + more))
      left -= more
    }

    cycle[cycle.size - 1].1 += left
  }

  cycle
}

test "a missed poll costs a few bytes amid equally long rounds" (seed: Int, position: u16) {
  var rng = random.new(seed)
  expect_cheap_missed_poll(equally_long_rounds(edit rng), position)
}

// The extra frame may be of any type, near either end of the block, and at a poll's very time.
fn expect_harmless_extra_frame(seed: Int) {
  var rng = random.new(seed)
  (unit, least_gap) = ([1, 37, 1_000][rng.below(3)], rng.below(2))
  var cycle: List<(u16, Int)> = List.filled_by(rng.between(1, 8), _ => {
    (u16(rng.below(4)), unit * rng.between(least_gap, [3, 200][rng.below(2)]))
  })

  cycle[0].1 += unit
  if rng.below(4) == 0 { cycle = equally_long_rounds(edit rng) }
  var polls = copy polls_of(cycle, 150)[rng.below(cycle.size)..]
  undisturbed = timeline_of(polls)

  near_end = rng.between(1, 2 * cycle.size)
  at = [near_end, polls.size - near_end, rng.between(1, polls.size - 1)][rng.below(3)]
  (earliest, latest) = (polls[at - 1].time, polls[at].time)
  between = rng.between(earliest, latest)
  time = [earliest, latest, between, max(earliest, between / 100 * 100)][rng.below(4)]
  id = [polls[at - 1].id, polls[at].id, u16(rng.below(5))][rng.below(3)]
  polls.insert(at, Poll { time, id })

  found = timeline_of(polls)
  expect found.missed_polls <= undisturbed.missed_polls
  if undisturbed.missed_polls == 0 and undisturbed.extra_frames == 0 {
    expect found.extra_frames == Int(not is_steady(polls, cycle.size))
  }
}

// With a gap of 0, a repeat of the first frame may be just the poll that comes before it.
fn is_steady(polls: [Poll], lap: Size) -> Bool {
  period = polls[lap].time - polls[0].time
  (polls.size - lap).all_below(i => {
    polls[i + lap].id == polls[i].id and polls[i + lap].time - polls[i].time == period
  })
}

test "on a bus that's exactly on time, an extra frame adds no missed poll" (seed: Int) {
  expect_harmless_extra_frame(seed)
}

// Round times and short gaps leave the most doubt, and are few enough to try them all.
test "an extra frame adds no missed poll to any short cycle of whole ticks" {
  set_time_limit(120s)
  choices = [1_000, 2_000, 34_000].flat_map(gap => [(u16(0), gap), (u16(1), gap)])
  cycle = List.filled_by(each(1..=3), _ => choices[each(0..6)])
  polls = polls_of(cycle, 30)
  for at in [1, 2, 3, 24, 25, 26, polls.size - 2, polls.size - 1] {
    for time in [polls[at - 1].time, polls[at].time] {
      for id in [u16(0), 1] {
        expect timeline_of(polls[..at] + [Poll { time, id }] + polls[at..]).missed_polls == 0
      }
    }
  }
}

test "an extra frame doesn't change what's learned of a short recording's cycle" {
  (polls, time, id) = each(
    // It could look like jitter, like rounding, or like the first lap.
    (polls_of([(2, 119_000), (1, 3_000), (1, 3_000), (1, 52_000), (1, 1_000)], 12), 1_475_000, 1),
    (polls_of([(0, 100), (1, 100)], 40), 1_005_500, 1),
    (polls_of([(2, 60), (1, 61), (2, 60), (1, 60), (2, 60)], 12), 1_000_241, 2),
    // Or it could make half of the cycle the commonest lap.
    (timetable([(1, 0), (5, 4), (10, 8)], 120), each(25_000, 75_000, 125_000), 0),
  )

  found = timeline_of(with_extra(polls, time, u16(id)))
  expect (found.missed_polls, found.extra_frames, found.tick) == (0, 1, 1)
}

test "an extra frame doesn't make an exact bus seem rounded, if a gap is just a tick" {
  (polls, time, id) = each(
    (polls_of([(0, 3_400), (0, 100)], 1_000), 1_003_400, 0),
    (polls_of([(0, 1_000), (1, 1_000)], 30), 1_025_000, 1),
  )

  found = timeline_of(with_extra(polls, time, u16(id), comes_last: true))
  expect (found.missed_polls, found.extra_frames, found.tick) == (0, 1, 1)
}

test "a repeat of a block's first or last frame is an extra, even if its type is next in turn" {
  polls = polls_of([(0, 700), (1, 300), (0, 500)], 100)
  repeated = polls[each(0, polls.size - 1)]
  found = timeline_of(with_extra(polls, repeated.time, repeated.id))
  expect (found.missed_polls, found.extra_frames) == (0, 1)
}

test "an extra frame doesn't make a rounded bus seem exact" {
  polls = with_extra(polls_of([(0, 5_000), (1, 5_500)], 1_000), 2_000_000, 1)
  found = timeline_of(rounded_down(polls, 1_000))
  expect (found.slots.size, found.extra_frames, found.tick) == (2, 1, 1_000)
}

test "on rounded times, an extra frame adds no missed poll" (seed: Int) {
  set_time_limit(120s)
  var rng = random.new(seed)
  tick = [10, 100, 1_000][rng.below(3)]
  (lap, period) = (rng.between(1, 8), draw_period(edit rng, tick))
  polls = draw_steady_bus(edit rng, List.filled_by(lap, id => u16(id)), period)
  at = rng.between(2 * lap, polls.size - 1)
  time = rng.between(polls[at - 1].time, polls[at].time)
  disturbed = with_extra(polls, time, polls[at - rng.below(3)].id)
  expect timeline_of(rounded_down(disturbed, tick)).missed_polls == 0
}

// Each of these once lost its cycle, at a cost of 133 to 1,092 bytes.
test "rounds that differ only in their inner gaps are one cycle, wherever a poll is missed" {
  cycle: List<(u16, Int)> = each(
    [(1, 50), (1, 50), (4, 900), (1, 50), (1, 475), (4, 475)],
    [(1, 50), (0, 2_475), (0, 2_475), (1, 50), (0, 50), (0, 4_900)],
    [(0, 50), (1, 50), (1, 2_450), (1, 2_450), (0, 50), (1, 1_819), (1, 2_081), (1, 1_050)],
  )
  expect timeline_of(polls_of(cycle, 150)).slots.size == cycle.size
  expect timeline_of(with_jitter(polls_of(cycle, 150))).slots.size == cycle.size
  expect_cheap_missed_poll(cycle, each(4, 503, 613, 895))
}

fn expect_slots_kept_amid_jitter(cycle: [(u16, Int)], missed: Int) {
  var polls = with_jitter(polls_of(cycle, 150))
  _ = polls.remove(missed)
  found = timeline_of(polls)
  expect found.missed_polls == 1 and found.extra_frames == 0
}

test "amid jitter, the frames after a missed poll stay in their slots" (seed: Int, position: u16) {
  var rng = random.new(seed)
  cycle = equally_long_rounds(edit rng)
  expect_slots_kept_amid_jitter(cycle, cycle.size + 1 + Int(position) % (149 * cycle.size - 2))
}

test "a block doesn't begin at the wrong round though jitter makes its first lap look like one" {
  cycle: List<(u16, Int)> = [
    (1, 50),
    (2, 50),
    (0, 85),
    (1, 115),
    (1, 50),
    (2, 57),
    (0, 96),
    (1, 97),
  ]
  expect_slots_kept_amid_jitter(cycle, missed: 331)
}

test "an early missed poll doesn't begin a block at a round that's only nearly right" {
  cycle: List<(u16, Int)> = [
    (2, 106),
    (2, 60),
    (2, 67),
    (1, 67),
    (2, 100),
    (2, 52),
    (2, 74),
    (1, 74),
  ]
  polls = with_jitter(polls_of(cycle, 150))
  found = timeline_of(polls[..9] + polls[10..])
  expect found.missed_polls == 1 and found.bytes.size <= timeline_of(polls).bytes.size + 8
}

test "equal rounds with uneven spacing are one cycle, whichever round comes first" {
  cycle: List<(u16, Int)> = each(
    [(0, 74), (0, 60)],
    [(0, 51), (0, 50)],
    [(0, 50), (1, 50), (0, 178), (1, 2_098)],
    [(0, 72), (0, 50), (0, 50), (0, 50)],
    [(0, 50), (0, 351)],
    [(0, 50), (0, 400)],
    [(1, 5_000), (2, 90), (1, 900), (2, 90), (1, 900), (2, 90)],
  )
  var polls = copy polls_of(cycle, 60)[each(0..6)..]
  _ = polls.remove(each(1, 4, 57))
  found = timeline_of(polls)
  expect found.slots.size == cycle.size and found.bytes.size < 50
}

test "a block that's begun at the wrong slot doesn't stay out of step" {
  var polls = polls_of([(0, 50), (0, 50), (1, 50), (1, 50)], 150)
  _ = polls.remove(1)
  expect timeline_of(polls).extra_frames <= 1
}

test "a cycle wins over fragments of it that hold the types in the same proportions" {
  ids: List<u16> = [1, 0, 0, 1, 1, 0, 1, 0]
  var polls = polls_of(ids.map(id => (id, 70)), 150)
  _ = polls.remove(15)
  expect timeline_of(polls).slots.size == 8
}

fn with_jitter(polls: [Poll]) -> List<Poll> {
  var rng = random.new(1)
  polls.map(poll => Poll { ..poll, time: poll.time + rng.below(8) })
}

test "the jitter is still the one that the cases of past bugs were found with" {
  expect with_jitter(List.filled(12, Poll { time: 0, id: 0 })).map(poll => poll.time)
    == [5, 4, 4, 3, 5, 1, 0, 3, 6, 4, 7, 7]
}

test "amid jitter, a missed poll or a pause costs a few bytes" {
  polls = with_jitter(polls_of(plant, 200))
  at = each(0, 1, 2, 500, 501, 502, 503, 504, 999)
  undisturbed = timeline_of(polls).bytes.size
  expect timeline_of(polls[..at] + polls[at + 1..]).bytes.size <= undisturbed + 8

  resumed = polls[at..].map(poll => Poll { ..poll, time: poll.time + 3_600_000_333 })
  expect timeline_of(polls[..at] + resumed).bytes.size <= undisturbed + 16
}

test "three bits of jitter cost little more, whether or not it adds up" {
  var rng = random.new(1), delay = 0
  steady = polls_of(plant, 1_000)
  drifting = steady.map(poll => {
    delay += rng.below(8)
    Poll { ..poll, time: poll.time + delay }
  })

  for polls in [with_jitter(steady), drifting] {
    expect 8 * timeline_of(polls).bytes.size < polls.size * 34 / 10
  }
}

test "heavy jitter doesn't make a missed poll look like many" {
  var cycle: List<(u16, Int)> = [(9, 1_000)], rng = random.new(1), polls = List<Poll>()
  for _ in 0..10 { cycle.extend([(1, 1_000), (2, 1_000), (3, 1_000)]) }
  for i, poll in polls_of(cycle, 100) {
    if i % 310 != 155 {
      polls.push(Poll { ..poll, time: poll.time + rng.below(700) })
    }
  }

  expect timeline_of(polls).missed_polls == 10
}

test "heavy jitter doesn't make a poll look like an extra, when two gaps add up to one" {
  var rng = random.new(1)
  polls = polls_of(List.filled_by(2_000, _ => (u16(1), rng.between(50, 350) + rng.below(300))), 1)
  found = timeline_of(polls)
  expect found.slots.size == 1 and found.extra_frames == 0
}

// A round every 10 ms polls each device whose turn it is. A device is given as the number of rounds
// between its polls, and the first of them.
fn timetable(devices: [(Int, Int)], rounds: Size) -> List<Poll> {
  var polls = List<Poll>()
  for round in 0..rounds {
    for id, (every_so_many, first) in devices {
      if round % every_so_many == first {
        polls.push(Poll { time: 10_000 * round + 250 * id, id: u16(id) })
      }
    }
  }

  polls
}

test "an extra frame adds no missed poll to a few laps of a bus with many rates" (seed: Int) {
  var rng = random.new(seed)
  devices = List.filled_by(rng.between(2, 30), _ => {
    rounds = [1, 1, 1, 2, 5, 10][rng.below(6)]
    (rounds, rng.below(rounds))
  })

  polls = timetable(devices, rng.between(50, 120))
  time = rng.between(polls[1].time, polls[polls.size - 1].time)
  found = timeline_of(with_extra(polls, time, u16(rng.below(devices.size))))
  expect found.missed_polls <= timeline_of(polls).missed_polls
}

test "a recording that begins far into a long cycle has no missed polls" {
  found = timeline_of(timetable([(1, 0), (100, 40), (100, 41), (100, 42)], 5_000))
  expect found.slots.size == 103 and found.missed_polls == 0 and found.extra_frames == 0
}

// Devices at several rates, polled for long enough that their whole cycle pays. Returns the polls,
// and how many make a lap.
fn draw_long_cycle(edit rng: random.Rng) -> (List<Poll>, Int) {
  var devices = List.filled(rng.between(1, 3), (1, 0))
  (rounds, slowest) = ([10, 50, 100][rng.below(3)], rng.between(1, 4))
  for _ in 0..rng.below(3) { devices.push((10, rng.below(10))) }
  for _ in 0..slowest { devices.push((rounds, rng.below(rounds))) }

  lap = timetable(devices, rounds).size
  polls = timetable(devices, rounds * (2 * lap / slowest + 10))
  (if rng.below(2) == 0 { polls } else { with_jitter(polls) }, lap)
}

test "wherever a recording begins, just the polls that were missed are counted" (seed: Int) {
  set_time_limit(120s)
  var rng = random.new(seed)
  (all, lap) = draw_long_cycle(edit rng)
  var polls = copy all[rng.below(lap)..]
  missed = rng.below(3)
  for _ in 0..missed {
    _ = polls.remove(rng.between(1, [5, lap, 3 * lap][rng.below(3)]))
  }

  found = timeline_of(polls)
  expect found.missed_polls == missed and found.extra_frames == 0
}

test "a missed poll that holds the bus up for a round doesn't lose a long cycle" {
  polls = timetable([(1, 0), (1, 0), (1, 0), (100, 40)], 60_000)
  found = timeline_of(with_timeout(polls, 800, 10_000))
  expect found.slots.size == 301 and found.bytes.size <= timeline_of(polls).bytes.size + 24
}

test "however long a missed poll holds the bus up, it's back in step within a lap" (seed: Int) {
  var rng = random.new(seed)
  rounds = rng.between(2, 100)
  var devices = List.filled(rng.between(1, 30), (1, 0))
  for _ in 0..rng.between(1, 2) { devices.push((rounds, rng.below(rounds))) }
  (polls, lap) = (timetable(devices, 6 * rounds), timetable(devices, rounds).size)
  wait = [rng.below(30_000), 10_000 * rng.between(1, 3), 10_000 * rng.below(200)][rng.below(3)]
  at = lap + rng.below(lap)
  frames = recording_of(with_timeout(polls, at, wait))

  slots = List.filled_by(lap, i => Slot {
    index: frames.order[i],
    gap: polls[lap + i].time - polls[lap + i - 1].time,
  })

  gaps = gap_samples.short_gaps(frames.times)
  codes = schedule.align(Cycle { slots }, frames, gaps, Int.max_value())?.codes
    else panic("there's no budget")
  expect codes.count_nonzero(at + lap + 1) == 0

  // Only the polls that the wait had time for count as missed, give or take two rounds.
  expect encode(slots, codes, frames).missed_polls <= (wait / 10_000 + 2) * devices.size + 1
}

test "finding the right round again doesn't count as a lap of missed polls" {
  polls = timetable([(1, 0), (100, 40), (100, 41), (100, 42)], 5_000)

  // The one that was missed, the round that the wait took, and the slow polls that came late.
  expect timeline_of(with_timeout(polls, 300, 10_000)).missed_polls <= 5
}

test "any times come back from a clock with a tick" (polls: List<(Time, Bool)>, gap: cycles.Gap) {
  frames = recording_of(
    [Poll { time: 0, id: 0 }] + polls.map(((time, is_extra)) => Poll { time, id: u16(is_extra) })
  )
  codes = Series.of(frames.order.size, at => frames.order[at] * u32(extra_code))
  expect_to_come_back(frames, encode([Slot { index: 0, gap }], codes, frames, each(ticks)))
}

test "rounding costs next to nothing on a clock with its tick" {
  frames = recording_of(rounded_down(evenly_polled(1, 0, 3_417, 5_000), 1_000))
  expect encode([Slot { index: 0, gap: 3_417 }], Series.zeros(5_000), frames, 1_000).bytes.size < 40
}

// What README.md promises of a steady bus with rounded times: its own cycle and missed polls, its
// period to within 0.1%, and at most 1.5 bits a frame.
fn expect_steady(polls: [Poll], tick: Int, lap: Int, period: Int, missed: Int) {
  found = timeline_of(rounded_down(polls, tick))
  expect (found.slots.size, found.missed_polls, found.extra_frames) == (lap, i128(missed), 0)
  expect 1_000 * (found.spacing.sum() - period).abs() <= period
  expect 16 * found.bytes.size <= 3 * polls.size
}

test "a steady bus in milliseconds has its own cycle, and no missed polls" {
  expect_steady(evenly_polled(5, 450, 3_417, 1_000), 1_000, 5, 3_417, missed: 0)
}

test "one missed poll on rounded times counts as one" {
  polls = with_timeout(evenly_polled(5, 750, 4_439, 1_000), 1_901, 0)
  expect_steady(polls, 1_000, 5, 4_439, missed: 1)

  held_up = with_timeout(evenly_polled(6, 450, 4_257, 1_000), 2_201, 300)
  expect_steady(held_up, 100, 6, 4_257, missed: 1)
}

test "a missed poll that shifts the pattern of rounding doesn't throw off the rest" {
  polls = evenly_polled(6, 350, 3_375, 1_000)
  held_up = with_timeout(polls, 2_401, 450)
  expect_steady(polls, 1_000, 6, 3_375, missed: 0)
  expect_steady(held_up, 1_000, 6, 3_375, missed: 1)
  expect timeline_of(rounded_down(held_up, 1_000)).bytes.size < 198
}

// A lap of three ticks or more. It's often at or near a simple fraction of a tick, since the
// rounding then repeats soon, or hardly changes.
fn draw_period(edit rng: random.Rng, tick: Int) -> Int {
  parts = rng.between(1, 12)
  near_fraction = tick * rng.between(1, parts) / parts + rng.between(-1, 1) * rng.below(4)
  tick * [3, rng.between(3, 40)][rng.below(2)]
    + [near_fraction.abs(), rng.below(tick)][rng.below(2)]
}

// 1,000 laps that poll these types, at any offsets and from any time on.
fn draw_steady_bus(edit rng: random.Rng, ids: [u16], period: Int) -> List<Poll> {
  busy_time = rng.between(1, period)
  offsets = ids.map(_ => rng.below(busy_time)).sorted()
  start = rng.below(1 << 50)
  List.filled_by(1_000 * ids.size, i => Poll {
    time: start + i / ids.size * period + offsets[i % ids.size],
    id: ids[i % ids.size],
  })
}

test "on any tick, a steady bus has its own cycle and just its own missed polls" (seed: Int) {
  set_time_limit(120s)
  var rng = random.new(seed)
  tick = [10, 100, 1_000][rng.below(3)]
  (lap, period) = (rng.between(1, 8), draw_period(edit rng, tick))
  var polls = draw_steady_bus(edit rng, List.filled_by(lap, id => u16(id)), period)

  // A wait within two ticks of a lap could be logged just as a whole lap is. With one type, nothing
  // could tell any wait from a pause.
  missed = rng.below(3)
  for nth in 0..missed {
    wait = if lap == 1 { 0 } else { rng.below(2) * rng.below(period - 2 * tick + 1) }
    polls = with_timeout(polls, nth * 500 * lap + rng.between(1, 490 * lap), wait)
  }

  expect_steady(polls, tick, lap, period, missed)
}

test "a rounded cycle is found though a fragment of it has the types in the same proportions" {
  ids: List<u16> = [2, 3, 2, 1, 3, 1]
  polls = polls_of(ids.map(id => (id, 4_766)), 1_000)
  expect_steady(polls, 1_000, 6, 6 * 4_766, missed: 0)
}

test "a stray time that's off the tick comes back, and changes nothing else" {
  lap = each(1, 5)
  var polls = rounded_down(evenly_polled(lap, 450, 3_417, 1_000), 1_000)
  undisturbed = timeline_of(polls)
  polls[each(0, 1, 500, 999)].time += each(1, 999, 1_007)
  found = timeline_of(polls)
  expect found.slots.size == lap and found.missed_polls == 0 and found.spacing.sum() == 3_417

  // It pays for its remainder, and in a wrong tick also for misleading the clock.
  expect found.bytes.size <= undisturbed.bytes.size + 24
}

test "rounding costs less than exact times do, with jitter, drift or several rates" {
  var rng = random.new(1)
  (jitter, tick) = (each(1, 8, 200), each(10, 100, 1_000))
  polls = timetable([(1, 0), (1, 0), (1, 0), (2, 1), (10, 4)], 3_000)
    .map(poll => Poll { ..poll, time: poll.time + poll.time / 27_027 + rng.below(jitter) })
  found = timeline_of(rounded_down(polls, tick))
  expect found.slots.size == 36 and found.missed_polls == 0 and found.extra_frames == 0
  expect found.bytes.size < timeline_of(polls).bytes.size
}

test "rounding doesn't make a cycle of frames that come at random" {
  var rng = random.new(1), time = 0
  polls = List.filled_by(5_000, _ => {
    time += rng.below(20_000)
    Poll { time, id: u16(rng.below(4)) }
  })

  expect timeline_of(rounded_down(polls, each(10, 1_000))).slots == []
}

test "a rounded bus is listed with its shortest cycle, though the pattern would pack smaller" {
  expect_steady(evenly_polled(1, 0, 35, 1_000), 10, 1, 35, missed: 0)
  expect_steady(evenly_polled(2, 300, 3_500, 1_000), 1_000, 2, 3_500, missed: 0)
}

test "equal rounds with a rest between them are one cycle on rounded times" (seed: Int) {
  set_time_limit(120s)
  var rng = random.new(seed)
  (tick, types, rounds) = ([10, 100, 1_000][rng.below(3)], rng.between(1, 3), rng.between(2, 12))
  gap = [rng.between(1, 3 * tick), tick * rng.between(1, 3)][rng.below(2)]
  var cycle = List.filled_by(types * rounds, i => (u16(i % types), gap))
  cycle[0].1 += rng.between(3 * tick, 8 * tick)

  all = polls_of(cycle, 1_000)[rng.below(cycle.size)..]
  wait = if types == 1 { 0 } else { rng.below(2 * tick) }
  polls = with_timeout(all, rng.between(cycle.size, all.size - cycle.size), wait)
  expect_steady(polls, tick, cycle.size, cycle.sum(((_, each_gap)) => each_gap), missed: 1)
}

test "an exact bus that polls one type each millisecond still has its missed polls counted" {
  var rng = random.new(1)
  all = polls_of([(1, 1_000)], 5_000)
  one_in = each(10, 100, 1_000)
  polls = all[..1] + all[1..4_999].filter(_ => rng.below(one_in) > 0) + all[4_999..]
  expect timeline_of(polls).missed_polls == all.size - polls.size
}

test "rounds that are uneven by about a tick still have the right period and count" (seed: Int) {
  set_time_limit(120s)
  var rng = random.new(seed)
  var cycle = List.filled_by(2 * rng.between(2, 12), i => (u16(i % 2), 1_500))
  cycle[0].1 += rng.between(200, 2_500)
  polls = with_timeout(polls_of(cycle, 1_000), rng.between(1, 990 * cycle.size), 0)
  found = timeline_of(rounded_down(polls, 1_000))

  // Fewer rounds may explain the times to within a tick too.
  expect 0 < found.slots.size <= cycle.size
  period = cycle.sum(((_, gap)) => gap) * found.slots.size / cycle.size
  expect 1_000 * (found.spacing.sum() - period).abs() <= period
  expect found.missed_polls == 1 and 16 * found.bytes.size <= 3 * polls.size
}

test "on an exact bus in round numbers, a pause that's a tick from whole laps isn't missed polls" {
  var polls = polls_of([(1, 1_000), (2, 3_000)], 5_000)
  for (at, wait) in [(1_000, 1_000), (3_000, 3_000), (5_000, 5_000), (7_000, 8_000)] {
    for edit poll in polls[at..] { poll.time += wait }
  }

  expect timeline_of(polls).missed_polls == 4
}

test "in laps of under three ticks, a missed poll counts once and costs a few bytes" {
  (period, wait) = (each(625, 1_000, 1_250, 2_800), each(0, 794))
  polls = evenly_polled(5, period / 5, period, 1_000)
  found = timeline_of(rounded_down(with_timeout(polls, 2_401, wait), 1_000))
  expect found.missed_polls == 1 and found.slots.size == 5
  expect found.bytes.size <= timeline_of(rounded_down(polls, 1_000)).bytes.size + 32
}

test "a wait that moves only a few early polls into another tick doesn't count as many" {
  ids: List<u16> = [3, 0, 3, 3, 0, 0, 1, 1, 3]
  polls = List.filled_by(9_000, i => Poll { time: i / 9 * 30 + i % 9, id: ids[i % 9] })
  expect_steady(with_timeout(polls, each(171..180), 9), 10, 9, 30, missed: 1)
}

test "a wrong number of rounds that happens to keep within a tick isn't taken for the cycle" {
  var cycle = List.filled_by(14, i => (u16(i % 2), 219))
  cycle[0].1 += 55
  found = timeline_of(rounded_down(polls_of(cycle, 1_000), 100))
  expect (found.slots.size == 2 or found.slots.size == 14) and found.missed_polls == 0
}

test "uneven rounds whose rounding seldom changes aren't taken for an exact bus" {
  polls = with_timeout(polls_of([(1, 7_414), (1, 3_287), (1, 3_287)], 1_000), 2_537, 0)
  expect_steady(polls, 1_000, 3, 13_988, missed: 1)
}

test "rounding is noticed in a long block though only its last laps show it" {
  polls = with_timeout(evenly_polled(3, 450, 4_000, 20_000), 59_900, 450)
  found = timeline_of(rounded_down(polls, 1_000))
  expect found.tick == 1_000 and found.missed_polls == 1 and found.bytes.size < 64
}

test "a wait that's nearly a lap isn't one, if the rounding around it shows that" {
  expect_steady(
    with_timeout(evenly_polled(6, 350, 3_375, 1_000), 2_401, each(2_400, 2_900, 3_900)),
    1_000,
    6,
    3_375,
    missed: 1,
  )

  // Here the frames next to the wait are logged as they would be after a whole lap.
  slowly_changing = evenly_polled(2, 0, 399, 1_000)
  expect_steady(with_timeout(slowly_changing, 222, 221), 100, 2, 399, missed: 1)
}

test "on rounded times with jitter and drift, whole laps that are missed count" {
  var rng = random.new(1)
  (tick, jitter) = (each(10, 100, 1_000), each(1, 30, 300))
  polls = evenly_polled(5, 1_500, 10_417, 1_000)
    .map(poll => Poll { ..poll, time: poll.time + poll.time / 27_027 + rng.below(jitter) })
  expect timeline_of(rounded_down(polls[..2_002] + polls[2_012..], tick)).missed_polls == 10
}
