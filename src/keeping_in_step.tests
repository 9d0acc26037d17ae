// That a missed poll costs little, counts once, and leaves the frames after it in their slots.
import random
import ./buses { equally_long_rounds, plant, timetable, with_jitter }
import ./cycles { Cycle, Slot }
import ./gap_samples
import ./helpers { Poll, polls_of, recording_of, with_timeout }
import ./schedule
import ./timeline { timeline_of }

type FewIds = u16 where it < 5
type ShortGap = Int where 50 <= it <= 5_000
type ShortCycle = List<(FewIds, ShortGap)> where 1 <= it.size <= 8

fn expect_cheap_missed_poll(cycle: [(u16, Int)], position: Int) {
  var polls = polls_of(cycle, 150)
  undisturbed = timeline_of(polls)
  at = position % (polls.size - 1)
  _ = polls.remove(at)
  found = timeline_of(polls)
  cost = found.bytes.size - undisturbed.bytes.size

  // A poll before the first frame can't be seen to be missing.
  expect cost <= 8 and found.missed_polls == Int(at > 0) and found.extra_frames == 0
}

test "in any cycle, one missed poll costs a few bytes" (cycle: ShortCycle, position: u16) {
  expect_cheap_missed_poll(cycle.map(((id, gap)) => (u16(id), Int(gap))), position)
}

test "a missed poll costs a few bytes amid equally long rounds" (seed: Int, position: u16) {
  var rng = random.new(seed)
  expect_cheap_missed_poll(equally_long_rounds(edit rng), position)
}

// Each of these once lost its cycle, at a cost of 133 to 1,092 bytes.
test "rounds that differ only in their inner gaps are one cycle, wherever a poll is missed" {
  cycle: List<(u16, Int)> = each(
    [(1, 50), (1, 50), (4, 900), (1, 50), (1, 475), (4, 475)],
    [(1, 50), (0, 2_475), (0, 2_475), (1, 50), (0, 50), (0, 4_900)],
    [(0, 50), (1, 50), (1, 2_450), (1, 2_450), (0, 50), (1, 1_819), (1, 2_081), (1, 1_050)],
  )
  expect timeline_of(polls_of(cycle, 150)).slots.size == cycle.size
  expect timeline_of(with_jitter(polls_of(cycle, 150))).slots.size == cycle.size
  expect_cheap_missed_poll(cycle, each(4, 503, 613, 895))
}

fn expect_slots_kept_amid_jitter(cycle: [(u16, Int)], missed: Int) {
  var polls = with_jitter(polls_of(cycle, 150))
  _ = polls.remove(missed)
  found = timeline_of(polls)
  expect found.missed_polls == 1 and found.extra_frames == 0
}

test "amid jitter, the frames after a missed poll stay in their slots" (seed: Int, position: u16) {
  var rng = random.new(seed)
  cycle = equally_long_rounds(edit rng)
  expect_slots_kept_amid_jitter(cycle, cycle.size + 1 + Int(position) % (149 * cycle.size - 2))
}

test "a block doesn't begin at the wrong round though jitter makes its first lap look like one" {
  cycle: List<(u16, Int)> = [
    (1, 50),
    (2, 50),
    (0, 85),
    (1, 115),
    (1, 50),
    (2, 57),
    (0, 96),
    (1, 97),
  ]
  expect_slots_kept_amid_jitter(cycle, missed: 331)
}

test "an early missed poll doesn't begin a block at a round that's only nearly right" {
  cycle: List<(u16, Int)> = [
    (2, 106),
    (2, 60),
    (2, 67),
    (1, 67),
    (2, 100),
    (2, 52),
    (2, 74),
    (1, 74),
  ]
  polls = with_jitter(polls_of(cycle, 150))
  found = timeline_of(polls[..9] + polls[10..])
  expect found.missed_polls == 1 and found.bytes.size <= timeline_of(polls).bytes.size + 8
}

test "a block that's begun at the wrong slot doesn't stay out of step" {
  var polls = polls_of([(0, 50), (0, 50), (1, 50), (1, 50)], 150)
  _ = polls.remove(1)
  expect timeline_of(polls).extra_frames <= 1
}

test "amid jitter, a missed poll or a pause costs a few bytes" {
  polls = with_jitter(polls_of(plant, 200))
  at = each(0, 1, 2, 500, 501, 502, 503, 504, 999)
  undisturbed = timeline_of(polls).bytes.size
  expect timeline_of(polls[..at] + polls[at + 1..]).bytes.size <= undisturbed + 8

  resumed = polls[at..].map(poll => Poll { ..poll, time: poll.time + 3_600_000_333 })
  expect timeline_of(polls[..at] + resumed).bytes.size <= undisturbed + 16
}

test "heavy jitter doesn't make a missed poll look like many" {
  var cycle: List<(u16, Int)> = [(9, 1_000)], rng = random.new(1), polls = List<Poll>()
  for _ in 0..10 { cycle.extend([(1, 1_000), (2, 1_000), (3, 1_000)]) }
  for i, poll in polls_of(cycle, 100) {
    if i % 310 != 155 {
      polls.push(Poll { ..poll, time: poll.time + rng.below(700) })
    }
  }

  expect timeline_of(polls).missed_polls == 10
}

test "a recording that begins far into a long cycle has no missed polls" {
  found = timeline_of(timetable([(1, 0), (100, 40), (100, 41), (100, 42)], 5_000))
  expect found.slots.size == 103 and found.missed_polls == 0 and found.extra_frames == 0
}

// Devices at several rates, polled for long enough that their whole cycle pays. Returns the polls,
// and how many make a lap.
fn draw_long_cycle(edit rng: random.Rng) -> (List<Poll>, Int) {
  var devices = List.filled(rng.between(1, 3), (1, 0))
  (rounds, slowest) = ([10, 50, 100][rng.below(3)], rng.between(1, 4))
  for _ in 0..rng.below(3) { devices.push((10, rng.below(10))) }
  for _ in 0..slowest { devices.push((rounds, rng.below(rounds))) }

  lap = timetable(devices, rounds).size
  polls = timetable(devices, rounds * (2 * lap / slowest + 10))
  (if rng.below(2) == 0 { polls } else { with_jitter(polls) }, lap)
}

test "wherever a recording begins, just the polls that were missed are counted" (seed: Int) {
  set_time_limit(120s)
  var rng = random.new(seed)
  (all, lap) = draw_long_cycle(edit rng)
  var polls = copy all[rng.below(lap)..]
  missed = rng.below(3)
  for _ in 0..missed {
    _ = polls.remove(rng.between(1, [5, lap, 3 * lap][rng.below(3)]))
  }

  found = timeline_of(polls)
  expect found.missed_polls == missed and found.extra_frames == 0
}

test "however long a missed poll holds the bus up, it's back in step within a lap" (seed: Int) {
  var rng = random.new(seed)
  rounds = rng.between(2, 100)
  var devices = List.filled(rng.between(1, 30), (1, 0))
  for _ in 0..rng.between(1, 2) { devices.push((rounds, rng.below(rounds))) }
  (polls, lap) = (timetable(devices, 6 * rounds), timetable(devices, rounds).size)
  wait = [rng.below(30_000), 10_000 * rng.between(1, 3), 10_000 * rng.below(200)][rng.below(3)]
  at = lap + rng.below(lap)
  frames = recording_of(with_timeout(polls, at, wait))

  slots = List.filled_by(lap, i => Slot {
    index: frames.order[i],
    gap: polls[lap + i].time - polls[lap + i - 1].time,
  })

  gaps = gap_samples.short_gaps(frames.times)
  codes = schedule.align(Cycle { slots }, frames, gaps, Int.max_value())?.codes
    else panic("there's no budget")
  expect codes.count_nonzero(at + lap + 1) == 0

  // Only the polls that the wait had time for count as missed, give or take two rounds.
  found = timeline.encode_cycle(Cycle { slots }, codes, frames)
  expect found.missed_polls <= (wait / 10_000 + 2) * devices.size + 1
}

test "finding the right round again doesn't count as a lap of missed polls" {
  polls = timetable([(1, 0), (100, 40), (100, 41), (100, 42)], 5_000)

  // The one that was missed, the round that the wait took, and the slow polls that came late.
  expect timeline_of(with_timeout(polls, 300, 10_000)).missed_polls <= 5
}
