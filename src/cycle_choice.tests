import ./buses { timetable }
import ./helpers { polls_of, recording_of, with_timeout }
import ./timeline { timeline_of }

test "a cycle that doesn't pay for itself isn't kept" {
  polls = polls_of([(1, 0)], 4)
  frames = recording_of(polls)
  expect cycles.candidates(frames, gap_samples.short_gaps(frames.times)).size == 1
  expect timeline_of(polls).slots == []
}

test "an exact bus in round numbers keeps a rhythm that rounding couldn't give" {
  gaps: List<Int> =
    each([3_000, 5_000], [4_000, 4_000, 5_000, 5_000], [1_000, 2_000, 5_000], [1_000, 2_000])
  polls = with_timeout(polls_of(gaps.map(gap => (u16(1), gap)), 1_000), 701, 0)
  frames = recording_of(polls)
  short_gaps = gap_samples.short_gaps(frames.times)
  found = timeline_of(polls)
  expect found.slots.size == gaps.size and found.missed_polls == 1
  expect found.bytes == as_exact(cycles.candidates(frames, short_gaps), frames, short_gaps)?.bytes
}

test "equal rounds with uneven spacing are one cycle, whichever round comes first" {
  cycle: List<(u16, Int)> = each(
    [(0, 74), (0, 60)],
    [(0, 51), (0, 50)],
    [(0, 50), (1, 50), (0, 178), (1, 2_098)],
    [(0, 72), (0, 50), (0, 50), (0, 50)],
    [(0, 50), (0, 351)],
    [(0, 50), (0, 400)],
    [(1, 5_000), (2, 90), (1, 900), (2, 90), (1, 900), (2, 90)],
  )
  var polls = copy polls_of(cycle, 60)[each(0..6)..]
  _ = polls.remove(each(1, 4, 57))
  found = timeline_of(polls)
  expect found.slots.size == cycle.size and found.bytes.size < 50
}

test "a cycle wins over fragments of it that hold the types in the same proportions" {
  ids: List<u16> = [1, 0, 0, 1, 1, 0, 1, 0]
  var polls = polls_of(ids.map(id => (id, 70)), 150)
  _ = polls.remove(15)
  expect timeline_of(polls).slots.size == 8
}

test "a missed poll that holds the bus up for a round doesn't lose a long cycle" {
  polls = timetable([(1, 0), (1, 0), (1, 0), (100, 40)], 60_000)
  found = timeline_of(with_timeout(polls, 800, 10_000))
  expect found.slots.size == 301 and found.bytes.size <= timeline_of(polls).bytes.size + 24
}
