import ./helpers { polls_of, recording_of, with_timeout }
import ./timeline { timeline_of }

test "a cycle that doesn't pay for itself isn't kept" {
  polls = polls_of([(1, 0)], 4)
  frames = recording_of(polls)
  expect cycles.candidates(frames, gap_samples.short_gaps(frames.times)).size == 1
  expect timeline_of(polls).slots == []
}

test "an exact bus in round numbers keeps a rhythm that rounding couldn't give" {
  gaps: List<Int> =
    each([3_000, 5_000], [4_000, 4_000, 5_000, 5_000], [1_000, 2_000, 5_000], [1_000, 2_000])
  polls = with_timeout(polls_of(gaps.map(gap => (u16(1), gap)), 1_000), 701, 0)
  frames = recording_of(polls)
  short_gaps = gap_samples.short_gaps(frames.times)
  found = timeline_of(polls)
  expect found.slots.size == gaps.size and found.missed_polls == 1
  expect found.bytes == as_exact(cycles.candidates(frames, short_gaps), frames, short_gaps)?.bytes
}
