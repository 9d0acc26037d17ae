import random

test "sixteen slots at once are summarized as each is by itself" (seed: Int) {
  var rng = random.new(seed)
  jitter = 1 << rng.below(30)
  gaps = List.filled_by(
    200,
    _ => i32(if rng.below(20) == 0 { max_short_gap } else { rng.below(jitter) }),
  )
  starts = List.filled_by(rng.between(1, 40), lap => u32(4 * lap))
  expect summarize_group(gaps, starts, 3)
    == List.filled_by(lane_count, k => summarize(starts.map(start => Int(gaps[3 + k + start]))))
}

test "a gap that's long or runs backward is left to the plain code" {
  var times = List<Time>.filled_by(40, at => 1_000 * at)
  expect summarize_group(short_gaps(times), [1, 9], 0).size == lane_count
  times[20] = each(0, 1 << 40)
  expect summarize_group(short_gaps(times), [1, 9], 0) == []
}
