import random

fn slots_of(indexes: [u32]) -> List<Slot> { indexes.map(index => Slot { index, gap: 1 }) }

test "the longest pauses are shared out without a walk through their laps" {
  laps = 1 << 54
  skips = List.filled_by(1_000, at => Skip { frame: at + 1, first_slot: 2, count: 3 * laps + 1 })
  expect absences(slots_of([0, 1, 0]), skips, [[0], [0]]) == [
    Absence { frame: 1, index: 0, polls: 1_000 * i128(2 * laps + 1) },
    Absence { frame: 1, index: 1, polls: 1_000 * i128(laps) },
  ]
}

test "absences are those of a walk through every skipped slot and frame" (seed: Int) {
  var rng = random.new(seed), skips = List<Skip>(), positions = List.filled(4, List<u32>())
  slots = slots_of(List.filled_by(rng.between(1, 7), _ => u32(rng.below(4))))
  var expected = List<Absence>(), open = Map<u32, Int>()
  for frame in 0..rng.below(60) {
    if rng.below(3) == 0 {
      skip = Skip { frame, first_slot: rng.below(slots.size), count: rng.below(1 << rng.below(6)) }
      skips.push(skip)
      for passed in 0..skip.count {
        index = slots[(skip.first_slot + passed) % slots.size].index
        if not open.has(index) {
          open[index] = expected.size
          expected.push(Absence { frame, index, polls: 0 })
        }

        expected[open[index]].polls += 1
      }
    }

    index = rng.below(4)
    positions[index].push(u32(frame))
    _ = open.swap_remove(u32(index))
  }

  expect absences(slots, skips, positions) == expected
}
