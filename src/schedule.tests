import ./helpers { Poll, polls_of, recording_of }

// Type 2 is polled in every other round. The identifiers are also the tables' indexes.
const cycle: List<(u16, Int)> = [(0, 900), (1, 100), (2, 100), (0, 800), (1, 100)]
const steady: List<Poll> = polls_of(cycle, 8)

// Each frame that isn't simply next in turn, by its position.
fn surprises(polls: [Poll]) -> List<(Int, Step)> {
  var found = List<(Int, Step)>()
  slots = cycle.map(((index, gap)) => Slot { index, gap })
  align(Cycle { slots, slack: 20 }, recording_of(polls), (at, step, _) => {
    if step != :skip(0) { found.push((at, step)) }
  })

  found
}

expect surprises(steady) == []

test "a run of missed polls is one step, even if it's longer than the cycle" {
  (at, missed) = (each(5..10), each(1..=12))
  expect surprises(steady[..at] + steady[at + missed..]) == [(at, :skip(missed))]
}

test "a repeated or unknown frame is an extra" {
  at = each(5..10)
  stray = Poll { time: steady[at - 1].time + 5, id: each(steady[at - 1].id, 9) }
  expect surprises(steady[..at] + [stray] + steady[at..]) == [(at, :extra)]
}

test "after a restart at any slot, the order shows which" {
  resumed = steady[each(10..15)..].map(poll => Poll { ..poll, time: poll.time - 500_000 })
  expect surprises(steady[..7] + resumed).all(((at, _)) => at == 7)
}

test "a pause of more polls than a step can count is left to the clock" {
  var slots = List.filled(100_000, Slot { index: 0, gap: 0 }), steps = List<Step>()
  slots[0].gap = 1
  frames = recording_of([Poll { time: 0, id: 0 }, Poll { time: 1 << 40, id: 0 }])
  align(Cycle { slots }, frames, (_, step, _) => steps.push(step))
  expect steps == [:skip(0), :skip(0)]
}
