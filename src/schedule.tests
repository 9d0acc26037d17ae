import random
import ./gap_samples { short_gaps }
import ./helpers { Poll, polls_of, recording_of, rounded_down, with_timeout }

// Type 2 is polled in every other round. The identifiers are also the tables' indexes.
const cycle: List<(u16, Int)> = [(0, 900), (1, 100), (2, 100), (0, 800), (1, 100)]
const steady: List<Poll> = polls_of(cycle, 8)

// Aligns every frame by itself, as the first version did.
fn plain_alignment(polled: Cycle, frames: Recording) -> Alignment {
  var schedule = Schedule(polled.slots, polled.slack, polled.tick > 1), last_filled: Time? = none
  var found = Alignment { codes: Series {}, bits: slot_bits * polled.slots.size }
  types = List.filled_by(
    polled.slots.size + types_compared(polled.slots.size),
    at => polled.slots[at % polled.slots.size].index,
  )
  for i, index in frames.order {
    places = List.filled_by(polled.slots.size, at => at).filter(at => types[at] == index)
    placement = schedule.placement_for(places, types, frames, i, last_filled, polled.mark)
    wait = if placement is :skip(count) { schedule.advance(count).1 } else { 0 }
    error =
      departures.between(u64(last_filled else 0) +% wait, u64(frames.times[i]), u64.max_value())
    is_rounding = polled.tick > 1 and placement != :extra and error <= u64(2 * polled.slack + 1)
    if not is_rounding { found.bits += error.bit_width() }
    if placement != :skip(0) { found.bits += placement_bits }
    found.codes.push(code_of(placement))
    if placement != :extra { last_filled = frames.times[i] }
  }

  found
}

fn placements_for(polled: Cycle, polls: [Poll]) -> List<(Int, Placement)> {
  frames = recording_of(polls)
  plain = plain_alignment(polled, frames)
  expect align(polled, frames, short_gaps(frames.times), plain.bits + 1) == plain
  expect align(polled, frames, short_gaps(frames.times), plain.bits) is none

  var found = List<(Int, Placement)>()
  plain.codes.each_nonzero(
    (at, code) => found.push((at, placement_of(code) else panic("it's a placement")))
  )
  found
}

// Each frame that isn't simply next in turn, by its position.
fn surprises(polls: [Poll]) -> List<(Int, Placement)> {
  placements_for(
    Cycle { slots: cycle.map(((index, gap)) => Slot { index, gap }), slack: 20 },
    polls,
  )
}

expect surprises(steady) == []

test "a run of missed polls is one skip, even if it's longer than the cycle" {
  (at, missed) = (each(5..10), each(1..=12))
  expect surprises(steady[..at] + steady[at + missed..]) == [(at, :skip(missed))]
}

test "a repeated or unknown frame is an extra" {
  at = each(5..10)
  stray = Poll { time: steady[at - 1].time + 5, id: each(steady[at - 1].id, 9) }
  expect surprises(steady[..at] + [stray] + steady[at..]) == [(at, :extra)]
}

test "after a restart at any slot, the order shows which" {
  resumed = steady[each(10..15)..].map(poll => Poll { ..poll, time: poll.time - 500_000 })
  expect surprises(steady[..7] + resumed).all(((at, _)) => at == 7)
}

test "a pause of more polls than a skip can count is left to the clock" {
  var slots = List.filled(100_000, Slot { index: 0, gap: 0 })
  slots[0].gap = 1
  expect placements_for(Cycle { slots }, [Poll { time: 0, id: 0 }, Poll { time: 1 << 40, id: 0 }])
    == []
}

test "frames are aligned in vectors just as they are one at a time" (seed: Int) {
  var rng = random.new(seed), polls = List<Poll>()
  unit = [0, 1, 100, max_short_gap / 2][rng.below(4)]
  polled: List<(u16, Int)> =
    List.filled_by(rng.between(1, 20), at => (u16(at % 3), unit * rng.below(4)))
  jitter = rng.between(1, 9)
  for at, poll in polls_of(polled, 200 / polled.size) {
    if at < 3 or rng.below(40) > 0 {
      polls.push(Poll { ..poll, time: poll.time + rng.below(jitter) })
    }

    if at > 3 and rng.below(60) == 0 { polls.push(Poll { time: poll.time, id: u16(rng.below(4)) }) }
  }

  _ = placements_for(
    Cycle {
      slots: polled.map(((index, gap)) => Slot { index, gap }),
      slack: rng.below(12),
      tick: each(1, 10),
    },
    polls,
  )
}

// Type 0 is polled three times within a millisecond.
const crowded: List<(u16, Int)> = [(0, 2_417), (1, 200), (0, 200), (2, 200), (0, 200), (3, 200)]

fn surprises_in_milliseconds(polls: [Poll]) -> List<(Int, Placement)> {
  slots = crowded.map(((index, gap)) => Slot { index, gap })
  placements_for(Cycle { slots, slack: 1_125, tick: 1_000 }, rounded_down(polls, 1_000))
}

test "on rounded times, a missed poll is one skip though the bus waits for it" {
  (at, wait) = (each(60..72), each(0, 450, 1_500, 2_500))
  expect surprises_in_milliseconds(with_timeout(polls_of(crowded, 20), at, wait))
    == [(at, :skip(1))]
}

test "on rounded times, a run of missed polls is one skip" {
  (polls, at, missed) = (polls_of(crowded, 40), each(60..66), each(2, 5, 6, 7, 60))
  found = surprises_in_milliseconds(polls[..at] + polls[at + missed..])

  // The skip comes a frame later if the first one happens to be in turn and on time.
  expect found == [(at, :skip(missed))] or found == [(at + 1, :skip(missed))]
}

test "on rounded times, a repeated frame is an extra" {
  (polls, at) = (polls_of(crowded, 20), each(60..72))
  expect surprises_in_milliseconds(polls[..at] + polls[at - 1..]) == [(at, :extra)]
}

test "on rounded times, two missed polls don't make the frame between them an extra" {
  (polls, at) = (polls_of(crowded, 20), each(60..72))
  found = surprises_in_milliseconds(polls[..at] + [polls[at + 1]] + polls[at + 3..])
  expect found.map(((_, placement)) => placement) is [:skip(1), :skip(1)] | [:skip(2)]
}

test "on rounded times, whole laps that are missed soon after others still count" {
  polls = polls_of(crowded, 40)
  expect surprises_in_milliseconds(polls[..61] + polls[73..85] + polls[91..])
    == [(61, :skip(12)), (73, :skip(6))]
}

test "on rounded times, one frame that's logged a lap late isn't a missed lap" {
  var polls = polls_of(crowded, 20)
  polls[each(60..72)].time += 3_417
  expect surprises_in_milliseconds(polls) == []
}
