import random
import ./buses { plant, with_jitter }
import ./cycle_choice
import ./helpers { Poll, evenly_polled, polls_of, recording_of, rounded_down }

fn expect_to_come_back(frames: Recording, found: Timeline) {
  var input = wire.Reader(found.bytes), order = List<u32>(), times = List<Time>()
  _ = read(edit input, frames.tables.map(rows => rows.count), (indexes, more_times) => {
    order.extend(indexes)
    times.extend(more_times)
  })

  expect order == frames.order and times == frames.times
}

// Checks that the frames come back.
pub fn timeline_of(polls: [Poll]) -> Timeline {
  frames = recording_of(polls)
  found = cycle_choice.discover(frames)
  expect_to_come_back(frames, found)
  found
}

test "a perfect cycle takes the same few bytes however long it runs" {
  expect timeline_of(polls_of(plant, 1_000)).bytes == timeline_of(polls_of(plant, 50)).bytes
  expect timeline_of(polls_of(plant, 50)).bytes.size < 32
}

test "three bits of jitter cost little more, whether or not it adds up" {
  var rng = random.new(1), delay = 0
  steady = polls_of(plant, 1_000)
  drifting = steady.map(poll => {
    delay += rng.below(8)
    Poll { ..poll, time: poll.time + delay }
  })

  for polls in [with_jitter(steady), drifting] {
    expect 8 * timeline_of(polls).bytes.size < polls.size * 34 / 10
  }
}

test "any times come back from a clock with a tick" (polls: List<(Time, Bool)>, gap: cycles.Gap) {
  frames = recording_of(
    [Poll { time: 0, id: 0 }] + polls.map(((time, is_extra)) => Poll { time, id: u16(is_extra) })
  )
  codes = Series.of(frames.order.size, at => frames.order[at] * u32(extra_code))
  expect_to_come_back(frames, encode([Slot { index: 0, gap }], codes, frames, each(ticks)))
}

test "rounding costs next to nothing on a clock with its tick" {
  frames = recording_of(rounded_down(evenly_polled(1, 0, 3_417, 5_000), 1_000))
  expect encode([Slot { index: 0, gap: 3_417 }], Series.zeros(5_000), frames, 1_000).bytes.size < 40
}
