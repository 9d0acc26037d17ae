import random
import ./helpers { Poll, recording_of }

// Each silence's position in the whole recording, its identifier, and when it began.
fn silences_in(blocks: [[Poll]], limit: Microseconds) -> List<(Int, u16, Int)> {
  var watch = Watch(), all = List<(Int, u16, Int)>(), before = 0
  for polls in blocks {
    var found = List<Silence>()
    outline = find(recording_of(polls), limit, silence => found.push(silence))
    watch.follow(outline, silence => found.push(silence))
    for silence in found {
      expect silence.time == polls[silence.frame].time
      all.push((before + silence.frame, silence.frame_type.id, silence.since))
    }

    before += polls.size
  }

  all.sorted()
}

// Asks about every type at every frame.
fn plain_silences(polls: [Poll], limit: Microseconds) -> List<(Int, u16, Int)> {
  var latest = Map<u16, Time>(), all = List<(Int, u16, Int)>()
  for at, poll in polls {
    for id, since in latest {
      if i128(poll.time) > i128(since) + limit { all.push((at, id, since)) }
    }

    for (frame, id, _) in all {
      if frame == at { _ = latest.swap_remove(id) }
    }

    latest[poll.id] = poll.time
  }

  all.sorted()
}

fn polls_at(frames: [(Time, u16)]) -> List<Poll> { frames.map(((time, id)) => Poll { time, id }) }

test "a silence has to pass the limit, may show at its own type's frame, and is reported once" {
  polls = polls_at([(0, 1), (10, 2), (11, 2), (22, 2), (23, 2), (24, 1)])
  expect silences_in(polls.chunks(each(1..=6)).list(), 10) == [(2, 1, 0), (3, 2, 11)]
}

test "a silence goes by a type's last frame, though the clock was set back" {
  polls = polls_at([(900, 1), (900, 3), (5, 1), (3, 2), (16, 2), (4, 2), (911, 1)])
  expect silences_in(polls.chunks(each(1..=7)).list(), 10)
    == [(4, 1, 5), (4, 2, 3), (6, 2, 4), (6, 3, 900)]
}

test "the latest times and the longest limit don't overflow" {
  latest = Int.max_value()
  polls = polls_at([(0, 1), (latest, 2), (0, 2), (latest, 2)])
  expect silences_in([polls], latest) == []
  expect silences_in([polls], latest - 1) == [(1, 1, 0), (3, 2, 0)]
}

test "silences are those of a plain watch on every frame, wherever the blocks end" (seed: Int) {
  var rng = random.new(seed), time = 1_000_000
  (types, back) = (rng.between(1, 9), [0, 0, 2, 9][rng.below(4)])
  polls = List.filled_by(rng.below(150), _ => {
    time += if rng.below(30) == 0 { rng.between(-20 * back, 99) } else { rng.between(-back, 9) }
    Poll { time, id: u16(min(rng.below(types), rng.below(types))) }
  })

  limit = rng.below(1 << rng.below(9))
  expect silences_in(polls.chunks(rng.between(1, 1 << rng.below(9))).list(), limit)
    == plain_silences(polls, limit)
}
