import random
import ./helpers {
  Poll, evenly_polled, pack_alone, polls_of, recording_of, rounded_down, with_timeout,
}
import ./lines

// Two types are polled every 1,000 us, and one poll is missed.
fn block_with(setting: u8) -> block.Packed {
  var text = List<u8>()
  for round in 0..100 {
    if round != 50 { lines.put_line(edit text, 1_000 * round, 0xb, []) }
    lines.put_line(edit text, 1_000 * round + 300, 0xa, [0x55, setting, u8(7 - round % 8) << 2])
  }

  pack_alone(lines.parse(text))
}

test "blocks are added up" {
  var found = Report()
  found.add(block_with(0x66))
  found.add(block_with(0x77))
  expect found.text(100) == """
    398 frames in 100 bytes, 2.01 bits a frame

    Cycle of 2 polls every 1,000 us, over 398 frames
      2 missed, 0 extra; costs 42 bytes, saves 504
      at         0 us  000A/3
      at       700 us  000B/0

    Type 000A/3, 200 frames
      field                    rule                                 frames  exceptions       costs       saves
      byte 0                   constant 0x55                           200           0          10          22
      byte 1                   constant for a block at a time          200           0          10          21
      byte 2 bits 2-4          counter 0..7, step -1                   200           0          14          96

    Type 000B/0, 198 frames

    """
}

expect Report().text(12) == "0 frames in 12 bytes\n\nNo polling cycle paid for itself.\n"

fn cycle_lines(found: Report) -> List<Text> {
  found.text(0).lines().filter(line => line.starts_with("Cycle")).map(line => copy line)
}

test "a bus that slows down is listed at both speeds" {
  var found = Report()
  for gap in [500, 2_500, 500] {
    found.add(pack_alone(recording_of(polls_of([(1, gap), (2, gap)], 100))))
  }

  expect cycle_lines(found) == [
    "Cycle of 2 polls every 1,000 us, over 400 frames",
    "Cycle of 2 polls every 5,000 us, over 200 frames",
  ]
}

// Two or three rounds of the same types, with a rest after the last, or one round.
fn draw_cycle(edit rng: random.Rng) -> List<(u16, Int)> {
  round: List<(u16, Int)> = [(1, 1_000 * rng.between(1, 2)), (2, 1_000 * rng.between(1, 2))]
  var cycle = round.repeat(rng.between(1, 3))
  cycle[0].1 += 4_000
  cycle
}

test "blocks are listed together just when their buses have the same spacing" (seed: Int) {
  var rng = random.new(seed), found = Report(), frames = Map<List<(u16, Int)>, Int>()
  for _ in 0..6 {
    cycle = draw_cycle(edit rng)
    polls = polls_of(cycle, 100)[rng.below(cycle.size)..]
      .map(poll => Poll { ..poll, time: poll.time + rng.below(8) })
    found.add(pack_alone(recording_of(polls)))
    frames.get_or_insert(cycle, 0) += polls.size
  }

  listed = cycle_lines(found)
  expect listed.size == frames.size
  for i, entry in frames.entry_list() {
    words = listed[i].replace(",", "").words().map(word => word.to_int() else 0)
    expect words[2] == entry.key.size and words[8] == entry.value
    expect (words[5] - entry.key.sum(((_, gap)) => gap)).abs() < 8
  }
}

// The period that's listed for a steady bus, if its logger's clock only moves once in `tick` us.
fn period_on_coarse_clock(size: Size, gap: Int, tick: Int) -> Int? {
  polls = polls_of(List.filled_by(size, id => (u16(id), gap)), 1_000)
  var found = Report()
  found.add(pack_alone(recording_of(rounded_down(polls, tick))))

  [line] = cycle_lines(found) else return none
  words = line.replace(",", "").words().map(word => word.to_int() else 0)
  words[5] * size / words[2]
}

test "times in whole milliseconds still give the bus's period" {
  expect period_on_coarse_clock(10, 237, 1_000) is some(period) and (period - 2_370).abs() < 48
}

test "on any clock, the listed period is off by no more than a third of a tick" (seed: Int) {
  var rng = random.new(seed)
  (size, gap, tick) = (rng.between(8, 20), rng.between(150, 900), [10, 100, 1_000][rng.below(3)])
  period = size * gap

  // A cycle needn't pay on such a clock.
  listed = period_on_coarse_clock(size, gap, tick) else return
  expect (listed - period).abs() <= tick / 3 + period / 50
}

test "the blocks of a steady bus with rounded times are listed as one cycle" (seed: Int) {
  set_time_limit(120s)
  var rng = random.new(seed), found = Report()
  (lap, tick) = (rng.between(2, 6), [10, 100, 1_000][rng.below(3)])
  period = 3 * tick + [0, 1, tick / 2, rng.below(5 * tick)][rng.below(4)]
  all = evenly_polled(lap, rng.between(1, period / lap), period, 1_100 + rng.between(10, 60))
  polls = rounded_down(with_timeout(all, 1_050 * lap, rng.below(tick)), tick)
  var covered = 0
  for part in [polls[..1_000 * lap], polls[1_000 * lap..1_100 * lap], polls[1_100 * lap..]] {
    packed = pack_alone(recording_of(part))
    found.add(packed)

    // A cycle needn't pay in the short last block.
    if part.size > 60 * lap or not packed.timeline.slots.is_empty() { covered += part.size }
  }

  [line] = cycle_lines(found) else panic("listed as {cycle_lines(found)}")
  words = line.replace(",", "").words().map(word => word.to_int() else 0)
  expect words[2] == lap and 1_000 * (words[5] - period).abs() <= period and words[8] == covered
  expect found.text(0).contains("\n  1 missed, 0 extra;")
}

test "a rounded bus that slows down by less than a tick is listed at both speeds" {
  var found = Report()
  for period in [3_417, 3_617] {
    found.add(pack_alone(recording_of(rounded_down(evenly_polled(5, 450, period, 1_000), 1_000))))
  }

  expect cycle_lines(found) == [
    "Cycle of 5 polls every 3,417 us, over 5,000 frames",
    "Cycle of 5 polls every 3,617 us, over 5,000 frames",
  ]
}
