import random
import ./fields { ByteOrder }
import ./helpers {
  Poll, bytes_of, evenly_polled, pack_alone, polled, polls_of, recording_of, sealed, troubled_text,
  with_extra,
}
import ./lines
import ./rules { Checksum, Rule }
import ./selection { Ids }

// What's printed for a recording with these blocks.
fn faults_in(blocks: [Recording], query: Query = Query {}) -> List<Text> {
  var printer = Printer(query.selection), text = List<u8>()
  for frames in blocks {
    found = find(block.read(pack_alone(frames).bytes), query)
    printer.print(found, piece => text.extend(piece))
  }

  text.utf8_lossy().lines().map(line => copy line)
}

fn noise(poll: Int) -> Int { poll * poll * poll % 251 }

test "a wrong check is a fault even in a block's first frame" {
  frames = polled(100, poll => {
    (first, second) = (noise(poll), noise(poll + 100))
    [first, second, first + second + Int(poll == 0 or poll == 99)]
  })

  expect faults_in([frames]) == [
    "1 0 00AB/3 check byte 2 is 11, expected 10",
    "100 99000 00AB/3 check byte 2 is 84, expected 83",
  ]
}

test "a counter's first value in each block is no fault, and lines are numbered on" {
  frames = polled(100, poll => [(50 + poll + Int(poll >= 70)) % 15])
  expect faults_in([frames, frames]) == [
    "71 70000 00AB/1 counter byte 0 is 1, expected 0",
    "171 70000 00AB/1 counter byte 0 is 1, expected 0",
  ]
}

test "a frame's counters go in the list's order, with no commas in their numbers" {
  frames = polled(600, poll => {
    count = poll + Int(poll >= 500)
    [-16 * count, 0xfe00 + count, (0xfe00 + count) >> 8, 3 * count]
  })

  expect faults_in([frames]) == [
    "501 500000 00AB/4 counter byte 0 bits 4-7 is 11, expected 12",
    "501 500000 00AB/4 counter bytes 1-2 LE is 65525, expected 65524",
    "501 500000 00AB/4 counter byte 3 is 223, expected 220",
  ]
}

test "a constant or a reading that changes is no fault" {
  expect faults_in([polled(300, poll => [0x55 + Int(poll == 9), 0, 100 + poll / 30])]) == []
}

test "a quiet device's garbled frames are its only faults, with or without a counter" {
  has_counter = each(false, true)
  frames = polled(2_000, j => {
    var payload = sealed([if has_counter { j } else { 7 }, 20 + j / 200, 3, 4, 5, 6, 7], :sum, 0)
    if j % 500 == 250 { payload[2 + j / 500] ^= 16 }
    payload
  })

  expect faults_in([frames]).map(line => line.words().list()[..6].join(" "))
    == [250, 750, 1_250, 1_750].map(j => "{j + 1} {1_000 * j} 00AB/8 check byte 7")
}

test "a reading isn't taken for the negated sum over it and a counter" {
  expect faults_in([polled(100, j => sealed([j, 0xd3 + j / 30, 0x56], :negated_sum, 0))]) == []
}

// One reading changes nine times, all through the block or within a short stretch of it. Four
// frames have a flipped bit, anywhere but in the counter.
fn expect_just_garbled_frames(seed: Int, checksum: Checksum, has_counter: Bool) {
  var rng = random.new(seed)
  var covered = List.filled_by(rng.between(3, 9), _ => rng.between(1, 255))
  (reading, start) = (rng.between(1, covered.size - 1), u8(rng.below(2) * rng.below(256)))
  (spacing, garbled) = ([6, 100][rng.below(2)], [151, 351, 551, 751])
  payloads = List.filled_by(1_000, j => {
    if has_counter { covered[0] = j % 256 }
    if j % spacing == 0 and 1 <= j / spacing <= 9 {
      covered[reading] = (covered[reading] + rng.between(1, 3)) % 256
    }

    var payload = sealed(covered, checksum, start)
    if garbled.has(j) { payload[rng.between(1, covered.size)] ^= 1 << rng.below(8) }
    payload
  })

  // If the other bytes cancel out, the check only repeats the reading.
  is_copy = not has_counter and payloads.count(bytes => bytes.last() != bytes[reading]) <= 4
  printed = faults_in([polled(payloads.size, j => payloads[j])])
  expected = garbled.map(j => "{j + 1} {1_000 * j} 00AB/{covered.size + 1} check")
  expect printed.map(line => line.words().list()[..4].join(" "))
    == if is_copy { [] } else { expected }
}

test "under any check, a quiet device's faults are just its garbled frames" (
  seed: Int,
  checksum: Checksum,
  has_counter: Bool,
) {
  expect_just_garbled_frames(seed, checksum, has_counter)
}

test "a lone counter has no faults, though its bytes resemble a sum or count the other way" {
  (step, count) = each((4_335, 300), (4_097, 629))
  expect faults_in([polled(count, j => bytes_of(step * j, 3, :little))]) == []
}

test "a signed reading near zero has no faults" {
  expect faults_in([polled(2_000, j => bytes_of(j * j % 601 - 300, 4, :little))]) == []
}

test "floats with one decimal, and two sensors that usually agree, have no faults" {
  expect faults_in([polled(2_000, j => bytes_of(Int((F64(noise(j)) / 10.0).bits()), 8, :big))])
    == []
  expect faults_in([polled(2_000, j => [noise(j), noise(j) + Int(j % 13 == 0)])]) == []
}

type Lookalike = signed | float | twins

test "signed numbers, floats and twin sensors only get check faults where a copy is worse" (
  seed: Int,
  kind: Lookalike,
  order: ByteOrder,
) {
  var rng = random.new(seed)
  (size, reach) = ([2, 3, 4, 8][rng.below(4)], rng.between(2, 1 << rng.between(2, 12)))
  payloads = List.filled_by(rng.between(200, 1_500), _ => {
    reading = rng.between(-reach, reach)
    match kind {
      :signed => bytes_of(reading, size, order)
      :float => bytes_of(Int.wrap((F64(reading) / 10.0).bits()), 8, order)
      :twins => bytes_of(reading, 2, order) + bytes_of(reading + Int(rng.below(10) == 0), 2, order)
    }
  })

  printed = faults_in([polled(payloads.size, poll => payloads[poll])])
  for at in 0..payloads[0].size {
    wrong = printed.count(line => line.contains(" check byte {at} "))
    expect wrong == 0 or payloads[0].size.all_below(other => {
      other == at or wrong < payloads.count(payload => payload[at] != payload[other])
    })
  }
}

// Types 0100, 0101 and 0102 are polled 100 us apart, in 100 laps of 1,000 us.
const steady: List<Poll> = evenly_polled(3, 100, 1_000, 100)

fn without(polls: [Poll], id: u16, from: Time, to: Time) -> List<Poll> {
  polls.filter(poll => poll.id != id or not (from <= poll.time < to))
}

test "a device that dies has one line in each block that still polls it" {
  frames = recording_of(without(steady, 0x101, 90_000, 100_000))
  expect faults_in([frames, frames]) == ["272 90200 0101/0 missed 10", "562 90200 0101/0 missed 10"]
}

test "a pause is shared among the types, by identifier and not by slot" {
  polls = polls_of([(3, 700), (1, 100), (3, 100), (2, 100)], 100)
  expect faults_in([recording_of(polls[..201] + polls[210..])])
    == ["202 1052900 0001/0 missed 3", "202 1052900 0002/0 missed 2", "202 1052900 0003/0 missed 4"]
}

test "a miss passes over an extra frame, and any frame of its own type ends its line" {
  missing = without(steady, 0x101, 50_000, 54_000)
  polls = with_extra(with_extra(missing, 50_150, 0x7f0), 51_600, 0x101)
  expect faults_in([recording_of(polls)]) == [
    "152 50150 07F0/0 extra",
    "153 50200 0101/0 missed 2",
    "156 51600 0101/0 extra",
    "158 52200 0101/0 missed 2",
  ]
}

test "a frame just before its own poll is an extra, and no other device misses one" {
  polls = with_extra(evenly_polled(5, 2_000, 10_000, 200), 1_003_500, 0x102)
  expect faults_in([recording_of(polls)]) == ["503 1003500 0102/0 extra"]
}

test "a repeat of a type that's polled twice a lap is an extra, and no device misses a poll" {
  polls = polls_of([(0x100, 5_000), (0x110, 1_000), (0x100, 4_000)], 300)
    .map(poll => Poll { ..poll, time: poll.time - 1_005_000 })
  expect faults_in([recording_of(with_extra(polls, 1_505_300, 0x100))])
    == ["454 1505300 0100/0 extra"]
}

test "silences from an earlier block take their places among a frame's other faults" {
  earlier = recording_of([Poll { time: 49_000, id: 0x200 }, Poll { time: 49_000, id: 0x0ff }])
  later = recording_of(without(steady, 0x101, 50_000, 51_000))
  expect faults_in([earlier, later], Query { silence: 1_099 }) == [
    "154 50200 00FF/0 silent since 49000",
    "154 50200 0101/0 silent since 49100",
    "154 50200 0200/0 silent since 49000",
    "154 50200 0101/0 missed 1",
  ]
}

test "a block with no cycle has no extra frames" {
  expect faults_in([lines.parse("5 0001\n900 0002\n7 0003\n")]) == []
}

// Devices at several rates, with counters and sums. Polls are missed, garbled, repeated and held
// up, and the clock may be rounded or set back.
fn troubled_bus(edit rng: random.Rng) -> Recording {
  rates = List.filled_by(rng.between(1, 5), _ => rng.between(1, 3))
  (one_in, tick) = (1 << rng.between(3, 8), [1, 1, 100][rng.below(3)])
  var text = List<u8>(), time = 1_000_000
  for lap in 0..rng.below(120) {
    for id, rate in rates {
      time += 317
      if lap % rate != 0 or rng.below(one_in) == 0 { continue }
      if rng.below(4 * one_in) == 0 {
        time = max(0, time + [450, -90_000, 317 * rates.size * 6_000][rng.below(3)])
      }

      var payload: List<u8> = [u8(lap / rate), u8(rng.below(256))]
      payload.push(payload[0] +% payload[1])
      if rng.below(one_in) == 0 { payload[rng.below(3)] ^= 4 }
      for _ in 0..=Int(rng.below(one_in) == 0) {
        lines.put_line(edit text, time / tick * tick, u16(id), payload)
      }
    }
  }

  lines.parse(text)
}

test "the faults add up to the list" (seed: Int) {
  var rng = random.new(seed), listed = Map<Text, i128>(), printed = Map<Text, i128>()
  frames = troubled_bus(edit rng)
  packed = pack_alone(frames)
  if not packed.timeline.slots.is_empty() {
    listed["missed"] = packed.timeline.missed_polls
    listed["extra"] = packed.timeline.extra_frames
  }

  for found in packed.types {
    for kept in found.rules {
      Rule { field, pattern } = kept.column.rule
      if pattern is :slow | :constant(_) | :copy_of(_) { continue }
      kind = if pattern is :check(_) { "check" } else { "counter" }
      listed["{type_name(found.frame_type)} {kind} {field_name(field)}"] = kept.column.exceptions
    }
  }

  for line in faults_in([frames]) {
    words = line.words().list()
    name = if words.size <= 5 { copy words[3] } else { words[2..words.size - 4].join(" ") }
    printed.get_or_insert(name, 0) += if name == "missed" { words[4].to_int() else 0 } else { 1 }
  }

  listed.retain((_, count) => count > 0)
  expect printed == listed
}

test "a selection of faults is the matching lines of them all" (seed: Int) {
  var rng = random.new(seed)
  blocks = [troubled_bus(edit rng), troubled_bus(edit rng)]
  silence = rng.below(8_000)
  all = faults_in(blocks, Query { silence })
  times = all.map(line => line.words().get(1)?.to_int() else panic("it has a time")).sorted()
  from = rng.choice(times) else return
  to = rng.choice(times.filter(time => time >= from)) else from
  id = u16(rng.below(3))
  selection = Selection { from, to, ids: Ids { all: Set.of([id]) } }
  expect faults_in(blocks, Query { selection, silence }) == all.filter(line => {
    words = line.words().list()
    from <= (words[1].to_int() else -1) <= to and words[2].starts_with("000{id}/")
  })
}

// Someone could give a damaged block the right checksum.
test "a damaged block that still decodes has its faults printed, and never panics" {
  packed = pack_alone(lines.parse(troubled_text.lines()[..200].join("\n"))).bytes
  for at in 0..packed.size {
    for change in [0x01, 0x02, 0x04, 0x08, 0x10, 0x20, 0x40, 0x80, 0xff] {
      var damaged = copy packed, printer = Printer(Selection {}), printed = 0
      damaged[at] ^= u8(change)
      found = find(block.read(damaged) catch _ { continue }, Query { silence: 20_000 })
      printer.print(found, piece => { printed += piece.count(byte => byte == '\n') })
      expect printed == found.faults.size
    }
  }
}
