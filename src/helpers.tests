import ./block { Packed }
import ./fields { ByteOrder, Field }
import ./lines
import ./meter { Constants }
import ./recording { FrameType, Recording, Table, Time }
import ./rules { Checksum, Counter, Rule }

// A table whose rows are the payloads that `payload` gives for 0..count.
pub fn table_of(count: Size, payload: fn(Int) -> List<Int>) -> Table {
  var bytes = List<u8>()
  for row in 0..count { bytes.extend(payload(row).map(number => u8.wrap(number))) }
  Table.of_rows(FrameType { id: 1, size: bytes.size / count }, count, bytes)
}

pub data Poll { time: Time, id: u16 }

// Laps of a cycle, which is given as each slot's identifier and the gap before it.
pub fn polls_of(cycle: [(u16, Int)], laps: Size) -> List<Poll> {
  var polls = List<Poll>(), time = 1_000_000
  for _ in 0..laps {
    for (id, gap) in cycle {
      time += gap
      polls.push(Poll { time, id })
    }
  }

  polls
}

// Laps of a bus that polls types from 0100 up, `gap` apart, once in each `period`.
pub fn evenly_polled(types: Size, gap: Int, period: Int, laps: Size) -> List<Poll> {
  List.filled_by(laps * types, i => Poll {
    time: i / types * period + i % types * gap,
    id: u16(0x100 + i % types),
  })
}

// The controller waits for the reply that doesn't come, and then carries on.
pub fn with_timeout(polls: [Poll], at: Int, wait: Int) -> List<Poll> {
  polls[..at] + polls[at + 1..].map(poll => Poll { ..poll, time: poll.time + wait })
}

// The extra frame goes before any polls that have its time, unless it's to come last.
pub fn with_extra(polls: [Poll], time: Time, id: u16, comes_last: Bool = false) -> List<Poll> {
  at = polls.partition_point(poll => poll.time < time or (comes_last and poll.time == time))
  polls[..at] + [Poll { time, id }] + polls[at..]
}

// As they're logged by a clock that only moves once in `tick` us.
pub fn rounded_down(polls: [Poll], tick: Int) -> List<Poll> {
  polls.map(poll => Poll { ..poll, time: poll.time / tick * tick })
}

pub fn recording_of(polls: [Poll]) -> Recording {
  var text = List<u8>()
  for poll in polls { lines.put_line(edit text, poll.time, poll.id, []) }
  lines.parse(text)
}

// Type 00AB is polled every 1,000 us, and answers all but the `missed` polls.
pub fn polled(polls: Size, payload: fn(Int) -> List<Int>, missed: [Int] = []) -> Recording {
  var text = List<u8>()
  for poll in 0..polls {
    if missed.has(poll) { continue }
    lines.put_line(edit text, 1_000 * poll, 0xab, payload(poll).map(number => u8.wrap(number)))
  }

  lines.parse(text)
}

pub fn pack_alone(frames: Recording) -> Packed {
  var known = Constants()
  block.pack(frames, lines.fingerprint_of(frames), edit known)
}

// The lowest bytes of a number.
pub fn bytes_of(number: Int, size: Size, order: ByteOrder) -> List<Int> {
  bytes = List.filled_by(size, place => (number >> (8 * place)) & 0xff)
  if order is :little { bytes } else { bytes.reversed() }
}

// The payload, and then its check byte.
pub fn sealed(payload: [Int], checksum: Checksum, seed: u8) -> List<Int> {
  var total = seed
  for byte in payload { total = checksum.add(total, u8.wrap(byte)) }
  payload + [Int(total)]
}

pub fn counting(field: Field, step: u32, low: u32, high: u32) -> Rule {
  Rule { field, pattern: :counter(Counter { step, low, high }) }
}

// It's in milliseconds, with a missed poll, an extra frame, a stray time and a torn last line.
pub const rounded_text: [u8] = embed "../test/golden/rounded.txt"

// It has each kind of fault, a clock that's set back, and a torn last line.
pub const troubled_text: [u8] = embed "../test/golden/troubled.txt"
