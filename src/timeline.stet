// Codes which type of frame came when, as departures from the polling cycle.
//
//   the number of slots, which is 0 if no cycle paid for itself
//   if there are any: each one's type and gap, how the clock tracks, and each frame's step
//   the extra frames' types, and their times since the frame before
//   for each type that filled a slot: how far each such frame was from its predicted time
import ./bus_clock { BusClock, Tracking, max_smoothing, max_tolerance }
import ./cycles { Cycle, Slot }
import ./departures
import ./recording { Recording, Time }
import ./schedule { Schedule, Step }
import ./wire { Malformed }

const all_bits = u64.max_value()

// How many frames each way of tracking the clock is tried on.
const trial_size = 8_192

// `spared` is the size that the timeline would have with no cycle.
pub data Timeline {
  slots: List<Slot>,
  missed_polls: i128,
  extra_frames: Int,
  bytes: List<u8>,
  spared: Int = 0,
}

pub fn discover(frames: Recording) -> Timeline {
  without_cycle = encode(Cycle {}, frames)
  cycle = best_cycle(frames) else return without_cycle
  keep_if_it_pays(
    Timeline { ..encode(cycle, frames), spared: without_cycle.bytes.size },
    without_cycle,
  )
}

fn keep_if_it_pays(take with_cycle: Timeline, take without: Timeline) -> Timeline {
  claim result == old without or result.bytes.size < (old without).bytes.size

  if with_cycle.bytes.size < without.bytes.size { with_cycle } else { without }
}

fn best_cycle(frames: Recording) -> Cycle? {
  var best: Cycle? = none, fewest_bits = Int.max_value()
  for cycle in cycles.candidates(frames) {
    fewest_bits = estimate_bits(cycle, frames, fewest_bits) catch _ { continue }
    best = cycle
  }

  best
}

// Roughly what it takes to describe a slot, and to code a frame that's out of turn.
const slot_bits = 24
const step_bits = 12

data OverBudget {}

fn estimate_bits(cycle: Cycle, frames: Recording, budget: Int) -> Int fails OverBudget {
  var bits = slot_bits * cycle.slots.size, last_filled = u64(0)
  schedule.align(cycle, frames, (at, step, wait) => {
    time = u64(frames.times[at])
    bits += departures.between(last_filled +% wait, time, all_bits).bit_width()
    if step != :skip(0) { bits += step_bits }
    if step != :extra { last_filled = time }
    if bits >= budget { fail OverBudget {} }
  })

  bits
}

// A step's code is 0 if the frame is next in turn.
const extra_code: u64 = 1

fn code_of(step: Step) -> u64 {
  claim step_of(result) == step

  match step {
    :skip(0) => 0
    :extra => extra_code
    :skip(count) => u64(count) + 1
  }
}

fn step_of(code: u64) -> Step? {
  if code == 0 { return :skip(0) }
  if code == extra_code { :extra } else { :skip(try Size.of(code - 1)) }
}

// Each frame's step, and for one that fills a slot, how long after the last such frame it's due.
data Walk { codes: List<u64>, waits: List<u64> }

fn encode(cycle: Cycle, frames: Recording) -> Timeline {
  slots = cycle.slots
  var walk = Walk { codes: [], waits: [] }, missed_polls = i128(0)
  var extra_types = List<u64>(), extra_delays = List<u64>()
  schedule.align(cycle, frames, (at, step, wait) => {
    walk.waits.push(wait)
    walk.codes.push(code_of(step))
    if step is :skip(count) {
      // The first step only says where in the cycle the block begins.
      if at > extra_types.size { missed_polls += count }
    } else {
      extra_types.push(frames.order[at])
      extra_delays.push(
        departures.between(time_before(at, frames.times), u64(frames.times[at]), all_bits)
      )
    }
  })

  var out = List<u8>(), tracking = Tracking {}
  wire.put_number(edit out, slots.size)
  if not slots.is_empty() {
    for slot in slots {
      wire.put_number(edit out, slot.index)
      wire.put_number(edit out, slot.gap)
    }

    tracking = best_tracking(walk, frames)
    wire.put_number(edit out, tracking.tolerance)
    wire.put_number(edit out, tracking.smoothing)
    wire.put_bytes(edit out, departures.encode(walk.codes))
  }

  wire.put_bytes(edit out, departures.encode(extra_types))
  wire.put_bytes(edit out, departures.encode(extra_delays))
  out.extend(encode_lateness(walk, frames, frames.times.size, tracking))
  Timeline { slots, missed_polls, extra_frames: extra_types.size, bytes: out }
}

fn time_before(at: Int, times: [Time]) -> u64 {
  if at == 0 { 0 } else { u64(times[at - 1]) }
}

// Codes the times of those of the first `count` frames that fill a slot. Each type has a series of
// its own, since a controller's requests jitter less than a device's replies.
fn encode_lateness(walk: Walk, frames: Recording, count: Size, tracking: Tracking) -> List<u8> {
  var clock = BusClock(tracking), by_type = List.filled(frames.tables.size, List<u64>())
  for at in 0..count {
    if walk.codes[at] == extra_code { continue }
    time = u64(frames.times[at])
    by_type[frames.order[at]].push(
      departures.between(clock.advance(walk.waits[at]), time, all_bits)
    )
    clock.observe(time)
  }

  var out = List<u8>()
  for series in by_type {
    if not series.is_empty() { wire.put_bytes(edit out, departures.encode(series)) }
  }

  out
}

fn best_tracking(walk: Walk, frames: Recording) -> Tracking {
  count = min(frames.times.size, trial_size)
  var errors: List<Int> = [0]
  for at in 1..count {
    if walk.codes[at] == 0 and walk.codes[at - 1] != extra_code {
      gap = cycles.gap_between(frames.times[at - 1], frames.times[at])
      errors.push((gap - Int(walk.waits[at])).abs())
    }
  }

  // Jitter is whatever is within twice the error that 98% of the gaps stay under.
  errors.sort_by_int(error => error)
  tolerance = 2 * errors[errors.size * 98 / 100]
  choices =
    [0, max_smoothing / 2, max_smoothing].map(smoothing => Tracking { tolerance, smoothing })
  choices.min_by(tracking => encode_lateness(walk, frames, count, tracking).size)
    else panic("there are three choices")
}

pub data Decoded { order: List<u32>, times: List<Time> }

pub fn read(edit input: wire.Reader, type_count: Size, count: Size) -> Decoded fails Malformed {
  var slots = List<Slot>(), tracking = Tracking {}
  for _ in 0..input.number(count) {
    index = u32(input.number(type_count - 1))
    slots.push(Slot { index, gap: input.number(cycles.max_gap) })
  }

  codes = if slots.is_empty() {
    List.filled(count, extra_code)
  } else {
    tracking.tolerance = input.number(max_tolerance)
    tracking.smoothing = input.number(max_smoothing)
    departures.decode(input.bytes(), count)
  }

  (order, walk) = read_order(edit input, slots, codes, type_count)
  times = read_times(edit input, order, walk, tracking, type_count)
  Decoded { order, times }
}

fn read_order(
  edit input: wire.Reader,
  slots: [Slot],
  take codes: List<u64>,
  type_count: Size,
) -> (List<u32>, Walk) fails Malformed {
  var extra_types = Series.read(edit input, codes.count(code => code == extra_code))
  var order = List.filled(codes.size, u32(0)), waits = List.filled(codes.size, u64(0))
  var position = Schedule(slots)
  for at, code in codes {
    match step_of(code) else fail Malformed {} {
      :skip(count) => (order[at], waits[at]) = position.advance(count)
      :extra => {
        index = extra_types.next()
        if index >= u64(type_count) { fail Malformed {} }
        order[at] = u32(index)
      }
    }
  }

  (order, Walk { codes, waits })
}

fn read_times(
  edit input: wire.Reader,
  order: [u32],
  walk: Walk,
  tracking: Tracking,
  type_count: Size,
) -> List<Time> fails Malformed {
  var filled = List.filled(type_count, 0)
  for at, index in order { filled[index] += Int(walk.codes[at] != extra_code) }

  var extra_delays = Series.read(edit input, order.size - filled.sum())
  var lateness =
    filled.map(count => if count > 0 { Series.read(edit input, count) } else { Series {} })
  var times = List<Time>.filled(order.size, 0), clock = BusClock(tracking), time = u64(0)
  for at, index in order {
    if walk.codes[at] == extra_code {
      time = departures.apply(time, extra_delays.next(), all_bits)
    } else {
      time = departures.apply(clock.advance(walk.waits[at]), lateness[index].next(), all_bits)
      clock.observe(time)
    }

    times[at] = Time.of(time) else fail Malformed {}
  }

  times
}

// Decoded departures, to be used in order.
type Series { items: List<u64> = [], used: Size = 0 }

fn Series.read(edit input: wire.Reader, count: Size) -> Series fails Malformed {
  Series { items: departures.decode(input.bytes(), count) }
}

inline fn Series.next(edit self) -> u64 {
  @used += 1
  @items[@used - 1]
}
