// Codes which type of frame came when, as departures from the polling cycle.
//
//   the number of slots, which is 0 if no cycle paid for itself
//   if there are any: each one's type and gap, how the clock tracks, and each frame's placement
//   the extra frames' types, and their times since the frame before
//   for each type that filled a slot: how far each such frame was from its predicted time
//   only if the clock has a tick, in which those times are counted: how far past one each frame is
import sorted/numbers
import ./bus_clock { BusClock, Tick, Tracking, max_smoothing, max_tolerance, ticks }
import ./cycles { Cycle, Slot }
import ./departures { Coded }
import ./gap_samples { max_short_gap }
import ./missed_polls
import ./placements { extra_code, placement_of }
import ./recording { Recording, Table, Time }
import ./schedule { each_stretch, max_stretch }
import ./series { Cursor, Series, escape }
import ./wire { Malformed }

const all_bits = u64.max_value()

// The tick's place in `ticks` shares a number with the smoothing, as its higher digit in this base.
// So blocks from before there were ticks still read the same.
const smoothings = max_smoothing + 1

// How many frames each way of tracking the clock is tried on.
const trial_size = 8_192

// `spared` is the size that the timeline would have with no cycle.
pub data Timeline {
  slots: List<Slot>,
  missed_polls: i128,
  extra_frames: Int,
  bytes: List<u8>,
  spared: Int = 0,
  spacing: List<Int> = [],
  tick: Tick = 1,
}

// `codes` has each frame's placement in the cycle.
pub fn encode_cycle(cycle: Cycle, codes: Series, frames: Recording) -> Timeline {
  Timeline { ..encode(cycle.slots, codes, frames, cycle.tick), spacing: cycle.spacing }
}

// Every frame is then an extra.
pub simd fn encode_without_cycle(frames: Recording, gaps: [i32]) -> Timeline {
  (order, times) = (frames.order[..], frames.times[..])
  var out = List<u8>()
  wire.put_number(edit out, 0)
  wire.put_bytes(edit out, departures.encode(Series.of(order.size, at => order[at])))

  // A short gap's departure is twice the gap.
  var small = gaps.map(gap => u8.wrap(min(gap, 127) * 2 + i32(gap > 127)))
  if times.first() == 0 { small[0] = 0 }
  delays = departures.encode_with(small, escape - 1, at => {
    if gaps[at] <= max_short_gap { return 2 * u64(gaps[at]) }
    delay_before(at, times)
  })

  wire.put_bytes(edit out, delays)
  Timeline { slots: [], missed_polls: 0, extra_frames: order.size, bytes: out }
}

inline fn delay_before(at: Int, times: [Time]) -> u64 {
  departures.between(if at == 0 { 0 } else { u64(times[at - 1]) }, u64(times[at]), all_bits)
}

simd fn encode(slots: [Slot], codes: Series, frames: Recording, tick: Tick = 1) -> Timeline {
  in_ticks: List<Time> = if tick == 1 { [] } else { frames.times.map(time => time / tick) }
  times = if tick == 1 { frames.times[..] } else { in_ticks[..] }
  var extra_types = Series {}, extra_delays = Series {}
  codes.each_nonzero((at, code) => {
    if code == extra_code {
      extra_types.push(frames.order[at])
      extra_delays.push(delay_before(at, times))
    }
  })

  var out = List<u8>()
  wire.put_number(edit out, slots.size)
  for slot in slots {
    wire.put_number(edit out, slot.index)
    wire.put_number(edit out, slot.gap)
  }

  tracking = best_tracking(slots, codes, frames.tables, times, tick)
  scale = ticks.find(tick) else panic("the format has no other ticks")
  wire.put_number(edit out, tracking.tolerance)
  wire.put_number(edit out, scale * smoothings + tracking.smoothing)
  for series in [codes, extra_types, extra_delays] {
    wire.put_bytes(edit out, departures.encode(series))
  }

  out.extend(encode_lateness(slots, codes, frames.tables, times, tracking))
  if tick > 1 {
    remainders = Series.of(times.size, at => u32(frames.times[at] - times[at] * tick))
    wire.put_bytes(edit out, departures.encode(remainders))
  }

  missed = missed_polls.total(slots, codes, frames.times)
  Timeline { slots, missed_polls: missed, extra_frames: extra_types.small.size, bytes: out, tick }
}

// Codes those of the first frames' times, in ticks, that fill a slot. Each type has a series of its
// own, since a controller's requests jitter less than a device's replies.
simd fn encode_lateness(
  slots: [Slot],
  codes: Series,
  tables: [Table],
  times: [Time],
  tracking: Tracking,
) -> List<u8> {
  var clock = BusClock(tracking)
  var by_type = tables.map(rows => Cursor(Series.zeros(min(times.size, rows.count))))
  each_stretch(slots, codes, times.size, (at, skipped_time, filled) => {
    _ = clock.advance(skipped_time)
    clock = put_stretch(clock, filled, times[at..at + filled.size], edit by_type)
  })

  var out = List<u8>()
  for cursor in take by_type {
    series = cursor.finish()
    if not series.small.is_empty() { wire.put_bytes(edit out, departures.encode(series)) }
  }

  out
}

// The clock once it has seen so many of a stretch's frames.
spec fn clock_after(start: BusClock, slots: [Slot], times: [Time], count: Int) -> BusClock {
  if not (0 < count <= min(slots.size, times.size)) { return start }
  var clock = clock_after(start, slots, times, count - 1)
  _ = clock.advance(u64(slots[count - 1].gap))
  clock.observe(u64(times[count - 1]))
  clock
}

spec fn lateness_at(start: BusClock, slots: [Slot], times: [Time], i: Int) -> u64 {
  if not (0 <= i < min(slots.size, times.size)) { return 0 }
  var clock = clock_after(start, slots, times, i)
  predicted = clock.advance(u64(slots[i].gap))
  departures.between(predicted, u64(times[i]), all_bits)
}

spec fn times_polled(slots: [Slot], count: Int, index: Int) -> Int {
  slots[..count.clamp(0, slots.size)].count(slot => slot.index == index)
}

// Whether each type's series has the lateness of its frames among the first `count`, in order from
// where its cursor in `from` is.
spec fn have_lateness(
  by_type: [Cursor],
  from: [Cursor],
  start: BusClock,
  slots: [Slot],
  times: [Time],
  count: Int,
) -> Bool {
  from.size == by_type.size and count <= slots.size and every i in 0..count {
    index = slots[i].index
    index < from.size
      and by_type[index].has(
        from[index].at + times_polled(slots, i, index),
        lateness_at(start, slots, times, i),
      )
  }
}

// Each branch gets its own copy of the loop, so that exact times don't pay for the tick.
simd fn put_stretch(
  clock: BusClock,
  slots: [Slot],
  times: [Time],
  edit by_type: [Cursor],
) -> BusClock {
  if clock.has_tick() { return put_lateness(clock, slots, times, edit by_type) }
  put_lateness(clock, slots, times, edit by_type)
}

inline fn put_lateness(
  start: BusClock,
  slots: [Slot],
  times: [Time],
  edit by_type: [Cursor],
) -> BusClock {
  spec are_ready = every cursor in old by_type { cursor.is_writing() }
  require times.size == slots.size
  claim result == clock_after(start, slots, times, slots.size)
  claim if are_ready {
    have_lateness(by_type, old by_type, start, slots, times, slots.size)
  }

  var clock = start
  for i, slot in slots {
    invariant clock == clock_after(start, slots, times, i) and by_type.size == old by_type.size
    invariant if are_ready {
      every index, cursor in by_type {
        cursor.is_writing() and cursor.at == (old by_type)[index].at + times_polled(slots, i, index)
      }
    }

    invariant if are_ready { have_lateness(by_type, old by_type, start, slots, times, i) }

    prove every earlier in 0..i {
      times_polled(slots, earlier, slots[earlier].index)
        < times_polled(slots, i, slots[earlier].index)
    }

    time = u64(times[i])
    by_type[slot.index].put(departures.between(clock.advance(u64(slot.gap)), time, all_bits))
    clock.observe(time)
  }

  clock
}

fn best_tracking(
  slots: [Slot],
  codes: Series,
  tables: [Table],
  times: [Time],
  tick: Tick,
) -> Tracking {
  tried = times.first_items(trial_size)
  var errors: List<Int> = [0]
  each_stretch(slots, codes, tried.size, (start, _, filled) => {
    for i, slot in filled {
      at = start + i
      if at > 0 and codes.small[at] == 0 and codes.small[at - 1] != extra_code {
        errors.push((cycles.gap_between(times[at - 1] * tick, times[at] * tick) - slot.gap).abs())
      }
    }
  })

  // Jitter is whatever is within twice the error that 98% of the gaps stay under. A clock that's
  // less than a tick off has only been misled by the rounding.
  numbers.sort_ints(edit errors)
  tolerance = max(2 * errors[errors.size * 98 / 100], 2 * (tick - 1))
  var choices =
    [0, max_smoothing / 2, max_smoothing].map(smoothing => Tracking { tolerance, smoothing, tick })

  // If the rounding can't be foreseen, it's best to count from the middle of the last frame's tick.
  if tick > 1 { choices.push(Tracking { tick }) }
  choices.min_by(tracking => encode_lateness(slots, codes, tables, tried, tracking).size)
    else panic("there are choices")
}

// A block's cycle, and each frame's placement in it. With no cycle, there are no slots.
pub data Placements { slots: List<Slot>, codes: Series }

// Passes `visit` the types' indexes and the times of some frames at a time. `counts` has the number
// of frames of each type, and no type comes more often than that.
pub fn read(edit input: wire.Reader, counts: [Size], visit: fn([u32], [Time])) -> Placements
    fails Malformed {
  Parts { slots, tracking, codes, extra_types, extra_delays, lateness, remainders } =
    take read_parts(edit input, counts)
  var clock = BusClock(tracking), last_time: Time = 0, extras = 0
  var delays = extra_delays, by_type = lateness, past_tick = Cursor(remainders)
  var order = [u32(0); max_stretch], times: [Time; max_stretch] = [0; max_stretch]
  each_stretch(slots, codes, codes.small.size, (_, skipped_time, filled) => {
    size = max(filled.size, 1)
    if filled.is_empty() {
      departure = delays.next() else panic("each extra has a delay")
      times[0] = Time.of(departures.apply(u64(last_time), departure, all_bits))
        else fail Malformed {}
      order[0] = extra_types[extras]
      extras += 1
    } else {
      _ = clock.advance(skipped_time)
      clock = take_stretch(clock, filled, edit by_type, edit order[..size], edit times[..size])
    }

    last_time = times[size - 1]
    if tracking.tick > 1 {
      to_microseconds(edit times[..size], tracking.tick, edit past_tick)
    }

    visit(order[..size], times[..size])
  })

  Placements { slots, codes }
}

fn to_microseconds(edit times: [Time], tick: Tick, edit remainders: Cursor) fails Malformed {
  for edit time in times {
    remainder = remainders.next() else panic("each frame has a remainder")
    time = Time.of(i128(time) * tick + remainder) else fail Malformed {}
  }
}

// As in `put_stretch`, each branch gets its own copy of the loop.
simd fn take_stretch(
  clock: BusClock,
  slots: [Slot],
  edit by_type: [Cursor],
  edit order: [u32],
  edit times: [Time],
) -> BusClock fails Malformed {
  if clock.has_tick() {
    return take_lateness(clock, slots, edit by_type, edit order, edit times)
  }

  take_lateness(clock, slots, edit by_type, edit order, edit times)
}

inline fn take_lateness(
  start: BusClock,
  slots: [Slot],
  edit by_type: [Cursor],
  edit order: [u32],
  edit times: [Time],
) -> BusClock fails Malformed {
  spec are_ready = every cursor in old by_type { cursor.is_reading() }
  require order.size == slots.size, times.size == slots.size

  // What `put_lateness` wrote gives back the exact times, and leaves the clock as it did.
  claim every sent: List<Time> {
    if are_ready
        and sent.size == slots.size
        and have_lateness(old by_type, old by_type, start, slots, sent, slots.size) {
      succeeds and times == sent and result == clock_after(start, slots, sent, slots.size)
    }
  }

  claim if succeeds {
    every i, slot in slots { order[i] == slot.index }
  }

  var clock = start
  for i, slot in slots {
    invariant every index, cursor in by_type { cursor.series == (old by_type)[index].series }
    invariant if are_ready {
      every index, cursor in by_type {
        cursor.is_reading() and cursor.at == (old by_type)[index].at + times_polled(slots, i, index)
      }
    }

    invariant every sent: List<Time> {
      if are_ready
          and sent.size == slots.size
          and have_lateness(old by_type, old by_type, start, slots, sent, slots.size) {
        clock == clock_after(start, slots, sent, i)
          and every done in 0..i { times[done] == sent[done] }
      }
    }

    predicted = clock.advance(u64(slot.gap))
    prove every sent: List<Time> {
      if are_ready
          and sent.size == slots.size
          and have_lateness(old by_type, old by_type, start, slots, sent, slots.size) {
        slot.index < by_type.size
          and by_type[slot.index].has(by_type[slot.index].at, lateness_at(start, slots, sent, i))
          and departures.apply(predicted, lateness_at(start, slots, sent, i), all_bits) == sent[i]
      }
    } by {
      departures.any_value_comes_back(predicted, u64(sent[i]), all_bits)
    }

    departure = by_type[slot.index].next() else fail Malformed {}
    time = departures.apply(predicted, departure, all_bits)
    clock.observe(time)
    times[i] = Time.of(time) else fail Malformed {}
    order[i] = slot.index
  }

  clock
}

data Parts {
  slots: List<Slot>,
  tracking: Tracking,
  codes: Series,
  extra_types: List<u32>,
  extra_delays: Cursor,
  lateness: List<Cursor>,
  remainders: Series,
}

simd fn read_parts(edit input: wire.Reader, counts: [Size]) -> Parts fails Malformed {
  count: Size = counts.sum(each => Int(each))
  var slots = List<Slot>(), tracking = Tracking {}
  for _ in 0..input.number(count) {
    index = u32(input.number(counts.size - 1))
    slots.push(Slot { index, gap: input.number(cycles.max_gap) })
  }

  codes = if slots.is_empty() {
    Series { small: List.filled(count, u8(extra_code)) }
  } else {
    tracking.tolerance = input.number(max_tolerance)
    both = input.number(ticks.size * smoothings - 1)
    (tracking.tick, tracking.smoothing) = (ticks[both / smoothings], both % smoothings)
    departures.decode(input.bytes(), count)
  }

  if codes.large.any(code => placement_of(code) is none) { fail Malformed {} }

  extra_count = codes.small.count(code => code == extra_code)
  types = departures.decode(input.bytes(), extra_count)
  if types.large.any(index => index >= u64(counts.size)) { fail Malformed {} }
  extra_types = types.words()

  var filling = counts.list()
  for index in extra_types {
    if index >= filling.size or filling[index] == 0 { fail Malformed {} }
    filling[index] -= 1
  }

  extra_delays = Coded { bytes: input.bytes(), count: extra_count }
  var coded = List<Coded>()
  for frames in filling {
    coded.push(Coded { bytes: if frames > 0 { input.bytes() } else { [] }, count: frames })
  }

  coded.push(extra_delays)
  remainders = if tracking.tick > 1 { departures.decode(input.bytes(), count) } else { Series {} }

  var cursors = List<Cursor>()
  for series in take departures.decode_all(coded) { cursors.push(Cursor(series)) }
  Parts {
    slots,
    tracking,
    codes,
    extra_types,
    extra_delays: cursors.remove(counts.size),
    lateness: cursors,
    remainders,
  }
}
