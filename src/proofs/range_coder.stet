// Lemmas for range_coder.stet.
part of range_coder

spec fn certain_start(symbol: Int, k: Int) -> Int {
  if k > symbol { total - symbol_count + k } else { k }
}

spec fn toward(start: Int, target: Int, rate: Int) -> Int {
  if 0 <= rate < 16 { start + ((target - start) >> rate) } else { start }
}

proof fn certain_starts_are_right(symbol: Symbol, k: Symbol) {
  claim certain_starts[symbol][k] == certain_start(symbol, k)
}

proof fn starts_are_in_range(starts: [u16; 32], k: Symbol) {
  require are_starts(starts)
  claim starts[k] < starts[k + 1] <= total
}

proof fn moving_keeps_the_order(starts: [u16; 32], symbol: Symbol, rate: Int) {
  require are_starts(starts), 1 <= rate <= steady_rate
  claim toward(starts[0], certain_start(symbol, 0), rate) == 0
  claim every k in 0..symbol_count {
    0 <= toward(starts[k], certain_start(symbol, k), rate) < total
  }

  claim every k in 1..symbol_count {
    toward(starts[k - 1], certain_start(symbol, k - 1), rate)
      < toward(starts[k], certain_start(symbol, k), rate)
  }
}

spec fn values_in(words: Int) -> Int {
  claim result >= 1

  if words <= 0 { 1 } else { values_in(words - 1) * word_values }
}

spec fn value_of(words: [u32]) -> Int {
  claim result >= 0

  if words.is_empty() {
    0
  } else {
    value_of(words[..words.size - 1]) * word_values + words[words.size - 1]
  }
}

spec fn low_of(words: [u32], low: u64, base: u64) -> Int {
  value_of(words) * (1 << 64) + base + (low -% base)
}

proof fn a_cut_fits(range: u64, bits: Int, start: Int, size: Int) {
  spec unit = range >> bits

  require range > max_word, 0 <= bits <= 16, start >= 0, size > 0, start + size <= 1 << bits

  claim unit > 0 and unit * start >= 0 and unit * size > 0 and unit * start + unit * size <= range
}

proof fn changing_a_word(before: [u32], after: [u32], at: Int) {
  require 0 <= at < before.size, after.size == before.size
  require every k in 0..before.size { k == at or after[k] == before[k] }
  claim value_of(after)
    == value_of(before) + (Int(after[at]) - before[at]) * values_in(before.size - 1 - at)

  last = before.size - 1
  if at < last { changing_a_word(before[..last], after[..last], at) }
}

proof fn first_word_is_zero(words: [u32]) {
  require words.size > 0
  claim words[0] == 0 or value_of(words) >= values_in(words.size - 1)

  if words.size > 1 { first_word_is_zero(words[..words.size - 1]) }
}

proof fn words_read_back(words: [u32], bytes: [u8], count: Int) {
  require 0 <= count < words.size,
    words[0] == 0,
    every k in 1..words.size { word_in(bytes, 4 * (k - 1)) == words[k] }
  decreases count
  claim number_in(bytes, count) == value_of(words[..count + 1])

  if count > 0 { words_read_back(words, bytes, count - 1) }
}

proof fn counting_finds_the_share(starts: [u16; 32], point: u16, reached: u32, symbol: Symbol) {
  require are_starts(starts), starts[symbol] <= point < starts[symbol + 1]
  require reached <= 0xffff,
    every k in 0..symbol_count { has_bit32(reached, k) == (starts[k] <= point) }
  claim reached.count_ones() == symbol + 1

  prove every k in 0..symbol_count { (starts[k] <= point) == (k <= symbol) }
}

proof fn the_point_is_in_the_cut(
  decoder: Decoder,
  interval: Interval,
  bits: Int,
  start: Int,
  size: Int,
) {
  spec unit = decoder.range >> bits

  require 0 <= bits <= 16, start >= 0, size > 0, start + size <= 1 << bits
  require decoder.is_at(interval), interval.cut(bits, start, size).has(decoder.input)

  claim unit > 0
    and 0 <= unit * start <= decoder.offset < unit * start + unit * size <= decoder.range
  claim start <= decoder.offset / unit < start + size
}

spec data Stage { interval: Interval, models: Models }

spec fn stage_after(all: [Sent], count: Int) -> Stage {
  claim result.interval.words >= 2

  if not (0 < count <= all.size) {
    return Stage { interval: first_interval(), models: Models() }
  }

  Stage { interval, models } = stage_after(all, count - 1)
  match all[count - 1] {
    :symbol(context, symbol) => Stage {
      interval: interval.after(models, context, symbol),
      models: learned(models, context, symbol),
    }
    :piece(number, width) => Stage {
      interval: interval.cut(width, lowest_bits(number, width), 1),
      models,
    }
  }
}

proof fn range_stays_wide(all: [Sent], count: Int) {
  require 0 <= count <= all.size
  decreases count
  claim max_word < stage_after(all, count).interval.range <= u64.max_value()

  if count > 0 {
    range_stays_wide(all, count - 1)
    a_step_is_a_cut(all, count - 1, [])
  }
}

proof fn a_step_is_a_cut(all: [Sent], at: Int, bytes: [u8]) {
  spec now = stage_after(all, at)
  spec next = stage_after(all, at + 1).interval

  require 0 <= at < all.size, max_word < now.interval.range <= u64.max_value()

  claim max_word < next.range <= u64.max_value() and if next.has(bytes) { now.interval.has(bytes) }

  if all[at] is :symbol(context, symbol) {
    starts = now.models.starts[context]
    a_cut_is_inside(
      now.interval,
      precision,
      starts[symbol],
      Int(starts[symbol + 1]) - starts[symbol],
      bytes,
    )
  }
}

proof fn a_cut_is_inside(interval: Interval, bits: Int, start: Int, size: Int, bytes: [u8]) {
  spec next = interval.cut(bits, start, size)

  require interval.words >= 0, max_word < interval.range <= u64.max_value()
  require 0 <= bits <= 16, start >= 0, size > 0, start + size <= 1 << bits

  claim max_word < next.range <= u64.max_value() and if next.has(bytes) { interval.has(bytes) }
}

proof fn every_stage_has(all: [Sent], count: Int, bytes: [u8]) {
  require 0 <= count <= all.size, stage_after(all, all.size).interval.has(bytes)
  decreases all.size - count
  claim stage_after(all, count).interval.has(bytes)

  if count < all.size {
    every_stage_has(all, count + 1, bytes)
    range_stays_wide(all, count)
    a_step_is_a_cut(all, count, bytes)
  }
}
