// Lemmas for range_coder.stet.
part of range_coder

spec fn certain_start(symbol: Int, k: Int) -> Int {
  if k > symbol { total - symbol_count + k } else { k }
}

spec fn toward(start: Int, target: Int, rate: Int) -> Int {
  if 0 <= rate < 16 { start + ((target - start) >> rate) } else { start }
}

proof fn certain_starts_are_right(symbol: Symbol, k: Symbol) {
  claim certain_starts[symbol][k] == certain_start(symbol, k) by { cases symbol }
}

proof fn starts_are_in_range(starts: [u16; 32], k: Symbol) {
  require are_starts(starts)
  claim starts[k] < starts[k + 1] <= total by { cases k }
}

proof fn moves_without_wrapping(start: u16, target: i16, rate: Int) {
  require start < total, target >= 0, 1 <= rate <= steady_rate
  claim i16.wrap(start) +% ((target -% i16.wrap(start)) >> rate) == toward(start, target, rate) by {
    cases rate
  }
}

proof fn moving_keeps_the_order(starts: [u16; 32], symbol: Symbol, rate: Int) {
  require are_starts(starts), 1 <= rate <= steady_rate
  claim toward(starts[0], certain_start(symbol, 0), rate) == 0
  claim every k in 0..symbol_count {
    0 <= toward(starts[k], certain_start(symbol, k), rate) < total
  }

  claim every k in 1..symbol_count {
    toward(starts[k - 1], certain_start(symbol, k - 1), rate)
      < toward(starts[k], certain_start(symbol, k), rate)
  }

  prove every k in 0..symbol_count {
    0 <= toward(starts[k], certain_start(symbol, k), rate) < total
  } by {
    starts_are_in_range(starts, k)
    stays_between(starts[k], certain_start(symbol, k), rate)
  }

  prove every k in 1..symbol_count {
    toward(starts[k - 1], certain_start(symbol, k - 1), rate)
      < toward(starts[k], certain_start(symbol, k), rate)
  } by {
    stays_below(
      starts[k - 1],
      certain_start(symbol, k - 1),
      starts[k],
      certain_start(symbol, k),
      rate,
    )
  }
}

proof fn stays_between(start: Int, target: Int, rate: Int) {
  require 1 <= rate <= steady_rate
  claim min(start, target) <= toward(start, target, rate) <= max(start, target) by { cases rate }
}

proof fn stays_below(start: Int, target: Int, next_start: Int, next_target: Int, rate: Int) {
  require start < next_start, target < next_target, 1 <= rate <= steady_rate
  claim toward(start, target, rate) < toward(next_start, next_target, rate) by { cases rate }
}
