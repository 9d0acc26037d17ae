import random

type Width = Int where 0 <= it <= 64
type Item = repeated(Symbol, u8) | bits(u64, Width)

test "symbols and bits come back in order" (items: List<Item>) {
  var encoder = Encoder(), models = Models()
  for item in items {
    match item {
      :repeated(symbol, count) => for _ in 0..count { encoder.put(edit models, 0, symbol) }
      :bits(number, width) => encoder.put_bits(number, width)
    }
  }

  coded = encoder.finish()
  var decoder = Decoder(coded)
  models = Models()
  for item in items {
    match item {
      :repeated(symbol, count) => for _ in 0..count { expect decoder.get(edit models, 0) == symbol }
      :bits(number, width) => expect decoder.get_bits(width) == i128(number) % (i128(1) << width)
    }
  }
}

// Checks the round trip, and returns the coded size.
fn coded_size(symbols: [Symbol]) -> Int {
  var encoder = Encoder(), models = Models()
  for symbol in symbols { encoder.put(edit models, 0, symbol) }
  coded = encoder.finish()

  var decoder = Decoder(coded)
  models = Models()
  for symbol in symbols { expect decoder.get(edit models, 0) == symbol }
  coded.size
}

test "random symbols take within 3% of their entropy" {
  bits = each(2, 3, 4)
  var rng = random.new(bits)
  symbols: List<Symbol> = List.filled_by(40_000, _ => rng.below(1 << bits))
  expect coded_size(symbols) <= 5_150 * bits
}

test "a certain symbol is almost free, and any other can still follow it" {
  var symbols = List<Symbol>.filled(4_000, each(0, 7, 15))
  symbols.push(each(0..16))
  expect coded_size(symbols) <= 12
}

test "no symbol's share is ever empty" (runs: List<(Symbol, u8)>) {
  var models = Models()
  for (symbol, count) in runs {
    for _ in 0..8 * Int(count) { models.learn(0, symbol) }
    for k in 0..symbol_count { expect models.starts[0][k] < models.starts[0][k + 1] }
    expect models.starts[0][0] == 0
  }
}

test "a carry runs back through full words" {
  var words: List<u32> = [1, 2, 0xffff_ffff, 0xffff_ffff]
  add_carry(edit words, false)
  add_carry(edit words, true)
  expect words == [1, 3, 0, 0]
}

test "any bytes can be decoded" (input: List<u8>, width: Width) {
  var decoder = Decoder(input), models = Models()
  for _ in 0..50 {
    _ = decoder.get(edit models, 0)
    expect decoder.get_bits(width).bit_width() <= width
  }
}

// The claim is only about calls that return.
test "coding symbols in any contexts never panics" (all: List<Sent>) { expect all_come_back(all) }
