// A range coder for symbols of four bits, with probabilities that adapt as it goes.
//
// Sixteen symbols fit one vector, so a model is searched and updated in a few instructions, and a
// small number takes one step where a binary coder would take several.
part proofs/range_coder

const symbol_count = 16
const precision = 15
const total = 1 << precision

// The coder moves this many bits to or from the stream whenever its range has shrunk by as many.
const word_bits = 32
const max_word: u64 = (1 << word_bits) - 1

// After this many symbols, a model forgets at a steady rate.
const memory = 62
const steady_rate = 7

pub type Symbol = Int where 0 <= it < symbol_count

pub type BitCount = Int where 0 <= it <= 64

// Each symbol is coded in a context that the caller picks, and each context learns separately.
pub const context_count = 80
pub type Context = Int where 0 <= it < context_count

// In context c, symbol s has the share starts[c][s]..starts[c][s + 1] of the total, which is never
// empty. These are one record because a small one for each context would be copied for each symbol.
// The rows are padded so that none of them lies across two cache lines.
pub type Models { starts: [[u16; 32]; context_count], seen: [u8; 128] }
  claim every context in 0..context_count { are_starts(@starts[context]) }

spec fn are_starts(starts: [u16; 32]) -> Bool {
  starts[0] == 0
    and starts[symbol_count] == total
    and every k in 0..symbol_count { starts[k] < starts[k + 1] }
}

pub inline fn Models.new() -> Models {
  var even = [u16(0); 32]
  for k in 0..=symbol_count { even[k] = u16(k * total / symbol_count) }
  Models { starts: [even; context_count], seen: [0; 128] }
}

// The starts of a model that's certain of one symbol. Each other symbol keeps a share of 1.
const certain_starts: [[i16; symbol_count]; symbol_count] = starts_when_certain()

fn starts_when_certain() -> [[i16; symbol_count]; symbol_count] {
  var starts = [[i16(0); symbol_count]; symbol_count]
  for symbol in 0..symbol_count {
    for k in 0..symbol_count {
      starts[symbol][k] = i16(if k > symbol { total - symbol_count + k } else { k })
    }
  }

  starts
}

inline fn Models.learn(edit self, context: Context, symbol: Symbol) {
  seen = @seen[context]
  if seen >= memory {
    @move_toward(context, symbol, steady_rate)
  } else {
    @seen[context] = seen + 1
    @move_toward(context, symbol, (seen + 2).bit_width())
  }
}

// Whether this symbol has come so often that the context learns nothing more from it.
pub inline fn Models.is_settled(self, context: Context, symbol: Symbol) -> Bool {
  var moving = u32(0)
  for k in 0..symbol_count {
    distance = certain_starts[symbol][k] -% i16.wrap(@starts[context][k])
    moving |= if distance >> steady_rate != 0 { u32(1) << k } else { 0 }
  }

  moving == 0 and @seen[context] == memory
}

inline fn Models.move_toward(edit self, context: Context, symbol: Symbol, rate: Int) {
  proved require 1 <= rate <= steady_rate

  spec was = @starts[context]
  var moved = [i16(0); symbol_count]
  for k in 0..symbol_count { moved[k] = i16.wrap(@starts[context][k]) }
  for k in 0..symbol_count {
    moved[k] = moved[k] +% ((certain_starts[symbol][k] -% moved[k]) >> rate)
  }

  prove every k in 0..symbol_count {
    moved[k] == toward(was[k], certain_start(symbol, k), rate)
  } by {
    starts_are_in_range(was, k)
    certain_starts_are_right(symbol, k)
    moves_without_wrapping(was[k], certain_starts[symbol][k], rate)
  }

  proof moving_keeps_the_order(was, symbol, rate)
  spec all_before = @starts
  for k in 0..symbol_count { @starts[context][k] = u16.wrap(moved[k]) }
  prove @starts[context][symbol_count] == total
  prove every k in 0..symbol_count {
    @starts[context][k] == toward(was[k], certain_start(symbol, k), rate)
  }

  prove are_starts(@starts[context])
  prove every other in 0..context_count { other == context or @starts[other] == all_before[other] }
}

pub data Share { start: u64, size: u64 }

pub inline fn Models.share(self, context: Context, symbol: Symbol) -> Share {
  claim result.start == @starts[context][symbol]
    and result.start + result.size == @starts[context][symbol + 1]
  claim result.size > 0 and result.start + result.size <= total

  proof starts_are_in_range(@starts[context], symbol)
  start = u64(@starts[context][symbol])
  Share { start, size: u64(@starts[context][symbol + 1]) -% start }
}

// `low` wraps around at most once between words, so it has carried if it's below `base`, which is
// what it was just after the last word. The first of `words` is a 0 that isn't part of the output.
pub type Encoder { low: u64, base: u64, range: u64, words: List<u32> }

pub inline fn Encoder.new() -> Encoder {
  var words = List<u32>()
  words.reserve(64)
  words.push(0)
  Encoder { low: 0, base: 0, range: u64.max_value(), words }
}

pub inline fn Encoder.put(edit self, edit models: Models, context: Context, symbol: Symbol) {
  @put_share(models.share(context, symbol))
  models.learn(context, symbol)
}

pub inline fn Encoder.put_share(edit self, share: Share) {
  unit = @range >> precision
  @narrow(unit *% share.start, unit *% share.size)
}

// Writes the lowest bits of a number, all of whose values are equally likely.
pub inline fn Encoder.put_bits(edit self, number: u64, count: BitCount) {
  if count <= 16 { return @put_piece(number, count) }

  for done in 0..count by 16 { @put_piece(number >> done, min(16, count - done)) }
}

inline fn Encoder.put_piece(edit self, number: u64, width: BitCount) {
  unit = @range >> width
  @narrow(unit *% (number & ((u64(1) << width) - 1)), unit)
}

inline fn Encoder.narrow(edit self, offset: u64, range: u64) {
  @low = @low +% offset
  @range = range
  if range <= max_word {
    add_carry(edit @words, @low < @base)
    @words.push(u32(@low >> word_bits))
    @low = @low <<% word_bits
    @base = @low
    @range = range << word_bits
  }
}

// Carries are common and random, so the first word takes one without a branch.
inline fn add_carry(edit words: [u32], has_carried: Bool) {
  var at = words.size - 1, carry = u32(has_carried)
  loop {
    words[at] = words[at] +% carry
    if words[at] >= carry { return }
    at -= 1
  }
}

pub inline fn Encoder.finish(take self) -> List<u8> { finish_words(@words, @low, @base, @range) }

// The decoder reads zeros past the end, so this picks the number in the final range that ends with
// the most zero bytes, and leaves them off.
simd fn finish_words(take words: List<u32>, low: u64, base: u64, range: u64) -> List<u8> {
  var zeros = u64.max_value()
  while (u64(0) -% low) & zeros >= range { zeros >>= 8 }
  last = low +% ((u64(0) -% low) & zeros)
  add_carry(edit words, last < base)
  words.extend([u32(last >> word_bits), u32.wrap(last)])

  var bytes = List<u8>()
  bytes.put_le32s(words[1..], word => word.swap_bytes())
  while bytes.last() == 0 { _ = bytes.pop() }
  bytes
}

// Any bytes decode to some symbols, so damage has to be caught by a checksum.
pub type Decoder { input: [u8], next: Size, offset: u64, range: u64 }

pub fn Decoder.new(input: [u8]) -> Decoder {
  offset = (word_at(input, 0) << word_bits) | word_at(input, 4)
  Decoder { input, next: 8, offset, range: u64.max_value() }
}

inline fn word_at(input: [u8], at: Size) -> u64 {
  if input.be32(at) is some(word) { word } else { last_word(input, at) }
}

fn last_word(input: [u8], at: Size) -> u64 {
  if at >= input.size { return 0 }
  input[at..].load_le64_padded().swap_bytes() >> word_bits
}

pub inline fn Decoder.get(edit self, edit models: Models, context: Context) -> Symbol {
  unit = @range >> precision
  point = u16.wrap(@offset / unit)
  var reached = u32(0)
  for k in 0..symbol_count {
    reached |= if models.starts[context][k] <= point { u32(1) << k } else { 0 }
  }

  // The first start is 0, so it's always reached.
  symbol: Symbol = (reached.count_ones() - 1) & 15
  Share { start, size } = models.share(context, symbol)
  @narrow(unit *% start, unit *% size)
  models.learn(context, symbol)
  symbol
}

pub inline fn Decoder.get_bits(edit self, count: BitCount) -> u64 {
  var number = u64(0)
  for done in 0..count by 16 {
    width = min(16, count - done)
    unit = @range >> width
    piece = (@offset / unit) & ((u64(1) << width) - 1)
    @narrow(unit * piece, unit)
    number |= piece << done
  }

  number
}

inline fn Decoder.narrow(edit self, offset: u64, range: u64) {
  @offset = @offset -% offset
  @range = range
  if range <= max_word {
    @offset = (@offset <<% word_bits) | word_at(@input, @next)
    @range = range <<% word_bits
    @next += 4
  }
}
