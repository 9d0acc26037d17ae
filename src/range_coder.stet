// A range coder for symbols of four bits, with probabilities that adapt as it goes.
//
// Sixteen symbols fit one vector, so a model is searched and updated in a few instructions, and a
// small number takes one step where a binary coder would take several.
part proofs/range_coder

const symbol_count = 16
const precision = 15
const total = 1 << precision

// The coder moves this many bits to or from the stream whenever its range has shrunk by as many.
const word_bits = 32
const max_word: u64 = (1 << word_bits) - 1

// After this many symbols, a model forgets at a steady rate.
const memory = 62
const steady_rate = 7

pub type Symbol = Int where 0 <= it < symbol_count

pub type BitCount = Int where 0 <= it <= 64
type PieceWidth = Int where 0 <= it <= 16

// Each symbol is coded in a context that the caller picks, and each context learns separately.
pub const context_count = 80
pub type Context = Int where 0 <= it < context_count

// In context c, symbol s has the share starts[c][s]..starts[c][s + 1] of the total, which is never
// empty. These are one record because a small one for each context would be copied for each symbol.
// The rows are padded so that none of them lies across two cache lines.
pub type Models { starts: [[u16; 32]; context_count], seen: [u8; 128] }
  claim every context in 0..context_count { are_starts(@starts[context]) }

spec fn are_starts(starts: [u16; 32]) -> Bool {
  starts[0] == 0
    and starts[symbol_count] == total
    and every k in 0..symbol_count { starts[k] < starts[k + 1] }
}

pub inline fn Models.new() -> Models {
  var even = [u16(0); 32]
  for k in 0..=symbol_count { even[k] = u16(k * total / symbol_count) }
  Models { starts: [even; context_count], seen: [0; 128] }
}

// The starts of a model that's certain of one symbol. Each other symbol keeps a share of 1.
const certain_starts: [[i16; symbol_count]; symbol_count] = starts_when_certain()

fn starts_when_certain() -> [[i16; symbol_count]; symbol_count] {
  var starts = [[i16(0); symbol_count]; symbol_count]
  for symbol in 0..symbol_count {
    for k in 0..symbol_count {
      starts[symbol][k] = i16(if k > symbol { total - symbol_count + k } else { k })
    }
  }

  starts
}

inline fn Models.learn(edit self, context: Context, symbol: Symbol) {
  seen = @seen[context]
  if seen >= memory {
    @move_toward(context, symbol, steady_rate)
  } else {
    @seen[context] = seen + 1
    @move_toward(context, symbol, (seen + 2).bit_width())
  }
}

// Whether this symbol has come so often that the context learns nothing more from it.
pub inline fn Models.is_settled(self, context: Context, symbol: Symbol) -> Bool {
  var moving = u32(0)
  for k in 0..symbol_count {
    distance = certain_starts[symbol][k] -% i16.wrap(@starts[context][k])
    moving |= if distance >> steady_rate != 0 { u32(1) << k } else { 0 }
  }

  moving == 0 and @seen[context] == memory
}

inline fn Models.move_toward(edit self, context: Context, symbol: Symbol, rate: Int) {
  proved require 1 <= rate <= steady_rate

  spec was = @starts[context]
  var moved = [i16(0); symbol_count]
  for k in 0..symbol_count { moved[k] = i16.wrap(@starts[context][k]) }
  for k in 0..symbol_count {
    moved[k] = moved[k] +% ((certain_starts[symbol][k] -% moved[k]) >> rate)
  }

  prove every k in 0..symbol_count {
    moved[k] == toward(was[k], certain_start(symbol, k), rate)
  } by {
    starts_are_in_range(was, k)
    certain_starts_are_right(symbol, k)
  }

  proof moving_keeps_the_order(was, symbol, rate)
  for k in 0..symbol_count { @starts[context][k] = u16.wrap(moved[k]) }
  prove @starts[context][symbol_count] == total
  prove every k in 0..symbol_count {
    @starts[context][k] == toward(was[k], certain_start(symbol, k), rate)
  }
}

pub data Share { start: u64, size: u64 }

pub inline fn Models.share(self, context: Context, symbol: Symbol) -> Share {
  claim result.start == @starts[context][symbol]
    and result.start + result.size == @starts[context][symbol + 1]
  claim result.size > 0 and result.start + result.size <= total

  proof starts_are_in_range(@starts[context], symbol)
  start = u64(@starts[context][symbol])
  Share { start, size: u64(@starts[context][symbol + 1]) -% start }
}

// The coder stands for an interval of numbers with so many words, which each symbol narrows. The
// output is a number that's inside all of them.
pub spec data Interval { words: Int, low: Int, range: Int }

const word_values = 1 << word_bits

spec fn first_interval() -> Interval { Interval { words: 2, low: 0, range: u64.max_value() } }

spec fn Interval.narrowed(self, offset: Int, range: Int) -> Interval {
  if range > max_word { return Interval { words: @words, low: @low + offset, range } }
  Interval { words: @words + 1, low: (@low + offset) * word_values, range: range * word_values }
}

// It's cut into 2^bits equal units, of which `size` from `start` on are kept.
spec fn Interval.cut(self, bits: Int, start: Int, size: Int) -> Interval {
  unit = @range >> bits.clamp(0, 16)
  @narrowed(unit * start, unit * size)
}

spec fn Interval.after(self, models: Models, context: Context, symbol: Symbol) -> Interval {
  start = Int(models.starts[context][symbol])
  @cut(precision, start, models.starts[context][symbol + 1] - start)
}

spec fn Interval.has(self, bytes: [u8]) -> Bool { @low <= number_in(bytes, @words) < @low + @range }

// The number that the first so many words stand for, with zeros past the end.
spec fn number_in(bytes: [u8], words: Int) -> Int {
  if words <= 0 {
    0
  } else {
    number_in(bytes, words - 1) * word_values + word_in(bytes, 4 * (words - 1))
  }
}

spec fn word_in(bytes: [u8], at: Int) -> Int {
  claim 0 <= result < word_values

  byte_in(bytes, at) * 0x100_0000
    + byte_in(bytes, at + 1) * 0x1_0000
    + byte_in(bytes, at + 2) * 0x100
    + byte_in(bytes, at + 3)
}

spec fn byte_in(bytes: [u8], at: Int) -> Int { Int(bytes.get(at) else 0) }

spec fn learned(models: Models, context: Context, symbol: Symbol) -> Models {
  opaque

  var next = models
  next.learn(context, symbol)
  next
}

// `low` wraps around at most once between words, so it has carried if it's below `base`, which is
// what it was just after the last word. The first of `words` is a 0 that isn't part of the output.
pub type Encoder { low: u64, base: u64, range: u64, words: List<u32> }
  claim @words.size > 0 and @range > max_word and (@low -% @base) + @range <= 1 << 64
  claim low_of(@words, @low, @base) + @range <= values_in(@words.size + 1)

spec fn Encoder.interval(self) -> Interval {
  Interval { words: @words.size + 1, low: low_of(@words, @low, @base), range: @range }
}

pub inline fn Encoder.new() -> Encoder {
  claim result.interval() == first_interval()

  var words = List<u32>()
  words.reserve(64)
  words.push(0)
  Encoder { low: 0, base: 0, range: u64.max_value(), words }
}

pub inline fn Encoder.put(edit self, edit models: Models, context: Context, symbol: Symbol) {
  claim @interval() == (old self).interval().after(old models, context, symbol)
  claim models == learned(old models, context, symbol)

  @put_share(models.share(context, symbol))
  models.learn(context, symbol)
}

pub inline fn Encoder.put_share(edit self, share: Share) {
  proved require share.size > 0 and share.start + share.size <= total
  claim @interval() == (old self).interval().cut(precision, share.start, share.size)

  unit = @range >> precision
  @narrow(unit *% share.start, unit *% share.size)
}

// Writes the lowest bits of a number, all of whose values are equally likely.
pub inline fn Encoder.put_bits(edit self, number: u64, count: BitCount) {
  if count <= 16 { return @put_piece(number, count) }

  for done in 0..count by 16 { @put_piece(number >> done, min(16, count - done)) }
}

inline fn Encoder.put_piece(edit self, number: u64, width: PieceWidth) {
  claim @interval() == (old self).interval().cut(width, number & ((u64(1) << width) - 1), 1)

  proof a_cut_fits(@range, width, number & ((u64(1) << width) - 1), 1)
  unit = @range >> width
  @narrow(unit *% (number & ((u64(1) << width) - 1)), unit)
}

inline fn Encoder.narrow(edit self, offset: u64, range: u64) {
  proved require range > 0 and offset + range <= @range
  claim @interval() == (old self).interval().narrowed(offset, range)

  @low = @low +% offset
  @range = range
  if range <= max_word {
    add_carry(edit @words, @low < @base)
    spec carried = @words
    @words.push(u32(@low >> word_bits))
    prove value_of(@words) == value_of(carried) * word_values + (@low >> word_bits)
    @low = @low <<% word_bits
    @base = @low
    @range = range << word_bits
  }
}

// Carries are common and random, so the first word takes one without a branch.
inline fn add_carry(edit words: [u32], has_carried: Bool) {
  claim words.size == old words.size and value_of(words) == value_of(old words) + Int(has_carried)

  var at = words.size - 1, carry = u32(has_carried)
  loop {
    invariant value_of(words) + carry * values_in(words.size - 1 - at)
      == value_of(old words) + carry

    spec before = words
    words[at] = words[at] +% carry
    proof changing_a_word(before, words, at)
    if words[at] >= carry { return }
    at -= 1
  }
}

pub inline fn Encoder.finish(take self) -> List<u8> {
  claim (old self).interval().has(result)

  finish_words(@words, @low, @base, @range)
}

// The decoder reads zeros past the end, so this picks the number in the final range that ends with
// the most zero bytes, and leaves them off.
simd fn finish_words(take words: List<u32>, low: u64, base: u64, range: u64) -> List<u8> {
  spec start = low_of(old words, low, base)
  proved require words.size > 0 and range > 0 and (low -% base) + range <= 1 << 64
  proved require start + range <= values_in(words.size + 1)
  claim start <= number_in(result, (old words).size + 1) < start + range

  var zeros = u64.max_value()
  while (u64(0) -% low) & zeros >= range { zeros >>= 8 }
  last = low +% ((u64(0) -% low) & zeros)
  add_carry(edit words, last < base)
  words.extend([u32(last >> word_bits), u32.wrap(last)])
  proof first_word_is_zero(words)

  var bytes = List<u8>()
  bytes.put_le32s(words[1..], word => word.swap_bytes())

  while bytes.last() == 0 { _ = bytes.pop() }

  proof words_read_back(words, bytes, words.size - 1)
  bytes
}

// Any bytes decode to some symbols, so damage has to be caught by a checksum.
pub type Decoder { input: [u8], next: Size, offset: u64, range: u64 }

// Whether it has got as far as an encoder with this interval.
spec fn Decoder.is_at(self, interval: Interval) -> Bool {
  @next == 4 * interval.words
    and @range == interval.range
    and @range > max_word
    and @offset == number_in(@input, interval.words) - interval.low
}

pub fn Decoder.new(input: [u8]) -> Decoder {
  claim result.input == input and result.is_at(first_interval())

  offset = (word_at(input, 0) << word_bits) | word_at(input, 4)
  Decoder { input, next: 8, offset, range: u64.max_value() }
}

inline fn word_at(input: [u8], at: Size) -> u64 {
  claim result == word_in(input, at)

  if input.be32(at) is some(word) { word } else { last_word(input, at) }
}

fn last_word(input: [u8], at: Size) -> u64 {
  claim result == word_in(input, at)

  if at >= input.size { return 0 }
  input[at..].load_le64_padded().swap_bytes() >> word_bits
}

pub inline fn Decoder.get(edit self, edit models: Models, context: Context) -> Symbol {
  claim @input == old @input and models == learned(old models, context, result)

  // If the bytes are from an encoder that put this symbol here, it's the one that comes back.
  claim every interval: Interval {
    every sent: Symbol {
      next = interval.after(old models, context, sent)
      if (old self).is_at(interval) and next.has(@input) { result == sent and @is_at(next) }
    }
  }

  unit = @range >> precision
  point = u16.wrap(@offset / unit)
  var reached = u32(0)
  for k in 0..symbol_count {
    reached |= if models.starts[context][k] <= point { u32(1) << k } else { 0 }
  }

  // The first start is 0, so it's always reached.
  symbol: Symbol = (reached.count_ones() - 1) & 15
  prove every sent: Symbol {
    if models.starts[context][sent] <= point < models.starts[context][sent + 1] { symbol == sent }
  } by {
    counting_finds_the_share(models.starts[context], point, reached, sent)
  }

  Share { start, size } = models.share(context, symbol)
  prove every interval: Interval {
    every sent: Symbol {
      if @is_at(interval) and interval.after(models, context, sent).has(@input) {
        symbol == sent
          and unit * start <= @offset < unit * start + unit * size
          and unit * start + unit * size <= @range
      }
    }
  } by {
    first = Int(models.starts[context][sent])
    the_point_is_in_the_cut(
      self,
      interval,
      precision,
      first,
      models.starts[context][sent + 1] - first,
    )
  }

  @narrow(unit *% start, unit *% size)
  models.learn(context, symbol)
  symbol
}

pub inline fn Decoder.get_bits(edit self, count: BitCount) -> u64 {
  var number = u64(0)
  for done in 0..count by 16 { number |= @get_piece(min(16, count - done)) << done }
  number
}

inline fn Decoder.get_piece(edit self, width: PieceWidth) -> u64 {
  claim @input == old @input
  claim every interval: Interval {
    every sent: u16 {
      next = interval.cut(width, sent, 1)
      if sent < 1 << width and (old self).is_at(interval) and next.has(@input) {
        result == sent and @is_at(next)
      }
    }
  }

  unit = @range >> width
  piece = (@offset / unit) & ((u64(1) << width) - 1)
  prove every interval: Interval {
    every sent: u16 {
      if sent < 1 << width and @is_at(interval) and interval.cut(width, sent, 1).has(@input) {
        piece == sent and unit * piece <= @offset < unit * piece + unit
      }
    }
  } by {
    the_point_is_in_the_cut(self, interval, width, sent, 1)
  }

  @narrow(unit * piece, unit)
  piece
}

inline fn Decoder.narrow(edit self, offset: u64, range: u64) {
  claim @input == old @input
  claim every interval: Interval {
    if (old self).is_at(interval) and offset <= old @offset < offset + range {
      @is_at(interval.narrowed(offset, range))
    }
  }

  @offset = @offset -% offset
  @range = range
  if range <= max_word {
    @offset = (@offset <<% word_bits) | word_at(@input, @next)
    @range = range <<% word_bits
    @next += 4
  }
}

pub type Sent = symbol(Context, Symbol) | piece(u16, PieceWidth)

// Any symbols, in any contexts, and any raw bits between them, come back in order. Nothing calls
// this but its test.
pub fn all_come_back(all: [Sent]) -> Bool {
  claim result

  var encoder = Encoder(), models = Models()
  for done, sent in all {
    invariant identical(Stage { interval: encoder.interval(), models }, stage_after(all, done))

    match sent {
      :symbol(context, symbol) => encoder.put(edit models, context, symbol)
      :piece(number, width) => encoder.put_piece(number, width)
    }
  }

  bytes = encoder.finish()
  var decoder = Decoder(bytes)
  models = Models()
  for done, sent in all {
    invariant decoder.input == bytes and decoder.is_at(stage_after(all, done).interval)
    invariant models == stage_after(all, done).models

    proof every_stage_has(all, done + 1, bytes)
    is_right = match sent {
      :symbol(context, symbol) => decoder.get(edit models, context) == symbol
      :piece(number, width) => decoder.get_piece(width) == lowest_bits(number, width)
    }

    if not is_right { return false }
  }

  true
}

fn lowest_bits(number: u16, width: PieceWidth) -> u16 { u16(number & ((u64(1) << width) - 1)) }
