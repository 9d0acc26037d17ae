// A range coder for symbols of four bits, with probabilities that adapt as it goes.
//
// Sixteen symbols fit one vector, so a model is searched and updated in a few instructions, and a
// small number takes one step where a binary coder would take several.

const symbol_count = 16
const precision = 15
const total = 1 << precision

// The coder moves this many bits to or from the stream whenever its range has shrunk by as many.
const word_bits = 32

// After this many symbols, a model forgets at a steady rate.
const memory = 125

pub type Symbol = Int where 0 <= it < symbol_count

// Each symbol is coded in a context that the caller picks, and each context learns separately.
const context_count = 80
pub type Context = Int where 0 <= it < context_count

// In context c, symbol s has the share starts[c][s]..starts[c][s + 1] of the total, which is never
// empty. These are one record because a small one for each context would be copied for each symbol.
pub type Models { starts: [[u16; symbol_count + 1]; context_count], seen: [u8; context_count] }

pub fn Models.new() -> Models {
  var even = [u16(0); symbol_count + 1]
  for k in 0..=symbol_count { even[k] = u16(k * total / symbol_count) }
  Models { starts: [even; context_count], seen: [0; context_count] }
}

// The starts of a model that's certain of one symbol. Each other symbol keeps a share of 1.
const certain_starts: List<[i16; symbol_count]> = List.filled_by(symbol_count, symbol => {
  var starts = [i16(0); symbol_count]
  for k in 0..symbol_count {
    starts[k] = i16(if k > symbol { total - symbol_count + k } else { k })
  }

  starts
})

inline fn Models.learn(edit self, context: Context, symbol: Symbol) {
  rate = (Int(@seen[context]) + 2).bit_width()
  target = certain_starts[symbol]
  var moved = [i16(0); symbol_count]
  for k in 0..symbol_count { moved[k] = i16.wrap(@starts[context][k]) }
  for k in 0..symbol_count { moved[k] = moved[k] +% ((target[k] -% moved[k]) >> rate) }
  for k in 0..symbol_count { @starts[context][k] = u16.wrap(moved[k]) }
  if @seen[context] < memory { @seen[context] += 1 }
}

pub type Encoder { low: u64, range: u64, output: List<u8> }

pub fn Encoder.new() -> Encoder { Encoder { low: 0, range: u64.max_value(), output: [] } }

pub inline fn Encoder.put(edit self, edit models: Models, context: Context, symbol: Symbol) {
  unit = @range >> precision
  start = models.starts[context][symbol]
  @narrow(unit *% u64(start), unit *% u64(models.starts[context][symbol + 1] - start))
  models.learn(context, symbol)
}

// Writes the lowest bits of a number, all of whose values are equally likely.
pub fn Encoder.put_bits(edit self, number: u64, count: Int) {
  for done in 0..count by 16 {
    width = min(16, count - done)
    unit = @range >> width
    @narrow(unit * ((number >> done) & ((u64(1) << width) - 1)), unit)
  }
}

inline fn Encoder.narrow(edit self, offset: u64, range: u64) {
  @low = @low +% offset
  if @low < offset { carry(edit @output) }
  @range = range
  if range >> word_bits == 0 {
    @output.put_be32(u32(@low >> word_bits))
    @low = @low <<% word_bits
    @range = range <<% word_bits
  }
}

fn carry(edit digits: [u8]) {
  for at in reverse 0..digits.size {
    digits[at] = digits[at] +% 1
    if digits[at] != 0 { return }
  }

  panic("the coded number never reaches 1")
}

// The decoder reads zeros past the end, so this picks the number in the final range that ends with
// the most zero bytes, and leaves them off.
pub fn Encoder.finish(take self) -> List<u8> {
  var zeros = u64.max_value()
  while (u64(0) -% @low) & zeros >= @range { zeros >>= 8 }
  last = @low +% ((u64(0) -% @low) & zeros)
  if last < @low { carry(edit @output) }

  @output.put_be64(last)
  while @output.last() == 0 { _ = @output.pop() }
  @output
}

// Any bytes decode to some symbols, so damage has to be caught by a checksum.
pub type Decoder { input: [u8], next: Size, offset: u64, range: u64 }

pub fn Decoder.new(input: [u8]) -> Decoder {
  offset = (word_at(input, 0) << word_bits) | word_at(input, 4)
  Decoder { input, next: 8, offset, range: u64.max_value() }
}

fn word_at(input: [u8], at: Size) -> u64 {
  if input.be32(at) is some(word) { return word }
  if at >= input.size { return 0 }
  input[at..].load_le64_padded().swap_bytes() >> word_bits
}

pub inline fn Decoder.get(edit self, edit models: Models, context: Context) -> Symbol {
  unit = @range >> precision
  point = u16.wrap(@offset / unit)
  var reached = u32(0)
  for k in 0..symbol_count {
    reached |= if models.starts[context][k] <= point { u32(1) << k } else { 0 }
  }

  symbol: Symbol = reached.count_ones() - 1
  start = models.starts[context][symbol]
  @narrow(unit *% u64(start), unit *% u64(models.starts[context][symbol + 1] - start))
  models.learn(context, symbol)
  symbol
}

pub fn Decoder.get_bits(edit self, count: Int) -> u64 {
  var number = u64(0)
  for done in 0..count by 16 {
    width = min(16, count - done)
    unit = @range >> width
    piece = (@offset / unit) & ((u64(1) << width) - 1)
    @narrow(unit * piece, unit)
    number |= piece << done
  }

  number
}

inline fn Decoder.narrow(edit self, offset: u64, range: u64) {
  @offset -= offset
  @range = range
  if range >> word_bits == 0 {
    @offset = (@offset <<% word_bits) | word_at(@input, @next)
    @range = range <<% word_bits
    @next += 4
  }
}
