// The first version's range coder and departures, which define the bytes that the fast ones have to
// write and read.
import ./wire { Malformed }

const symbol_count = 16
const precision = 15
const total = 1 << precision

const word_bits = 32

const memory = 125

type Symbol = Int where 0 <= it < symbol_count

const context_count = 80
type Context = Int where 0 <= it < context_count

type Models { starts: [[u16; symbol_count + 1]; context_count], seen: [u8; context_count] }

fn Models.new() -> Models {
  var even = [u16(0); symbol_count + 1]
  for k in 0..=symbol_count { even[k] = u16(k * total / symbol_count) }
  Models { starts: [even; context_count], seen: [0; context_count] }
}

const certain_starts: List<[i16; symbol_count]> = List.filled_by(symbol_count, symbol => {
  var starts = [i16(0); symbol_count]
  for k in 0..symbol_count {
    starts[k] = i16(if k > symbol { total - symbol_count + k } else { k })
  }

  starts
})

fn Models.learn(edit self, context: Context, symbol: Symbol) {
  rate = (Int(@seen[context]) + 2).bit_width()
  target = certain_starts[symbol]
  var moved = [i16(0); symbol_count]
  for k in 0..symbol_count { moved[k] = i16.wrap(@starts[context][k]) }
  for k in 0..symbol_count { moved[k] = moved[k] +% ((target[k] -% moved[k]) >> rate) }
  for k in 0..symbol_count { @starts[context][k] = u16.wrap(moved[k]) }
  if @seen[context] < memory { @seen[context] += 1 }
}

type Encoder { low: u64, range: u64, output: List<u8> }

fn Encoder.new() -> Encoder { Encoder { low: 0, range: u64.max_value(), output: [] } }

fn Encoder.put(edit self, edit models: Models, context: Context, symbol: Symbol) {
  unit = @range >> precision
  start = models.starts[context][symbol]
  @narrow(unit *% u64(start), unit *% u64(models.starts[context][symbol + 1] - start))
  models.learn(context, symbol)
}

fn Encoder.put_bits(edit self, number: u64, count: Int) {
  for done in 0..count by 16 {
    width = min(16, count - done)
    unit = @range >> width
    @narrow(unit * ((number >> done) & ((u64(1) << width) - 1)), unit)
  }
}

fn Encoder.narrow(edit self, offset: u64, range: u64) {
  @low = @low +% offset
  if @low < offset { carry(edit @output) }
  @range = range
  if range >> word_bits == 0 {
    @output.put_be32(u32(@low >> word_bits))
    @low = @low <<% word_bits
    @range = range <<% word_bits
  }
}

fn carry(edit digits: [u8]) {
  for at in reverse 0..digits.size {
    digits[at] = digits[at] +% 1
    if digits[at] != 0 { return }
  }

  panic("the coded number never reaches 1")
}

fn Encoder.finish(take self) -> List<u8> {
  var zeros = u64.max_value()
  while (u64(0) -% @low) & zeros >= @range { zeros >>= 8 }
  last = @low +% ((u64(0) -% @low) & zeros)
  if last < @low { carry(edit @output) }

  @output.put_be64(last)
  while @output.last() == 0 { _ = @output.pop() }
  @output
}

type Decoder { input: [u8], next: Size, offset: u64, range: u64 }

fn Decoder.new(input: [u8]) -> Decoder {
  offset = (word_at(input, 0) << word_bits) | word_at(input, 4)
  Decoder { input, next: 8, offset, range: u64.max_value() }
}

fn word_at(input: [u8], at: Size) -> u64 {
  if input.be32(at) is some(word) { return word }
  if at >= input.size { return 0 }
  input[at..].load_le64_padded().swap_bytes() >> word_bits
}

fn Decoder.get(edit self, edit models: Models, context: Context) -> Symbol {
  unit = @range >> precision
  point = u16.wrap(@offset / unit)
  var reached = u32(0)
  for k in 0..symbol_count {
    reached |= if models.starts[context][k] <= point { u32(1) << k } else { 0 }
  }

  symbol: Symbol = reached.count_ones() - 1
  start = models.starts[context][symbol]
  @narrow(unit *% u64(start), unit *% u64(models.starts[context][symbol + 1] - start))
  models.learn(context, symbol)
  symbol
}

fn Decoder.get_bits(edit self, count: Int) -> u64 {
  var number = u64(0)
  for done in 0..count by 16 {
    width = min(16, count - done)
    unit = @range >> width
    piece = (@offset / unit) & ((u64(1) << width) - 1)
    @narrow(unit * piece, unit)
    number |= piece << done
  }

  number
}

fn Decoder.narrow(edit self, offset: u64, range: u64) {
  @offset -= offset
  @range = range
  if range >> word_bits == 0 {
    @offset = (@offset <<% word_bits) | word_at(@input, @next)
    @range = range <<% word_bits
    @next += 4
  }
}

const byte_follows = 14
const wide_follows = 15
const to_the_end = 0
const after_run = 2
const run_context = 4

data Digits { high: Context, length: Context, low: Context, leading: Context }

const departure_digits = Digits { high: 5, length: 6, low: 16, leading: 32 }
const run_digits = Digits { high: 7, length: 8, low: 48, leading: 64 }

fn direction(departure: u64) -> Int { Int(departure & 1) }

pub fn encode(series: [u64]) -> List<u8> {
  var coder = Encoder(), models = Models()
  var at = 0, context = 0
  while at < series.size {
    departure = series[at]
    put_number(edit coder, edit models, context, departure_digits, departure)
    if departure != 0 {
      context = direction(departure)
      at += 1
    } else {
      start = at
      while at < series.size and series[at] == 0 { at += 1 }
      run = if at == series.size { to_the_end } else { at - start }
      put_number(edit coder, edit models, run_context, run_digits, u64(run))
      context |= after_run
    }
  }

  coder.finish()
}

pub fn decode(coded: [u8], count: Size) -> List<u64> fails Malformed {
  var coder = Decoder(coded), models = Models()
  var series = List.filled(count, u64(0)), at = 0, context = 0
  while at < count {
    departure = get_number(edit coder, edit models, context, departure_digits)
    if departure != 0 {
      series[at] = departure
      context = direction(departure)
      at += 1
    } else {
      run = get_number(edit coder, edit models, run_context, run_digits)
      if run == to_the_end { break }
      if run >= u64(count - at) { fail Malformed {} }
      at += Int(run)
      context |= after_run
    }
  }

  series
}

fn put_number(
  edit coder: Encoder,
  edit models: Models,
  first: Context,
  digits: Digits,
  number: u64,
) {
  if number < byte_follows {
    coder.put(edit models, first, Int(number))
  } else if number <= 0xff {
    coder.put(edit models, first, byte_follows)
    coder.put(edit models, digits.high, Int(number) / 16)
    coder.put(edit models, digits.low + Int(number) / 16, Int(number) % 16)
  } else {
    length = (number.bit_width() - 1) / 4
    coder.put(edit models, first, wide_follows)
    coder.put(edit models, digits.length, length)
    coder.put(edit models, digits.leading + length, Int(number >> (4 * length)))
    coder.put_bits(number, 4 * length)
  }
}

fn get_number(edit coder: Decoder, edit models: Models, first: Context, digits: Digits) -> u64 {
  symbol = coder.get(edit models, first)
  if symbol < byte_follows {
    u64(symbol)
  } else if symbol == byte_follows {
    high = coder.get(edit models, digits.high)
    u64(high * 16 + coder.get(edit models, digits.low + high))
  } else {
    length = coder.get(edit models, digits.length)
    leading = u64(coder.get(edit models, digits.leading + length))
    (leading << (4 * length)) | coder.get_bits(4 * length)
  }
}
