// Range-codes a series of departures from a prediction, where 0 means that it was right.
//
// A run of zeros is coded by its length alone, so a prediction that always holds takes no bytes.
// Each number begins with one symbol:
//
//   0 to 13  the number itself
//   14       a byte, whose two hex digits follow
//   15       a wider number: how many hex digits follow its first, that digit, and then the others
import ./range_coder { Context, Decoder, Encoder, Models }
import ./wire { Malformed }

const byte_follows = 14
const wide_follows = 15

// The length that's given for a run of zeros which ends the series.
const to_the_end = 0

// Numbers the differences 0, -1, 1, -2… as 0, 1, 2, 3… Both values have the bits of `mask`, and
// their difference wraps around at that width.
pub inline fn between(predicted: u64, actual: u64, mask: u64) -> u64 {
  difference = (actual -% predicted) & mask
  ((difference <<% 1) ^ (u64(0) -% u64(difference > mask >> 1))) & mask
}

pub inline fn apply(predicted: u64, departure: u64, mask: u64) -> u64 {
  (predicted +% ((departure >> 1) ^ (u64(0) -% (departure & 1)))) & mask
}

// However wrong a prediction is, the value comes back, and only a wrong one counts as an exception.
pub proof fn any_value_comes_back(predicted: u64, actual: u64, mask: u64) {
  require mask & (mask +% 1) == 0, actual <= mask

  claim apply(predicted, between(predicted, actual, mask), mask) == actual by bits
  claim (between(predicted, actual, mask) == 0) == (predicted & mask == actual) by bits
}

// A departure's first symbol has one of four contexts. They go by the direction of the one before,
// which catches trends, and by whether a run lies between them, since a run can't follow another.
const after_run = 2
const run_context = 4

// The contexts for what follows a number's first symbol.
data Digits { high: Context, length: Context, low: Context, leading: Context }

// `low` and `leading` each begin sixteen contexts, one for each value of the symbol before.
const departure_digits = Digits { high: 5, length: 6, low: 16, leading: 32 }
const run_digits = Digits { high: 7, length: 8, low: 48, leading: 64 }

fn direction(departure: u64) -> Int { Int(departure & 1) }

pub simd fn encode(series: [u64]) -> List<u8> {
  var coder = Encoder(), models = Models()
  var at = 0, context = 0
  while at < series.size {
    departure = series[at]
    put_number(edit coder, edit models, context, departure_digits, departure)
    if departure != 0 {
      context = direction(departure)
      at += 1
    } else {
      start = at
      while at < series.size and series[at] == 0 { at += 1 }
      run = if at == series.size { to_the_end } else { at - start }
      put_number(edit coder, edit models, run_context, run_digits, u64(run))
      context |= after_run
    }
  }

  coder.finish()
}

pub simd fn decode(coded: [u8], count: Size) -> List<u64> fails Malformed {
  var coder = Decoder(coded), models = Models()
  var series = List.filled(count, u64(0)), at = 0, context = 0
  while at < count {
    departure = get_number(edit coder, edit models, context, departure_digits)
    if departure != 0 {
      series[at] = departure
      context = direction(departure)
      at += 1
    } else {
      run = get_number(edit coder, edit models, run_context, run_digits)
      if run == to_the_end { break }
      if run >= u64(count - at) { fail Malformed {} }
      at += Int(run)
      context |= after_run
    }
  }

  series
}

inline fn put_number(
  edit coder: Encoder,
  edit models: Models,
  first: Context,
  digits: Digits,
  number: u64,
) {
  if number < byte_follows {
    coder.put(edit models, first, Int(number))
  } else if number <= 0xff {
    coder.put(edit models, first, byte_follows)
    coder.put(edit models, digits.high, Int(number) / 16)
    coder.put(edit models, digits.low + Int(number) / 16, Int(number) % 16)
  } else {
    length = (number.bit_width() - 1) / 4
    coder.put(edit models, first, wide_follows)
    coder.put(edit models, digits.length, length)
    coder.put(edit models, digits.leading + length, Int(number >> (4 * length)))
    coder.put_bits(number, 4 * length)
  }
}

inline fn get_number(
  edit coder: Decoder,
  edit models: Models,
  first: Context,
  digits: Digits,
) -> u64 {
  symbol = coder.get(edit models, first)
  if symbol < byte_follows {
    u64(symbol)
  } else if symbol == byte_follows {
    high = coder.get(edit models, digits.high)
    u64(high * 16 + coder.get(edit models, digits.low + high))
  } else {
    length = coder.get(edit models, digits.length)
    leading = u64(coder.get(edit models, digits.leading + length))
    (leading << (4 * length)) | coder.get_bits(4 * length)
  }
}
