// Range-codes a series of departures from a prediction, where 0 means that it was right.
//
// A run of zeros is coded by its length alone, so a prediction that always holds takes no bytes.
// Each number begins with one symbol:
//
//   0 to 13  the number itself
//   14       a byte, whose two hex digits follow
//   15       a wider number: how many hex digits follow its first, that digit, and then the others
part decoding

import ./range_coder { Context, Decoder, Encoder, Models, context_count }
import ./series { Series, end_of_zeros, escape }
import ./wire { Malformed }

const byte_follows = 14
const wide_follows = 15

// The length that's given for a run of zeros which ends the series.
const to_the_end = 0

// Numbers the differences 0, -1, 1, -2… as 0, 1, 2, 3… Both values have the bits of `mask`, and
// their difference wraps around at that width.
pub inline fn between(predicted: u64, actual: u64, mask: u64) -> u64 {
  difference = (actual -% predicted) & mask
  ((difference <<% 1) ^ (u64(0) -% u64(difference > mask >> 1))) & mask
}

pub inline fn apply(predicted: u64, departure: u64, mask: u64) -> u64 {
  (predicted +% ((departure >> 1) ^ (u64(0) -% (departure & 1)))) & mask
}

// The same for a field, which has 32 bits at most, so that a vector holds twice as many.
pub inline fn between32(predicted: u32, actual: u32, mask: u32) -> u32 {
  difference = (actual -% predicted) & mask
  ((difference <<% 1) ^ if difference > mask >> 1 { u32.max_value() } else { 0 }) & mask
}

pub inline fn apply32(predicted: u32, departure: u32, mask: u32) -> u32 {
  (predicted +% ((departure >> 1) ^ (u32(0) -% (departure & 1)))) & mask
}

// What was predicted, if the value departed from it by so much.
pub inline fn prediction_for(actual: u32, departure: u32, mask: u32) -> u32 {
  claim every predicted: u32 {
    if is_mask(mask) and actual <= mask and departure == between32(predicted, actual, mask) {
      result == predicted & mask and (result == actual) == (departure == 0)
    }
  }

  (actual -% apply32(0, departure, mask)) & mask
}

// The departure of 32 bits that moves a field as far as this one. Only a forged block has one
// wider.
pub inline fn narrowed(departure: u64) -> u32 {
  between32(0, u32.wrap(apply(0, departure, u64.max_value())), u32.max_value())
}

pub proof fn narrowing_keeps(departure: u32) { claim narrowed(departure) == departure by bits }

// Whether its bits are all the lowest ones, up to some width.
pub spec fn is_mask(mask: u32) -> Bool { mask & (mask +% 1) == 0 }

// However wrong a prediction is, the value comes back, and only a wrong one counts as an exception.
pub proof fn any_value_comes_back(predicted: u64, actual: u64, mask: u64) {
  require mask & (mask +% 1) == 0, actual <= mask

  claim apply(predicted, between(predicted, actual, mask), mask) == actual by bits
  claim (between(predicted, actual, mask) == 0) == (predicted & mask == actual) by bits
}

pub proof fn any_field_comes_back(predicted: u32, actual: u32, mask: u32) {
  require mask & (mask +% 1) == 0, actual <= mask

  claim apply32(predicted, between32(predicted, actual, mask), mask) == actual by bits
  claim (between32(predicted, actual, mask) == 0) == (predicted & mask == actual) by bits
}

// A departure's first symbol has one of four contexts. They go by the direction of the one before,
// which catches trends, and by whether a run lies between them, since a run can't follow another.
const after_run = 2
const run_context = 4

// The contexts for what follows a number's first symbol.
data Digits { high: Context, length: Context, low: Context, leading: Context }

// `low` and `leading` each begin sixteen contexts, one for each value of the symbol before.
const departure_digits = Digits { high: 5, length: 6, low: 16, leading: 32 }
const run_digits = Digits { high: 7, length: 8, low: 48, leading: 64 }

inline fn direction(departure: u64) -> Int { Int(departure & 1) }

pub simd fn encode(series: Series) -> List<u8> {
  var larges = 0
  encode_with(series.small, escape - 1, _ => {
    larges += 1
    series.large[larges - 1]
  })
}

pub simd fn encode_bytes(bytes: [u8]) -> List<u8> {
  encode_with(bytes, 0xff, _ => panic("no byte is large"))
}

// Each byte above `most_small` stands for a number that isn't zero, which `large_at` gives.
pub inline fn encode_with(small: [u8], most_small: u8, large_at: fn(Int) -> u64) -> List<u8> {
  var coder = Encoder(), models = Models()
  var at: Size = 0, context: Context = 0
  while at < small.size {
    if 0 < small[at] <= most_small and is_settled(models, context, small[at..]) {
      at += put_settled(edit coder, models, context, small[at..])
    }

    end = min(at + check_interval, small.size)
    while at < end {
      byte = small[at]
      if byte == 0 {
        start = at
        at = end_of_zeros(small, at)
        run = if at == small.size { to_the_end } else { at - start }
        coder.put(edit models, context, 0)
        put_number(edit coder, edit models, run_context, run_digits, u64(run))
        context = (context & 1) + after_run
      } else {
        departure = if byte <= most_small { u64(byte) } else { large_at(at) }
        put_number(edit coder, edit models, context, departure_digits, departure)
        context = direction(departure)
        at += 1
      }
    }
  }

  coder.finish()
}

// A plain column often has one byte for so long that the models stop changing. Then only the coder
// has work to do. The encoder looks for that once in this many bytes.
const check_interval = 64

inline fn is_settled(models: Models, context: Context, coming: [u8]) -> Bool {
  if coming.size < check_interval { return false }
  byte = coming[0]
  if not is_all(coming[..check_interval], byte) or context != direction(byte) { return false }
  if byte < byte_follows { return models.is_settled(context, Int(byte)) }

  models.is_settled(context, byte_follows)
    and models.is_settled(departure_digits.high, Int(byte >> 4))
    and models.is_settled(departure_digits.low + Int(byte >> 4), Int(byte & 15))
}

inline fn is_all(bytes: [u8], byte: u8) -> Bool {
  require bytes.size == check_interval

  var differing = u64(0)
  for k in 0..check_interval {
    differing |= if bytes[k] != byte { u64(1) << k } else { 0 }
  }

  differing == 0
}

// Codes most of the run that `coming` begins with, and returns how many bytes that was.
inline fn put_settled(edit coder: Encoder, models: Models, context: Context, coming: [u8]) -> Size {
  byte = coming[0]
  var count: Size = check_interval
  while count + check_interval <= coming.size
      and is_all(coming[count..count + check_interval], byte) {
    count += check_interval
  }

  if byte < byte_follows {
    share = models.share(context, Int(byte))
    for _ in 0..count { coder.put_share(share) }
  } else {
    first = models.share(context, byte_follows)
    high = models.share(departure_digits.high, Int(byte >> 4))
    low = models.share(departure_digits.low + Int(byte >> 4), Int(byte & 15))
    for _ in 0..count {
      coder.put_share(first)
      coder.put_share(high)
      coder.put_share(low)
    }
  }

  count
}

inline fn put_number(
  edit coder: Encoder,
  edit models: Models,
  first: Context,
  digits: Digits,
  number: u64,
) {
  if number < byte_follows {
    coder.put(edit models, first, Int(number))
  } else if number <= 0xff {
    coder.put(edit models, first, byte_follows)
    coder.put(edit models, digits.high, Int(number >> 4))
    coder.put(edit models, digits.low + Int(number >> 4), Int(number & 15))
  } else {
    length = (63 - number.leading_zeros()) >> 2
    coder.put(edit models, first, wide_follows)
    coder.put(edit models, digits.length, length)
    coder.put(edit models, digits.leading + length, Int((number >> (4 * length)) & 15))
    coder.put_bits(number, 4 * length)
  }
}
