import random
import ./plain_coder

test between {
  5, 5, 0xff   => 0
  5, 4, 0xff   => 1
  5, 6, 0xff   => 2
  15, 0, 0xf   => 2
  0, 128, 0xff => 255
  0, 1, 1      => 1
}

fn series_of(numbers: [u64]) -> Series {
  var series = Series {}
  for number in numbers { series.push(number) }
  series
}

// Checks the bytes against the plain coder's, and that they come back.
fn coded(numbers: [u64]) -> List<u8> {
  series = series_of(numbers)
  bytes = encode(series)
  expect bytes == plain_coder.encode(numbers)
  expect decode(bytes, numbers.size) == series
  bytes
}

test "departures and the runs between them come back" (runs: List<(u8, u64)>, last_run: u8) {
  var series = List<u64>()
  for (zeros, departure) in runs {
    series.grow_by(zeros, 0)
    series.push(departure)
  }

  series.grow_by(last_run, 0)
  _ = coded(series)
}

test "numbers of every width come back" {
  var series: List<u64> = [13, 14, u64.max_value()]
  for width in 0..64 { series.extend([(u64(1) << width) - 1, u64(1) << width]) }
  _ = coded(series)
}

test "only departures take space" {
  var series = List.filled(100_000, u64(0))
  expect coded(series) == []

  series[54_321] = 2
  expect coded(series).size <= 5
}

expect decode(coded([0, 0, 0, 1]), 3) fails Malformed {}

test "series of any lengths are decoded side by side" (shapes: List<(u8, u16)>, seed: u8) {
  var rng = random.new(seed)
  all = shapes.map(((count, most)) => List.filled_by(count, _ => u64(rng.below(Int(most) + 1))))
  bytes = all.map(numbers => coded(numbers))
  jobs = List.filled_by(all.size, i => Coded { bytes: bytes[i], count: all[i].size })
  expect decode_all(jobs) == all.map(numbers => series_of(numbers))
}

test "any bytes decode as they do in the plain coder" (bytes: List<u8>, count: u8) {
  fast: Series? = decode(bytes, count) catch _ { none }
  plain: Series? = series_of(plain_coder.decode(bytes, count)) catch _ { none }
  expect fast == plain
}

test "a byte that stays until the models settle is coded as in the plain coder" {
  byte = each(1, 13, 14, 0x80, 0xff)
  var bytes = List.filled(1_500, u8(byte))
  bytes.extend([each(0, 2, 0x81)])
  bytes.grow_by(1_100, u8(byte))
  expect encode_bytes(bytes) == coded(bytes.map(each => u64(each)))
}
