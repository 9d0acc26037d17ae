test between {
  5, 5, 0xff   => 0
  5, 4, 0xff   => 1
  5, 6, 0xff   => 2
  15, 0, 0xf   => 2
  0, 128, 0xff => 255
  0, 1, 1      => 1
}

test "departures and the runs between them come back" (runs: List<(u8, u64)>, last_run: u8) {
  var series = List<u64>()
  for (zeros, departure) in runs {
    series.grow_by(zeros, 0)
    series.push(departure)
  }

  series.grow_by(last_run, 0)
  expect decode(encode(series), series.size) == series
}

test "numbers of every width come back" {
  var series: List<u64> = [13, 14, u64.max_value()]
  for width in 0..64 { series.extend([(u64(1) << width) - 1, u64(1) << width]) }
  expect decode(encode(series), series.size) == series
}

test "only departures take space" {
  var series = List.filled(100_000, u64(0))
  expect encode(series) == []

  series[54_321] = 2
  expect encode(series).size <= 5
  expect decode(encode(series), series.size) == series
}

expect decode(encode([0, 0, 0, 1]), 3) fails Malformed {}
