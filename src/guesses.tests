fn counter_in(series: [u32], mask: u32) -> Counter? {
  var pairs = List<u32>()
  for i in 1..series.size { pairs.extend(series[i - 1..=i]) }
  counter(pairs, mask)
}

test counter_in {
  [14, 15, 0, 1, 3, 4], 15  => Counter { step: 1, low: 0, high: 15 }
  [12, 13, 14, 0, 1, 2], 15 => Counter { step: 1, low: 0, high: 14 }
  [3, 2, 1, 3, 2, 1], 255   => Counter { step: 2, low: 1, high: 3 }
  [7, 7, 7, 8, 8], 255      => none
  [0x10, 0x20, 0x30], 255   => none
  [0x30, 0x60, 0x90], 255   => none
  [9, 200, 31, 77, 5], 255  => none
}

test constant {
  [4, 9, 9, 5, 9] => 9
  [4, 9, 9, 5]    => none
}
