// A series of numbers, most of which are expected to fit in a byte.

// In `small`, this stands for the next of `large`.
pub const escape = 255

pub data Series { small: List<u8> = [], large: List<u64> = [] }

pub fn Series.zeros(count: Size) -> Series { Series { small: List.filled(count, u8(0)) } }

// The numbers that `number_at` gives for 0..count. It's asked again for those that are large.
pub inline fn Series.of(count: Size, number_at: fn(Int) -> u32) -> Series {
  var series = Series.zeros(count)
  edit small = series.small[..count]
  for at in 0..count { small[at] = u8(min(number_at(at), escape)) }

  var larges = List<u64>()
  each_escape(small, at => larges.push(number_at(at)))
  series.large = larges
  series
}

pub inline fn Series.push(edit self, number: u64) {
  @small.push(u8(min(number, escape)))
  if number >= escape { @large.push(number) }
}

// Sets a number that's zero so far, and comes after all the large ones.
pub inline fn Series.set(edit self, at: Int, number: u64) {
  if number < escape {
    @small[at] = u8(number)
  } else {
    @small[at] = escape
    @large.push(number)
  }
}

pub simd fn Series.count_nonzero(self, start: Size = 0) -> Int {
  @small[start..].count(byte => byte != 0)
}

// Visits the position and value of each number that isn't zero.
pub inline fn Series.each_nonzero(self, visit: fn(Int, u64)) {
  var at = end_of_zeros(@small, 0), larges = 0
  while at < @small.size {
    visit(at, if @small[at] < escape { @small[at] } else { @large[larges] })
    larges += Int(@small[at] == escape)
    at = end_of_zeros(@small, at + 1)
  }
}

pub inline fn end_of_zeros(bytes: [u8], start: Size) -> Size {
  var at = start
  while at + 32 <= bytes.size {
    var found = u32(0)
    for k in 0..32 {
      found |= if bytes[at + k] != 0 { u32(1) << k } else { 0 }
    }

    if found != 0 { return at + found.trailing_zeros() }
    at += 32
  }

  while at < bytes.size and bytes[at] == 0 { at += 1 }
  at
}

// Each number's lowest 32 bits.
pub simd fn Series.words(self) -> List<u32> { @words_by(number => u32.wrap(number)) }

// `word_for` is only asked about the large numbers.
pub inline fn Series.words_by(self, word_for: fn(u64) -> u32) -> List<u32> {
  var words = @small.map(byte => u32(byte)), larges = 0
  if @large.is_empty() { return words }

  each_escape(@small, at => {
    words[at] = word_for(@large[larges])
    larges += 1
  })

  words
}

// Each number's lowest byte.
pub fn Series.into_bytes(take self) -> List<u8> {
  if @large.all(number => number == escape) { @small } else { @words().map(word => u8.wrap(word)) }
}

inline fn each_escape(small: [u8], visit: fn(Int)) {
  var start: Size = 0
  while start + 32 <= small.size {
    var found = u32(0)
    for k in 0..32 {
      found |= if small[start + k] == escape { u32(1) << k } else { 0 }
    }

    while found != 0 {
      visit(start + found.trailing_zeros())
      found &= found - 1
    }

    start += 32
  }

  for at in start..small.size {
    if small[at] == escape { visit(at) }
  }
}

// Reads or writes a series' numbers in order.
pub type Cursor { series: Series, at: Int, larges: Size }

pub fn Cursor.new(take series: Series) -> Cursor { Cursor { series, at: 0, larges: 0 } }

pub inline fn Cursor.next(edit self) -> u64? {
  at = @at
  if not (0 <= at < @series.small.size) { return none }
  @at = at + 1
  byte = @series.small[at]
  if byte < escape { return byte }

  @larges += 1
  @series.large[@larges - 1]
}

// The series has to have room.
pub inline fn Cursor.put(edit self, number: u64) {
  at = @at
  @series.set(at, number)
  @at = at + 1
}

// The numbers that were put.
pub fn Cursor.finish(take self) -> Series {
  @series.small.truncate(@at)
  @series
}
