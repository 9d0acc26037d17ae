// A series of numbers, most of which are expected to fit in a byte.
part proofs/series

// In `small`, this stands for the next of `large`.
pub const escape = 255

pub data Series { small: List<u8> = [], large: List<u64> = [] }

spec fn escapes_before(small: [u8], at: Int) -> Int {
  small[..at.clamp(0, small.size)].count(byte => byte == escape)
}

pub spec fn Series.is_whole(self) -> Bool { @large.size == escapes_before(@small, @small.size) }

pub spec fn Series.number(self, at: Int) -> u64 {
  byte = @small.get(at) else 0
  if byte < escape { u64(byte) } else { @large.get(escapes_before(@small, at)) else 0 }
}

pub spec fn Series.is_zero_from(self, start: Int) -> Bool {
  every at in 0..@small.size { at < start or @small[at] == 0 }
}

pub fn Series.zeros(count: Size) -> Series {
  claim result.small.size == count and result.is_whole() and result.is_zero_from(0)

  Series { small: List.filled(count, u8(0)) }
}

// The numbers that `number_at` gives for 0..count. It's asked again for those that are large.
pub inline fn Series.of(count: Size, number_at: fn(Int) -> u32) -> Series {
  claim result.small.size == count and result.is_whole()
  claim every at in 0..count { result.number(at) == number_at(at) }

  var series = Series.zeros(count)
  edit small = series.small[..count]
  for at in 0..count { small[at] = u8(min(number_at(at), escape)) }

  prove every at in 0..count { small[at] == min(number_at(at), escape) }
  places = escapes_in(small)
  series.large = places.map(at => u64(number_at(at)))
  prove every at in 0..count {
    if series.small[at] == escape {
      series.large.get(escapes_before(series.small, at)) == u64(number_at(at))
    }
  }

  series
}

pub inline fn Series.push(edit self, number: u64) {
  @small.push(u8(min(number, escape)))
  if number >= escape { @large.push(number) }
}

// Sets a number that's zero so far, and comes after all the large ones.
pub inline fn Series.set(edit self, at: Int, number: u64) {
  spec before = old self
  claim @small.size == before.small.size
    and every other in 0..@small.size { other == at or @small[other] == before.small[other] }
  claim if before.is_whole() and before.is_zero_from(at) {
    @is_whole()
      and @is_zero_from(at + 1)
      and @number(at) == number
      and every other in 0..at { @number(other) == before.number(other) }
  }

  spec was = self
  if number < escape {
    @small[at] = u8(number)
  } else {
    @small[at] = escape
    @large.push(number)
  }

  proof if was.is_whole() and was.is_zero_from(at) { setting_keeps_the_rest(was.small, @small, at) }
}

pub simd fn Series.count_nonzero(self, start: Size = 0) -> Int {
  @small[start..].count(byte => byte != 0)
}

// Visits the position and value of each number that isn't zero.
pub inline fn Series.each_nonzero(self, visit: fn(Int, u64)) {
  var at = end_of_zeros(@small, 0), larges = 0
  while at < @small.size {
    visit(at, if @small[at] < escape { @small[at] } else { @large[larges] })
    larges += Int(@small[at] == escape)
    at = end_of_zeros(@small, at + 1)
  }
}

pub inline fn end_of_zeros(bytes: [u8], start: Size) -> Size {
  claim start <= result <= max(start, bytes.size) and every at in start..result { bytes[at] == 0 }
  claim result >= bytes.size or bytes[result] != 0

  var at = start
  while at + 32 <= bytes.size {
    invariant start <= at and every zero in start..at { bytes[zero] == 0 }

    var found = u32(0)
    for k in 0..32 {
      found |= if bytes[at + k] != 0 { u32(1) << k } else { 0 }
    }

    if found != 0 { return at + found.trailing_zeros() }
    at += 32
  }

  while at < bytes.size and bytes[at] == 0 { at += 1 }
  at
}

// Each number's lowest 32 bits.
pub simd fn Series.words(self) -> List<u32> { @words_by(number => u32.wrap(number)) }

// `word_for` is only asked about the large numbers.
pub inline fn Series.words_by(self, word_for: fn(u64) -> u32) -> List<u32> {
  claim result.size == @small.size
  claim every at in 0..@small.size {
    if @is_whole() {
      result[at] == if @small[at] < escape { u32(@small[at]) } else { word_for(@number(at)) }
    }
  }

  var words = @small.map(byte => u32(byte))
  if @large.is_empty() { return words }

  for nth, at in escapes_in(@small) {
    invariant every other in 0..@small.size {
      words[other]
        == if @small[other] == escape and escapes_before(@small, other) < nth {
          word_for(@number(other))
        } else {
          u32(@small[other])
        }
    }

    words[at] = word_for(@large[nth])
  }

  words
}

// Each number's lowest byte.
pub fn Series.into_bytes(take self) -> List<u8> {
  if @large.all(number => number == escape) { @small } else { @words().map(word => u8.wrap(word)) }
}

inline fn escapes_in(small: [u8]) -> List<Int> {
  claim are_escapes(result, small, small.size)

  var places = List<Int>(), start: Size = 0
  while start + 32 <= small.size {
    var found = u32(0)
    for k in 0..32 {
      found |= if small[start + k] == escape { u32(1) << k } else { 0 }
    }

    spec var done = 0
    while found != 0 {
      invariant 0 <= done <= 32 and are_escapes(places, small, start + done)
      invariant every k in 0..32 {
        has_bit32(found, k) == (k >= done and small[start + k] == escape)
      }

      lowest = found.trailing_zeros()
      proof no_more_escapes(places, small, start + done, start + lowest)

      places.push(start + lowest)
      found &= found - 1
      spec done = lowest + 1
    }

    start += 32
  }

  for at in start..small.size {
    if small[at] == escape { places.push(at) }
  }

  places
}

// Reads or writes a series' numbers in order.
pub type Cursor { pub readonly series: Series, pub readonly at: Int, larges: Size }

pub spec fn Cursor.number(self, at: Int) -> u64 { @series.number(at) }

pub spec fn Cursor.has(self, at: Int, number: u64) -> Bool {
  0 <= at < @series.small.size and @series.number(at) == number
}

pub spec fn Cursor.is_reading(self) -> Bool {
  @at >= 0 and @series.is_whole() and @larges == escapes_before(@series.small, @at)
}

pub spec fn Cursor.is_writing(self) -> Bool {
  @at >= 0 and @series.is_whole() and @series.is_zero_from(@at)
}

pub fn Cursor.new(take series: Series) -> Cursor { Cursor { series, at: 0, larges: 0 } }

pub inline fn Cursor.next(edit self) -> u64? {
  spec before = old self
  claim @series == before.series
  claim (result is not none) == (0 <= before.at < @series.small.size)
  claim if before.is_reading() and result is some(number) {
    number == @number(before.at) and @at == before.at + 1 and @is_reading()
  }

  at = @at
  if not (0 <= at < @series.small.size) { return none }
  @at = at + 1
  byte = @series.small[at]
  if byte < escape { return byte }

  @larges += 1
  @series.large[@larges - 1]
}

// The series has to have room.
pub inline fn Cursor.put(edit self, number: u64) {
  spec before = old self
  claim if before.is_writing() {
    @is_writing()
      and @at == before.at + 1
      and @has(before.at, number)
      and every earlier in 0..before.at { @number(earlier) == before.number(earlier) }
  }

  claim @series.small.size == before.series.small.size

  at = @at
  @series.set(at, number)
  @at = at + 1
}

// The numbers that were put.
pub fn Cursor.finish(take self) -> Series {
  @series.small.truncate(@at)
  @series
}
