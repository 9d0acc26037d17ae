// Each part of a line is stored as whole words or vectors, and the next part overwrites the excess.
part of lines

// Text is passed on while it's still in the core's cache.
const buffer_size = 256 << 10

// The longest line, and the excess after it.
const line_room = max_line_size + 2 * piece_size

// Passes the text to `write`, some lines at a time.
pub fn format_with<E>(frames: Recording, write: fn([u8]) fails E) fails E {
  var sources = List<Source>(), start = 0
  for rows in frames.tables {
    (size, stride) = (rows.frame_type.size, transpose.stride_for(rows.frame_type.size))
    label = label_of(rows.frame_type)

    // An empty payload's line feed is the label's last character.
    end = u16(label_size + 2 * size - Int(size == 0))
    sources.push(Source { label, next: u32(start), stride, end })
    start += rows.count * stride
  }

  var payloads = List.filled(start + piece_size, u8(0))
  for index, rows in frames.tables {
    transpose.to_rows(rows, edit payloads[sources[index].next..])
  }

  count = frames.order.size
  var buffer = List.filled(min(buffer_size, count * max_overhead + 2 * start) + line_room, u8(0))
  var done = 0, used = 0
  while done < count {
    (order, times) = (frames.order[done..], frames.times[done..count])
    (line_count, size) =
      put_lines(order, times, head_of(times[0]), edit sources, payloads, edit buffer[used..])
    done += line_count
    used += size
    if done == count or used + line_room > buffer.size {
      write(buffer[..used])
      used = 0
    }
  }

  if not frames.torn_line.is_empty() { write(frames.torn_line) }
}

pub fn fingerprint_of(frames: Recording) -> Fingerprint {
  var printed = Fingerprint {}
  format_with(frames, piece => printed.add(piece))
  printed
}

// `next` is where the type's next payload begins, and `end` is how far its line feed is from its
// time.
data Source { label: u64, next: u32, stride: u16, end: u16 }

// Goes on while the times have this head and the buffer has room. Returns the number of lines and
// of bytes.
simd fn put_lines(
  order: [u32],
  times: [Time],
  head: Head,
  edit sources: [Source],
  payloads: [u8],
  edit buffer: [u8],
) -> (Int, Int) {
  require order.size == times.size

  var at: Size = 0
  for i, index in order {
    from_least = u64(times[i]) -% head.least
    if from_least >= u64(head.times) or at + line_room > buffer.size { return (i, at) }
    edit line = buffer[at..at + line_room]
    for k in 0..16 { line[k] = head.digits[k] }
    line.store_le64(
      head.size,
      eight_digits(u32.wrap(from_least) +% head.least_tail) >> head.missing_bits,
    )

    edit source = sources[index]
    (from, stride, end) = (source.next, source.stride, source.end)
    source.next = from +% u32(stride)
    line.store_le64(head.time_size, source.label)
    start = head.time_size + label_size
    put_piece(edit line, start, payloads[from..Int(from) + piece_size])
    if stride > piece_size {
      put_later_pieces(edit line[start..], payloads[from..Int(from) + stride])
    }

    line[head.time_size + end] = '\n'
    at += head.time_size + end + 1
  }

  (order.size, at)
}

inline fn put_later_pieces(edit digits: [u8], row: [u8]) {
  var at = piece_size
  while at + piece_size <= row.size {
    put_piece(edit digits, 2 * at, row[at..at + piece_size])
    at += piece_size
  }
}

inline fn put_piece(edit line: [u8], at: Int, bytes: [u8]) {
  require bytes.size == piece_size, 0 <= at <= line.size - 2 * piece_size

  var values = [u8(0); 2 * piece_size]
  for k in 0..piece_size {
    values[2 * k] = bytes[k] >> 4
    values[2 * k + 1] = bytes[k] & 15
  }

  for k in 0..2 * piece_size { values[k] = hex_row[values[k] & 15] }
  for k in 0..2 * piece_size { line[at + k] = values[k] }
}

// What so many `times` from `least` on have in common. A time with no head has `missing_bits` for
// the zeros that its tail would begin with.
data Head {
  least: u64,
  least_tail: u32,
  times: u32,
  digits: [u8; 16],
  size: Int where 0 <= it <= 16,
  time_size: Int where 1 <= it <= max_time_digits,
  missing_bits: Int where 0 <= it < 64,
}

fn head_of(time: Time) -> Head {
  var digits = [u8(0); 16]
  if time < tail_values {
    time_size = put_short_number(edit digits, time)
    least = if time_size == 1 { 0 } else { 10.pow(time_size - 1) }
    missing_bits = 8 * (tail_digits - time_size)
    times = u32(10.pow(time_size) - least)
    return Head {
      least: u64(least),
      least_tail: u32(least),
      times,
      digits,
      size: 0,
      time_size,
      missing_bits,
    }
  }

  number = time / tail_values
  var size = 0
  if number < tail_values {
    size = put_short_number(edit digits, number)
  } else {
    size = put_short_number(edit digits, number / tail_values) + tail_digits
    digits.store_le64(size - tail_digits, eight_digits(u32(number % tail_values)))
  }

  least = u64(number * tail_values)
  Head {
    least,
    least_tail: 0,
    times: tail_values,
    digits,
    size,
    time_size: size + tail_digits,
    missing_bits: 0,
  }
}

// Returns the number of digits, which is at most eight.
fn put_short_number(edit text: [u8], number: Int) -> Int {
  digits = eight_digits(u32(number))
  zeros = min(7, (digits & 0x0f0f_0f0f_0f0f_0f0f).trailing_zeros() / 8)
  text.store_le64(0, digits >> (8 * zeros))
  8 - zeros
}

const four_digits: [u32; 10_000] = all_four_digits()

fn all_four_digits() -> [u32; 10_000] {
  var all = [u32(0); 10_000]
  for number in 0..all.size { all[number] = number.zero_pad(4).bytes.load_le32(0) }
  all
}

inline fn eight_digits(number: u32) -> u64 {
  u64(four_digits[number / 10_000]) | (u64(four_digits[number % 10_000]) << 32)
}
