// Streams a recording through the workers, a block at a time. These run inside
// `workers.standing_by`.
import io
import ./archive { Damage }
import ./lines
import ./recording { Recording }
import ./report { Report }
import ./workers

// Packs `text_size` bytes at most in each block, and returns the list of what was discovered.
pub fn pack(take input: io.Reader, text_size: Size, write: fn([u8]) fails io.Error) -> Text {
  var writer = archive.Writer(), found = Report(), parser = lines.Parser()
  write(archive.signature)
  workers.in_order(
    () => :pack(try next_block(edit input, edit parser, text_size)),
    outcome => {
      :packed(packed) = outcome else panic("any frames can be packed")
      write(writer.record(packed.bytes))
      found.add(packed)
    },
  )

  write(writer.last_record())
  found.text(writer.size)
}

// Reads as many whole lines as fit in `size` bytes. If there's no line feed in them, the parser
// gets them all, and refuses them.
fn next_block(edit input: io.Reader, edit parser: lines.Parser, size: Size) -> Recording? {
  var left = size, wanted = 1
  while left > 0 {
    is_all = input.fill(min(wanted, left)) < wanted or left <= wanted
    available = input.buffered().first_items(left)
    if available.find_last('\n') is some(last) {
      parser.add(available[..=last])
      wanted = available.size - last
      input.skip(last + 1)
      left -= last + 1
    } else if not is_all {
      wanted = 2 * available.size
    } else {
      if left == size { parser.add(available) }
      break
    }
  }

  if left == size { none } else { parser.finish() }
}

pub fn unpack(take input: io.Reader, write: fn([u8]) fails io.Error) {
  var reader = archive.Reader(input)
  workers.in_order(
    () => :unpack(try reader.next_block()),
    outcome => {
      :unpacked(frames) = outcome else fail Damage.corrupt
      lines.format_with(frames, write)
    },
  )
}
