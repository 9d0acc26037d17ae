// Streams a recording through the workers, a block at a time. These run inside
// `workers.standing_by`.
import io
import ./archive { Damage }
import ./lines { BadLine }
import ./report { Report }
import ./workers

// Packs `text_size` bytes at most in each block, and returns the list of what was discovered.
pub fn pack(take input: io.Reader, text_size: Size, write: fn([u8]) fails io.Error) -> Text {
  var writer = archive.Writer(), found = Report(), lines_read = 0
  write(archive.signature)
  workers.in_order(
    () => {
      frames = lines.parse(try next_lines(edit input, text_size)) catch BadLine(line) {
        fail BadLine { ..line, number: lines_read + line.number }
      }

      lines_read += frames.times.size
      :pack(frames)
    },
    outcome => {
      :packed(packed) = outcome else panic("any frames can be packed")
      write(writer.record(packed.bytes))
      found.add(packed)
    },
  )

  write(writer.last_record())
  found.text(writer.size)
}

// Returns as many whole lines as fit in `size` bytes. If there's no line feed in them, it returns
// them all, for the parser to refuse.
fn next_lines(edit input: io.Reader, size: Size) -> List<u8>? {
  if input.fill(size) == 0 { return none }
  available = input.buffered().first_items(size)
  end = if available.find_last('\n') is some(last) { last + 1 } else { available.size }
  text = copy available[..end]
  input.skip(end)
  text
}

pub fn unpack(take input: io.Reader, write: fn([u8]) fails io.Error) {
  var reader = archive.Reader(input)
  workers.in_order(
    () => :unpack(try reader.next_block()),
    outcome => {
      :unpacked(frames) = outcome else fail Damage.corrupt
      write(lines.format(frames))
    },
  )
}
