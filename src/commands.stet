// Streams a recording through the cores, a batch of blocks at a time.
import cores
import io
import ./archive { Damage }
import ./block
import ./lines { BadLine }
import ./report { Report }

// A bad line's number is within its block, which can't know how many lines came before it.
type Outcome = packed(block.Packed) | refused(BadLine)

// Packs `text_size` bytes at most in each block, and returns the list of what was discovered.
pub fn pack(take input: io.Reader, text_size: Size, write: fn([u8]) fails io.Error) -> Text {
  var writer = archive.Writer(), found = Report()
  write(archive.signature)
  in_batches(
    () => next_lines(edit input, text_size),
    texts => {
      for outcome in cores.map(texts, text => pack_text(text)) {
        match outcome {
          :packed(packed) => {
            write(writer.record(packed.bytes))
            found.add(packed)
          }
          :refused(line) => fail BadLine { ..line, number: found.frames + line.number }
        }
      }
    },
  )

  write(writer.last_record())
  found.text(writer.size)
}

// Returns as many whole lines as fit in `size` bytes. If there's no line feed in them, it returns
// them all, for the parser to refuse.
fn next_lines(edit input: io.Reader, size: Size) -> List<u8>? {
  if input.fill(size) == 0 { return none }
  available = input.buffered().first_items(size)
  end = if available.find_last('\n') is some(last) { last + 1 } else { available.size }
  text = copy available[..end]
  input.skip(end)
  text
}

fn pack_text(text: [u8]) -> Outcome {
  frames = lines.parse(text) catch line { return :refused(line) }
  :packed(block.pack(frames))
}

pub fn unpack(take input: io.Reader, write: fn([u8]) fails io.Error) {
  var reader = archive.Reader(input)
  in_batches(
    () => reader.next_block(),
    blocks => {
      for text in cores.map(blocks, packed => unpack_text(packed)) { write(text) }
    },
  )
}

fn unpack_text(packed: [u8]) -> List<u8> {
  lines.format(block.unpack(packed) catch _ { fail Damage.corrupt })
}

fn in_batches<E>(next: fn() -> List<u8>? fails E, handle: fn([List<u8>]) fails E) {
  var batch = List<List<u8>>()
  while next() is some(item) {
    batch.push(item)
    if batch.size == cores.count() {
      handle(batch)
      batch.clear()
    }
  }

  handle(batch)
}
