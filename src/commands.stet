// Streams a recording through the workers, a block at a time. These run inside
// `workers.standing_by`.
import io
import ./archive { Damage }
import ./faults
import ./fingerprint { Fingerprint }
import ./lines
import ./report { Report }
import ./selection { Selection }
import ./workers

// Packs `text_size` bytes at most in each block, and returns the list of what was discovered.
pub fn pack(take input: io.Reader, text_size: Size, write: fn([u8]) fails io.Error) -> Text {
  var writer = archive.Writer(), found = Report(), parser = lines.Parser()
  write(archive.signature)
  workers.in_order(
    () => next_block(edit input, edit parser, text_size),
    outcome => {
      :packed(packed) = outcome else panic("any frames can be packed")
      write(writer.record(packed.bytes))
      found.add(packed)
    },
  )

  write(writer.last_record())
  found.text(writer.size)
}

// Reads as many whole lines as fit in `size` bytes. If there's no line feed in them, the parser
// gets them all, as a last line that's torn or a line that's too long.
fn next_block(edit input: io.Reader, edit parser: lines.Parser, size: Size) -> workers.Job? {
  spec start = (old input).position()
  require size > 0
  claim never uses files except [files.read]

  claim if succeeds { input.position() <= start + size }

  // A job's fingerprint is of all the bytes that were taken from the input, and there's another job
  // until the input ends.
  claim every contents: List<u8> {
    if succeeds and io.holds(input.name, contents) and start <= contents.size <= input.end {
      match result {
        some(job) => job is :pack(_, text)
          and start < input.position() <= contents.size
          and text.is_of(contents[start..input.position()])
        none => start == contents.size
      }
    }
  }

  var text = Fingerprint {}, wanted = 1
  while text.size < size {
    invariant wanted > 0 and 0 <= text.size <= size and input.position() == start + text.size

    // The fingerprint keeps up with the input, a piece at a time.
    invariant every contents: List<u8> {
      if io.holds(input.name, contents) and start <= contents.size <= input.end {
        input.position() <= contents.size and text.is_of(contents[start..input.position()])
      }
    }

    left = size - text.size
    is_all = input.fill(min(wanted, left)) < wanted or left <= wanted
    available = input.buffered().first_items(left)
    taken = if available.find_last('\n') is some(last) {
      available[..=last]
    } else if not is_all {
      wanted = 2 * available.size
      continue
    } else if text.size == 0 and not available.is_empty() {
      available
    } else {
      break
    }

    parser.add(taken)
    text.add(taken)
    wanted = available.size - taken.size + 1
    input.skip(taken.size)
  }

  if text.size == 0 { none } else { :pack(parser.finish(), text) }
}

pub data LeftOut {}

// With `must_keep_all`, as for a packed file that's about to be deleted, it fails at the first
// block that the selection would leave anything out of.
pub fn unpack(
  take input: io.Reader,
  selection: Selection,
  write: fn([u8]) fails io.Error,
  must_keep_all: Bool = false,
) {
  var reader = archive.Reader(input)
  workers.in_order(
    () => :unpack(try reader.next_block(), if must_keep_all { Selection {} } else { selection }),
    outcome => {
      :unpacked(frames) = outcome else fail Damage.corrupt
      if must_keep_all and not selection.keeps_all(frames) { fail LeftOut {} }
      lines.format_with(frames, write)
    },
  )
}

pub fn list_faults(take input: io.Reader, query: faults.Query, write: fn([u8]) fails io.Error) {
  var reader = archive.Reader(input), printer = faults.Printer(query.selection)
  workers.in_order(
    () => :inspect(try reader.next_block(), query),
    outcome => {
      :inspected(found) = outcome else fail Damage.corrupt
      printer.print(found, write)
    },
  )
}
