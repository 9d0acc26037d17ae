// A recording is packed in blocks that share nothing. That bounds memory, lets every core work, and
// lets each block have rules of its own when the plant's behavior changes.
//
//   the number of frame types
//   for each type: its identifier, its size, its number of frames, and their payloads (payloads.stet)
//   the timeline (timeline.stet)
import ./checks
import ./columns
import ./counters
import ./layout
import ./ledger { Kept }
import ./lines
import ./meter { Constants }
import ./payloads
import ./recording { FrameType, Recording, Table, max_payload_size }
import ./survey { Survey }
import ./timeline
import ./wire { Malformed }

// A block holds at most this much of the recording's text.
pub const max_text_size = 8 << 20

pub data Packed { bytes: List<u8>, types: List<PackedType>, timeline: timeline.Timeline }
pub data PackedType { frame_type: FrameType, frames: Int, rules: List<Kept> }

// `known` only saves time.
pub fn pack(frames: Recording, edit known: Constants) -> Packed {
  var out = List<u8>(), types = List<PackedType>()
  wire.put_number(edit out, frames.tables.size)
  for rows in frames.tables {
    wire.put_number(edit out, rows.frame_type.id)
    wire.put_number(edit out, rows.frame_type.size)
    wire.put_number(edit out, rows.count)

    rules = discover(rows, edit known)
    payloads.write(edit out, rows, rules)
    types.push(PackedType { frame_type: rows.frame_type, frames: rows.count, rules })
  }

  found = timeline.discover(frames)
  out.extend(found.bytes)

  // The original may be deleted once it's packed, so a bug has to show now.
  if not unpacks_to(out, frames) { panic("a packed block didn't unpack to the same frames") }
  Packed { bytes: out, types, timeline: found }
}

fn discover(rows: Table, edit known: Constants) -> List<Kept> {
  if rows.count < payloads.min_frames { return [] }

  facts = Survey(rows)
  var search = layout.Search(facts)
  search.costs.recall(edit known)
  check_rules = checks.find(edit search).map(check => check.rule())
  unchecked = columns.plain_bits(rows.frame_type.size, check_rules)

  // Checks go last, since they're worked out from the other fields.
  settled = counters.find(facts, unchecked).map(fit => fit.rule()) + check_rules
  proposed = search.payload(settled).rules + settled
  ledger.keep_paying(proposed, edit search.costs.whole)
}

// This compares each part as it's decoded, so that the block isn't in memory twice.
fn unpacks_to(packed: [u8], frames: Recording) -> Bool {
  var input = wire.Reader(packed), is_same = true, tables_seen = 0, frames_seen = 0
  {
    counts = read_tables(edit input, rows => {
      is_same = is_same and frames.tables.get(tables_seen) == rows
      tables_seen += 1
    })

    if not is_same or counts.size != frames.tables.size { return false }
    timeline.read(edit input, counts, (order, times) => {
      (start, end) = (frames_seen, frames_seen + order.size)
      is_same = is_same and frames.order[start..end] == order and frames.times[start..end] == times
      frames_seen = end
    })
  } catch _ {
    return false
  }

  is_same and frames_seen == frames.order.size and input.remaining() == 0
}

pub fn unpack(packed: [u8]) -> Recording fails Malformed {
  var input = wire.Reader(packed), frames = Recording {}
  counts = read_tables(edit input, rows => frames.tables.push(rows))

  count = counts.sum(each => Int(each))
  frames.order.reserve_exact(count)
  frames.times.reserve_exact(count)
  timeline.read(edit input, counts, (order, times) => {
    frames.order.extend(order)
    frames.times.extend(times)
  })

  if input.remaining() > 0 { fail Malformed {} }
  frames
}

// Passes each table to `keep`, and returns how many frames each has.
fn read_tables(edit input: wire.Reader, keep: fn(take Table)) -> List<Size> fails Malformed {
  var stored = List<payloads.Stored>(), text_left = max_text_size
  for _ in 0..input.number(input.remaining()) {
    id = u16(input.number(u16.max_value()))
    frame_type = FrameType { id, size: input.number(max_payload_size) }

    // A few bytes can stand for any number of frames, so the count is checked before it's used.
    least_line_size = lines.min_line_size + 2 * frame_type.size
    count = input.number(text_left / least_line_size)
    if count == 0 { fail Malformed {} }
    text_left -= count * least_line_size

    stored.push(payloads.read(edit input, frame_type, count))
  }

  payloads.restore_all(stored, keep)
  stored.map(each => each.count)
}
