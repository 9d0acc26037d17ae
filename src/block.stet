// A recording is packed in blocks that share nothing. That bounds memory, lets every core work, and
// lets each block have rules of its own when the plant's behavior changes.
//
//   the number of frame types
//   for each type: its identifier, its size, its number of frames, and their payloads (payloads.stet)
//   the timeline (timeline.stet)
//   only if the recording's last line is torn: its text
import ./checks
import ./columns
import ./copies
import ./counters
import ./cycle_choice
import ./fields { is_set }
import ./fingerprint { Fingerprint }
import ./fits { Fit }
import ./layout
import ./ledger { Kept }
import ./lines
import ./meter { Constants }
import ./payloads
import ./recording { FrameType, Recording, Table, max_payload_size }
import ./rules { Rule, are_apart, covering }
import ./survey { Survey }
import ./timeline
import ./wire { Malformed }

// A block holds at most this much of the recording's text.
pub const max_text_size = 8 << 20

// `text` is what the frames were read from.
pub type Packed {
  pub readonly bytes: List<u8>,
  pub readonly text: Fingerprint,
  pub readonly types: List<PackedType>,
  pub readonly timeline: timeline.Timeline,
  pub readonly is_torn: Bool,
}
  // The original may be deleted once it's packed, so a block that wouldn't come back can't be made.
  claim comes_back_as(@bytes, @text)

spec fn comes_back_as(packed: [u8], text: Fingerprint) -> Bool {
  unpack(packed) returns frames and lines.fingerprint_of(frames) == text
}

pub data PackedType { frame_type: FrameType, frames: Int, rules: List<Kept> }

// `known` only saves time.
pub fn pack(frames: Recording, text: Fingerprint, edit known: Constants) -> Packed {
  claim result.text == text and unpack(result.bytes) == frames

  var out = List<u8>(), types = List<PackedType>()
  wire.put_number(edit out, frames.tables.size)
  for rows in frames.tables {
    wire.put_number(edit out, rows.frame_type.id)
    wire.put_number(edit out, rows.frame_type.size)
    wire.put_number(edit out, rows.count)

    kept = discover(rows, edit known)
    payloads.write(edit out, rows, kept)
    types.push(PackedType { frame_type: rows.frame_type, frames: rows.count, rules: kept })
  }

  found = cycle_choice.discover(frames)
  out.extend(found.bytes)
  is_torn = not frames.torn_line.is_empty()
  if is_torn { wire.put_bytes(edit out, frames.torn_line) }

  if not unpacks_to(out, frames, text) { panic("a packed block didn't unpack to the same text") }
  Packed { bytes: out, text, types, timeline: found, is_torn }
}

fn discover(rows: Table, edit known: Constants) -> List<Kept> {
  claim ledger.are_measured(result, rows)

  // No other rule, such as a slowly changing one, has a bit of a counter that was found.
  claim rows.count < payloads.min_frames
    or (last counters_among(_, _, _) returned found and every fit in found {
      every kept in result {
        kept.column.rule == fit.rule() or not kept.column.rule.field.overlaps(fit.field)
      }
    })

  if rows.count < payloads.min_frames { return [] }

  facts = Survey(rows)
  var search = layout.Search(facts)
  search.costs.recall(edit known)
  size = rows.frame_type.size
  var counter_search = counters.Search(facts)
  counting = counter_search.find(columns.plain_bits(size, []))
  (found_checks, lookalikes) = checks.find(edit search, counting)
  derived = copies.added_to(found_checks, lookalikes, counting, edit search).rules

  found = counters_among(columns.plain_bits(size, derived), counting, edit counter_search)
  counter_rules = found.map(fit => fit.rule())

  // Checks and copies go last, since they're worked out from the other fields.
  settled = counter_rules + derived
  proposed = search.payload(settled).rules + settled
  prove every fit in found { proposed.has(fit.rule()) }

  ledger.keep_paying(proposed, edit search.costs.whole)
}

// The counters in the bits that checks and copies leave `free`. The `earlier` ones were found among
// all the bits, and stand if they've lost none.
fn counters_among(free: [u8], earlier: [Fit], edit search: counters.Search) -> List<Fit> {
  proved require every at: Size { earlier.count(fit => fit.field.has(at)) <= 1 }
  claim every at: Size {
    result.count(fit => fit.field.has(at)) <= Int(is_set(free, at))
  }

  for fit in earlier {
    if not fit.field.is_within(free) { return search.find(copy free) }
  }

  copy earlier
}

// This runs the code that the `unpack` command does, so it covers reading and printing the text
// too.
fn unpacks_to(packed: [u8], frames: Recording, text: Fingerprint) -> Bool {
  claim if result { unpack(packed) == frames and comes_back_as(packed, text) }

  restored = unpack(packed) catch _ { return false }
  restored == frames and lines.fingerprint_of(restored) == text
}

pub fn unpack(packed: [u8]) -> Recording fails Malformed { read(packed).frames }

// A block's frames, and what they were predicted by. `rules` has those of each table.
pub data Contents { frames: Recording, rules: List<List<Rule>>, placements: timeline.Placements }

pub fn read(packed: [u8]) -> Contents fails Malformed {
  var input = wire.Reader(packed), frames = Recording {}
  (counts, kept) = read_tables(edit input, rows => frames.tables.push(rows))

  count = counts.sum(each => Int(each))
  frames.order.reserve_exact(count)
  frames.times.reserve_exact(count)
  placements = timeline.read(edit input, counts, (order, times) => {
    frames.order.extend(order)
    frames.times.extend(times)
  })

  if input.remaining() > 0 {
    frames.torn_line = input.bytes()
    lines.check_torn_line(frames.torn_line) catch _ { fail Malformed {} }
  }

  if input.remaining() > 0 { fail Malformed {} }
  Contents { frames, rules: kept, placements }
}

// Passes each table to `keep`, and returns how many frames each has, and its rules.
fn read_tables(edit input: wire.Reader, keep: fn(take Table)) -> (List<Size>, List<List<Rule>>)
    fails Malformed {
  var stored = List<payloads.Stored>(), text_left = max_text_size
  for _ in 0..input.number(input.remaining()) {
    id = u16(input.number(u16.max_value()))
    frame_type = FrameType { id, size: input.number(max_payload_size) }

    // A few bytes can stand for any number of frames, so the count is checked before it's used.
    least_line_size = lines.min_line_size + 2 * frame_type.size
    count = input.number(text_left / least_line_size)
    if count == 0 { fail Malformed {} }
    text_left -= count * least_line_size

    stored.push(payloads.read(edit input, frame_type, count))
  }

  payloads.restore_all(stored, keep)
  (stored.map(each => each.count), stored.map(each => each.rules()))
}
