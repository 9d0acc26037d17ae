// The payloads of one type, in a block: the number of rules, each rule's column, and a plain column
// for each byte that has bits left over.
import ./columns
import ./departures { Coded }
import ./ledger { Kept }
import ./recording { FrameType, Table }
import ./rules { Rule }
import ./series { Series }
import ./wire { Malformed }

// With fewer frames, the columns' own sizes would outweigh any saving, so the bytes go in as they
// are.
pub const min_frames = 8

pub spec fn size_with(rows: Table, kept: [Kept]) -> Int {
  2
    + kept.sum(each => each.column.bytes.size)
    + columns.plain_total(rows, columns.uncovered(rows.frame_type.size, ledger.rules_of(kept)))
}

// The payloads would take more room without any one of their rules, by just what the list says.
pub proof fn each_rule_pays(rows: Table, kept: [Kept], i: Int) {
  spec loss = size_with(rows, kept.without(i)) - size_with(rows, kept)

  require ledger.are_measured(kept, rows), 0 <= i < kept.size

  claim loss > 0 and loss == kept[i].spared - kept[i].column.bytes.size

  prove ledger.rules_of(kept.without(i)) == ledger.rules_of(kept).without(i)
}

pub fn write(edit out: List<u8>, rows: Table, kept: [Kept]) {
  proved require ledger.are_measured(kept, rows)
  claim if rows.count >= min_frames { out.size == old out.size + size_with(rows, kept) }

  if rows.count < min_frames {
    wire.put_bytes(edit out, rows.payloads())
    return
  }

  // The count always takes two bytes, so that no rule has a cost outside its own column.
  out.put_le16(u16(kept.size))
  for done, each in kept {
    invariant out.size == old out.size + 2 + kept[..done].sum(one => one.column.bytes.size)

    out.extend(each.column.bytes)
  }

  plain_bits = columns.plain_bits(rows.frame_type.size, kept.map(each => each.column.rule))
  proof columns.is_uncovered(plain_bits, ledger.rules_of(kept))
  spec start = out.size
  for index, bits in plain_bits {
    invariant out.size == start + columns.plain_total(rows, plain_bits[..index])

    proof columns.one_more_plain(rows, plain_bits, index)
    out.extend(columns.encode_plain(rows.column(index), bits))
  }
}

// A type's payloads as a block has them. `raw` is for those of too few frames to have columns.
pub type Stored {
  frame_type: FrameType,
  pub readonly count: Size,
  raw: [u8] = [],
  parts: List<(Part, [u8])> = [],
}

type Part = plain(index: Int, bits: u8) | rule(Rule)

pub fn read(edit input: wire.Reader, frame_type: FrameType, count: Size) -> Stored fails Malformed {
  size = frame_type.size
  if count < min_frames {
    raw = input.bytes()
    if raw.size != count * size { fail Malformed {} }
    return Stored { frame_type, count, raw }
  }

  rule_count = input.le16()
  if rule_count > 8 * size { fail Malformed {} }
  var kept = List<Rule>(), ruled = List<(Part, [u8])>()
  for i in 0..rule_count {
    kept.push(columns.read_rule(edit input, size))
    ruled.push((:rule(kept[i]), input.bytes()))
  }

  // Plain bits go in first, since a check may cover them.
  var parts = List<(Part, [u8])>()
  for index, bits in columns.plain_bits(size, kept) {
    if bits != 0 { parts.push((:plain(index, bits), input.bytes())) }
  }

  parts.append(ruled)
  Stored { frame_type, count, parts }
}

pub fn Stored.rules(self) -> List<Rule> {
  @parts.filter_map(((part, _)) => if part is :rule(rule) { rule } else { none })
}

// Whether there's anything to decode. A plain column may be stored as it is, and no bytes at all
// stand for zeros.
fn Stored.is_coded(self, part: Part, bytes: [u8]) -> Bool {
  not bytes.is_empty() and not (part is :plain(_, _) and bytes.size == @count)
}

// Passes each type's table to `keep`. They're decoded together, which is quicker.
pub fn restore_all(all: [Stored], keep: fn(take Table)) fails Malformed {
  var coded = List<Coded>()
  for stored in all {
    for (part, bytes) in stored.parts {
      if stored.is_coded(part, bytes) { coded.push(Coded { bytes, count: stored.count }) }
    }
  }

  var decoded = departures.decode_all(coded)
  decoded.reverse()
  for stored in all { keep(stored.restore(edit decoded)) }
}

// Takes the series of its coded parts from the end of `decoded`.
fn Stored.restore(self, edit decoded: List<Series>) -> Table {
  if @count < min_frames { return Table.of_rows(@frame_type, @count, @raw) }

  var rows = Table {
    frame_type: @frame_type,
    count: @count,
    bytes: List.filled(@count * @frame_type.size, u8(0)),
  }

  for (part, bytes) in @parts {
    series = if @is_coded(part, bytes) { decoded.pop() } else { none }
    match part {
      :plain(index, bits) => match take series {
        some(values) => columns.restore_plain(edit rows, index, bits, values.into_bytes())
        none => columns.restore_plain(edit rows, index, bits, bytes)
      }
      :rule(rule) => rule.restore(edit rows, series else Series.zeros(@count))
    }
  }

  rows
}
