// The payloads of one type, in a block: the number of rules, each rule's column, and a plain column
// for each byte that has bits left over.
import ./columns
import ./departures
import ./ledger { Kept }
import ./recording { FrameType, Table }
import ./rules { Rule }
import ./wire { Malformed }

// With fewer frames, the columns' own sizes would outweigh any saving, so the bytes go in as they
// are.
pub const min_frames = 8

pub fn write(edit out: List<u8>, rows: Table, kept: [Kept]) {
  if rows.count < min_frames {
    wire.put_bytes(edit out, rows.payloads())
    return
  }

  // The count always takes two bytes, so that no rule has a cost outside its own column.
  out.put_le16(u16(kept.size))
  for each in kept { out.extend(each.column.bytes) }
  for index, bits in columns.plain_bits(rows.frame_type.size, kept.map(each => each.column.rule)) {
    out.extend(columns.encode_plain(rows, index, bits))
  }
}

pub fn read(edit input: wire.Reader, frame_type: FrameType, count: Size) -> Table fails Malformed {
  size = frame_type.size
  if count < min_frames {
    bytes = input.bytes()
    if bytes.size != count * size { fail Malformed {} }
    return Table.of_rows(frame_type, count, bytes)
  }

  rule_count = input.le16()
  if rule_count > 8 * size { fail Malformed {} }
  var kept = List<Rule>(), coded = List<[u8]>()
  for _ in 0..rule_count {
    kept.push(columns.read_rule(edit input, size))
    coded.push(input.bytes())
  }

  // Plain bits go in first, since a check may cover them.
  var rows = Table { frame_type, count, bytes: List.filled(count * size, u8(0)) }
  for index, bits in columns.plain_bits(size, kept) {
    columns.read_plain(edit input, edit rows, index, bits)
  }

  for i, rule in kept { rule.restore(edit rows, departures.decode(coded[i], count)) }
  rows
}
