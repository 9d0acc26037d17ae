// The payloads of one type, in a block: the number of rules, each rule's column, and a plain column
// for each byte that has bits left over.
import ./columns
import ./departures { Coded }
import ./ledger { Kept }
import ./recording { FrameType, Table }
import ./rules { Rule }
import ./wire { Malformed }

// With fewer frames, the columns' own sizes would outweigh any saving, so the bytes go in as they
// are.
pub const min_frames = 8

pub fn write(edit out: List<u8>, rows: Table, kept: [Kept]) {
  if rows.count < min_frames {
    wire.put_bytes(edit out, rows.payloads())
    return
  }

  // The count always takes two bytes, so that no rule has a cost outside its own column.
  out.put_le16(u16(kept.size))
  for each in kept { out.extend(each.column.bytes) }
  for index, bits in columns.plain_bits(rows.frame_type.size, kept.map(each => each.column.rule)) {
    out.extend(columns.encode_plain(rows, index, bits))
  }
}

pub fn read(edit input: wire.Reader, frame_type: FrameType, count: Size) -> Table fails Malformed {
  size = frame_type.size
  if count < min_frames {
    bytes = input.bytes()
    if bytes.size != count * size { fail Malformed {} }
    return Table.of_rows(frame_type, count, bytes)
  }

  rule_count = input.le16()
  if rule_count > 8 * size { fail Malformed {} }
  var kept = List<Rule>(), coded = List<Coded>()
  for _ in 0..rule_count {
    kept.push(columns.read_rule(edit input, size))
    coded.push(Coded { bytes: input.bytes(), count })
  }

  // Plain bits go in first, since a check may cover them.
  var rows = Table { frame_type, count, bytes: List.filled(count * size, u8(0)) }
  var coded_plain = List<(Int, u8)>()
  for index, bits in columns.plain_bits(size, kept) {
    if bits == 0 { continue }
    bytes = input.bytes()
    if bytes.size == count {
      columns.restore_plain(edit rows, index, bits, bytes)
    } else {
      coded.push(Coded { bytes, count })
      coded_plain.push((index, bits))
    }
  }

  var decoded = departures.decode_all(coded)
  for i, plain in take decoded.split_off(rule_count) {
    (index, bits) = coded_plain[i]
    columns.restore_plain(edit rows, index, bits, plain.into_bytes())
  }

  for i, rule in kept { rule.restore(edit rows, decoded[i]) }
  rows
}
