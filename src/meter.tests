import ./fields
import ./helpers { table_of }

test "what's remembered from other tables changes no size" (tables: List<(u8, u8, u8)>) {
  var known = Constants()
  for (value, rows_before_change, more_rows) in tables {
    count = 8 + Int(more_rows % 3)
    rows = table_of(count, row => [value % 3, value % 3 + Int(row > rows_before_change % 16)])
    var meter = Meter(rows)
    meter.recall(edit known)
    for index in 0..2 {
      for bits in [u8(0xff), 0x02, 0xff] {
        expect meter.plain_size(index, bits) == columns.encode_plain(rows.column(index), bits).size
      }
    }
  }
}

test "a rule's column is the same whether or not it was measured" {
  rows = table_of(100, row => [row / 7])
  rule = Rule { field: fields.byte(0), pattern: :slow }
  var meter = Meter(rows)
  expect meter.rule_size(rule) == columns.encode(rule, rows).bytes.size
  for _ in 0..2 { expect meter.take_column(rule) == columns.encode(rule, rows) }
}
