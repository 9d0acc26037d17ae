// Codes a table's columns to see how large they are, and codes none of them twice.
import ./columns { Column }
import ./recording { Table }
import ./rules { Rule }

// `plain_sizes` goes by a byte's index and bits.
pub type Meter {
  pub readonly rows: read Table,
  plain_sizes: Map<(Int, u8), Int>,
  ruled: Map<Rule, Column>,
}
  // What it remembers is what coding the column again would give.
  claim every key, size in @plain_sizes { columns.plain_size(@rows, key.0, key.1) == some(size) }
  claim every rule, column in @ruled {
    column.rule == rule and column == columns.encode(rule, @rows)
  }

pub fn Meter.new(rows: Table) -> Meter { Meter { rows, plain_sizes: Map(), ruled: Map() } }

pub fn Meter.plain_size(edit self, index: Int, bits: u8) -> Int {
  claim columns.plain_size(@rows, index, bits) == some(result) and @rows == old @rows

  @plain_sizes.get_or_insert_by(
    (index, bits),
    () => columns.plain_size(@rows, index, bits) else panic("it has a size"),
  )
}

pub fn Meter.rule_size(edit self, rule: Rule) -> Int {
  claim result == columns.encode(rule, @rows).bytes.size and @rows == old @rows

  if not @ruled.has(rule) { @ruled[rule] = columns.encode(rule, @rows) }
  @ruled[rule].bytes.size
}

pub fn Meter.take_column(edit self, rule: Rule) -> Column {
  claim result.rule == rule and result == columns.encode(rule, @rows) and @rows == old @rows

  @ruled.swap_remove(rule) else columns.encode(rule, @rows)
}

// The plain column of a byte that never changes has a size that goes by its value and its number of
// rows alone. The same ones come up in block after block, so each worker keeps them.
pub type Constants { sizes: Map<(u8, u32), Int> }
  claim every key, size in @sizes {
    columns.plain_size_of(repeated_byte(key.0, key.1), 0xff) == some(size)
  }

pub fn Constants.new() -> Constants { Constants { sizes: Map() } }

const max_constants = 8_000

// Measures the bytes that never change, unless they're known.
pub fn Meter.recall(edit self, edit known: Constants) {
  claim @rows == old @rows

  if known.sizes.size > max_constants { known.sizes.clear() }
  for index in 0..@rows.frame_type.size {
    value = @rows.constant_at(index) else continue
    size = known.sizes.get_or_insert_by((value, u32(@rows.count)), () => @plain_size(index, 0xff))
    @plain_sizes[(index, 0xff)] = size
  }
}
