// Codes a table's columns to see how large they are, and codes none of them twice.
import ./columns { Column }
import ./recording { Table }
import ./rules { Rule }

// `plain_sizes` goes by a byte's index and bits.
pub type Meter {
  pub readonly rows: read Table,
  plain_sizes: Map<(Int, u8), Int>,
  ruled: Map<Rule, Column>,
}

pub fn Meter.new(rows: Table) -> Meter { Meter { rows, plain_sizes: Map(), ruled: Map() } }

pub fn Meter.plain_size(edit self, index: Int, bits: u8) -> Int {
  @plain_sizes.get_or_insert_by((index, bits), () => columns.encode_plain(@rows, index, bits).size)
}

pub fn Meter.rule_size(edit self, rule: Rule) -> Int {
  if not @ruled.has(rule) { @ruled[rule] = columns.encode(rule, @rows) }
  @ruled[rule].bytes.size
}

pub fn Meter.take_column(edit self, rule: Rule) -> Column {
  @ruled.swap_remove(rule) else columns.encode(rule, @rows)
}

// The plain column of a byte that never changes has a size that goes by its value and its number of
// rows alone. The same ones come up in block after block, so each worker keeps them.
pub type Constants { sizes: Map<(u8, Size), Int> }

pub fn Constants.new() -> Constants { Constants { sizes: Map() } }

const max_constants = 8_000

// Measures the bytes that never change, unless they're known.
pub fn Meter.recall(edit self, edit known: Constants) {
  if known.sizes.size > max_constants { known.sizes.clear() }
  for index in 0..@rows.frame_type.size {
    value = @rows.constant_at(index) else continue
    size = known.sizes.get_or_insert_by((value, @rows.count), () => @plain_size(index, 0xff))
    @plain_sizes[(index, 0xff)] = size
  }
}
