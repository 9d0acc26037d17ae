// Decides which of the proposed rules are kept. Nothing here is an estimate: each rule is coded,
// and so are the plain columns that would take its place, and their real sizes are compared.
import ./columns { Column }
import ./fields { Field }
import ./recording { Table }
import ./rules { Rule }

// A rule can only be written as a Kept, and only this module can make one. `spared` is how much the
// plain columns would grow if the rule were dropped.
pub type Kept { pub readonly column: Column, pub readonly spared: Int }
  claim @column.bytes.size < @spared

fn keep_if_it_pays(take column: Column, spared: Int) -> Kept? {
  claim (result is not none) == (spared > (old column).bytes.size)
  claim if result is some(kept) { kept.column == old column and kept.spared == spared }

  if column.bytes.size < spared { Kept { column, spared } } else { none }
}

// No two of the rules may cover the same bit. Those that are kept stay in their order.
pub fn keep_paying(proposed: [Rule], rows: Table) -> List<Kept> {
  var plain = PlainColumns { rows, bits: columns.plain_bits(rows.frame_type.size, proposed) }
  var candidates = proposed.map(rule => columns.encode(rule, rows))

  // Dropping a rule changes what another in the same byte spares, so then the rest are judged
  // again.
  loop {
    var kept = List<Kept>()
    for column in candidates {
      field = column.rule.field
      match keep_if_it_pays(column, plain.growth_with(field)) {
        some(paying) => kept.push(paying)
        none => plain.add(field)
      }
    }

    if kept.size == candidates.size { return kept }
    candidates = kept.map(paying => paying.column)
  }
}

// Which bits of each byte have no rule, and the sizes that have been measured, by byte and bits.
type PlainColumns { rows: read Table, bits: List<u8>, sizes: Map<(Int, u8), Int> = Map() }

fn PlainColumns.add(edit self, field: Field) {
  for place in 0..field.byte_count() { @bits[field.byte_at(place)] |= field.bits_at(place) }
}

fn PlainColumns.growth_with(edit self, field: Field) -> Int {
  var growth = 0
  for place in 0..field.byte_count() {
    index = field.byte_at(place)
    bits = @bits[index]
    growth += @size_of(index, bits | field.bits_at(place)) - @size_of(index, bits)
  }

  growth
}

fn PlainColumns.size_of(edit self, index: Int, bits: u8) -> Int {
  @sizes.get_or_insert_by((index, bits), () => columns.encode_plain(@rows, index, bits).size)
}
