// Decides which of the proposed rules are kept. Nothing here is an estimate: each rule is coded,
// and so are the plain columns that would take its place, and their real sizes are compared.
import ./columns { Column }
import ./fields { Field }
import ./meter { Meter }
import ./rules { Rule, are_apart }

// A rule can only be written as a Kept, and only this module can make one. `spared` is how much the
// plain columns would grow if the rule were dropped.
pub type Kept { pub readonly column: Column, pub readonly spared: Int }
  claim @column.bytes.size < @spared

fn keep_if_it_pays(take column: Column, spared: Int) -> Kept? {
  claim (result is not none) == (spared > (old column).bytes.size)
  claim if result is some(kept) { kept.column == old column and kept.spared == spared }

  if column.bytes.size < spared { Kept { column, spared } } else { none }
}

// Those that are kept stay in their order.
pub fn keep_paying(proposed: [Rule], edit meter: Meter) -> List<Kept> {
  proved require are_apart(proposed)
  claim every kept in result { proposed.has(kept.column.rule) }

  var plain_bits = columns.plain_bits(meter.rows.frame_type.size, proposed)
  var candidates = List<Column>()
  for rule in proposed {
    invariant every column in candidates { proposed.has(column.rule) }

    candidates.push(meter.take_column(rule))
  }

  // Dropping a rule changes what another in the same byte spares, so then the rest are judged
  // again.
  loop {
    invariant every column in candidates { proposed.has(column.rule) }

    var kept = List<Kept>()
    judged = candidates.size
    for column in take candidates {
      invariant every paying in kept { proposed.has(paying.column.rule) }

      field = column.rule.field
      match keep_if_it_pays(column, growth_with(field, plain_bits, edit meter)) {
        some(paying) => kept.push(paying)
        none => field.add_to(edit plain_bits)
      }
    }

    if kept.size == judged { return kept }
    candidates = kept.map(paying => paying.column)
  }
}

// `plain_bits` has the bits of each byte that have no rule.
fn growth_with(field: Field, plain_bits: [u8], edit meter: Meter) -> Int {
  var growth = 0
  for place in 0..field.byte_count() {
    index = field.byte_at(place)
    bits = plain_bits[index]
    growth += meter.plain_size(index, bits | field.bits_at(place)) - meter.plain_size(index, bits)
  }

  growth
}
