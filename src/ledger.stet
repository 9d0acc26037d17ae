// Decides which of the proposed rules are kept. Nothing here is an estimate: each rule is coded,
// and so are the plain columns that would take its place, and their real sizes are compared.
import ./columns { Column, plain_total, uncovered }
import ./meter { Meter }
import ./recording { Table }
import ./rules { Rule, are_apart, covering }

// A rule can only be written as a Kept, and only this module can make one. `spared` is how much the
// plain columns would grow if the rule were dropped.
pub type Kept { pub readonly column: Column, pub readonly spared: Int }
  claim @column.bytes.size < @spared

fn keep_if_it_pays(take column: Column, spared: Int) -> Kept? {
  claim (result is not none) == (spared > (old column).bytes.size)
  claim if result is some(kept) { kept.column == old column and kept.spared == spared }

  if column.bytes.size < spared { Kept { column, spared } } else { none }
}

pub spec fn rules_of(kept: [Kept]) -> [Rule] { kept.map(each => each.column.rule) }

// How much larger the plain columns would be without one of the rules.
spec fn true_growth(rows: Table, all: [Rule], dropped: Int) -> Int {
  size = rows.frame_type.size
  plain_total(rows, uncovered(size, all.without(dropped))) - plain_total(rows, uncovered(size, all))
}

// Each rule's column is the real one, and what it spares is what the others leave to it.
pub spec fn are_measured(kept: [Kept], rows: Table) -> Bool {
  every i, each in kept {
    each.column == columns.encode(each.column.rule, rows)
      and each.spared == true_growth(rows, rules_of(kept), i)
  }
}

// Those that are kept stay in their order.
pub fn keep_paying(proposed: [Rule], edit meter: Meter) -> List<Kept> {
  proved require are_apart(proposed)
  claim are_measured(result, old meter.rows)
  claim every kept in result { proposed.has(kept.column.rule) }

  var candidates = List<Column>()
  for done, rule in proposed {
    invariant meter.rows == old meter.rows
      and candidates.map(column => column.rule) == proposed[..done]

    candidates.push(meter.take_column(rule))
  }

  // Dropping a rule changes what another in the same byte spares, so then the rest are judged
  // again.
  loop {
    // Dropping rules can't make the rest overlap.
    invariant meter.rows == old meter.rows and are_apart(candidates.map(column => column.rule))
    invariant every column in candidates {
      proposed.has(column.rule) and column == columns.encode(column.rule, meter.rows)
    }

    judged = candidates.size
    kept = judge(candidates, edit meter)
    if kept.size == judged { return kept }
    candidates = kept.map(paying => paying.column)
  }
}

fn judge(take candidates: List<Column>, edit meter: Meter) -> List<Kept> {
  spec all = (old candidates).map(column => column.rule)
  proved require are_apart(all)
  claim meter.rows == old meter.rows and are_apart(rules_of(result))
  claim every kept in result { (old candidates).has(kept.column) }
  claim if result.size == all.size {
    rules_of(result) == all
      and every i, kept in result { kept.spared == true_growth(meter.rows, all, i) }
  }

  size = meter.rows.frame_type.size
  var plain_bits = columns.plain_bits(size, candidates.map(column => column.rule))
  spec at_first = plain_bits
  proof columns.is_uncovered(plain_bits, all)

  var kept = List<Kept>()
  for done, column in take candidates {
    invariant every at: Size { covering(rules_of(kept), at) <= covering(all[..done], at) }
    invariant if kept.size == done {
      plain_bits == at_first
        and rules_of(kept) == all[..done]
        and every i, paying in kept { paying.spared == true_growth(meter.rows, all, i) }
    }

    var wider = copy plain_bits
    column.rule.field.add_to(edit wider)
    proof if kept.size == done { columns.is_uncovered(wider, all.without(done)) }

    match keep_if_it_pays(column, growth(plain_bits, wider, edit meter)) {
      some(paying) => kept.push(paying)
      none => plain_bits = wider
    }
  }

  kept
}

// How much the plain columns grow if they take in more of each byte's bits.
fn growth(bits: [u8], wider: [u8], edit meter: Meter) -> Int {
  require wider.size == bits.size
  claim meter.rows == old meter.rows
  claim result == plain_total(meter.rows, wider) - plain_total(meter.rows, bits)

  var total = 0
  for index in 0..bits.size {
    invariant total
      == plain_total(meter.rows, wider[..index]) - plain_total(meter.rows, bits[..index])

    proof {
      columns.one_more_plain(meter.rows, bits, index)
      columns.one_more_plain(meter.rows, wider, index)
    }

    if wider[index] != bits[index] {
      total += meter.plain_size(index, wider[index]) - meter.plain_size(index, bits[index])
    }
  }

  total
}
