// Lemmas for rules.stet.
part of rules

// Whether each value is its prediction, moved by its departure.
spec fn Rule.follows(self, values: [u32], moves: [u32], rows: Table) -> Bool {
  values.size == moves.size and every row in 0..values.size {
    values[row]
      == apply32(@prediction(last_before(values, row), rows, row), moves[row], u32(@field.mask()))
  }
}

spec fn last_before(values: [u32], row: Int) -> u32 { values.get(row - 1) else 0 }

proof fn bits_come_back(
  rule: Rule,
  values: [u32],
  moves: [u32],
  rows: Table,
  original: Table,
  series: Series,
) {
  require rule.field.byte_count() <= fields.max_bytes
  require rule.departs_by(series, original),
    rule.reads_the_same(rows, original),
    rule.follows(values, moves, rows)
  require moves.size == original.count,
    every row in 0..moves.size {
      moves[row]
        == if series.small[row] < escape {
          u32(series.small[row])
        } else {
          departures.narrowed(series.number(row))
        }
    }

  claim every index: Size {
    every row in 0..original.count {
      rule.field.share_of(values[row], index)
        == original.byte(index, row) & rule.field.bits_in(index)
    }
  }

  prove every row in 0..original.count { moves[row] == rule.departure_at(original, row) } by {
    departures.narrowing_keeps(rule.departure_at(original, row))
  }

  prove every row in 0..original.count { values[row] == rule.field.value_in(original, row) } by {
    value_comes_back(rule, values, moves, rows, original, row)
  }

  prove every index: Size {
    every row in 0..original.count {
      rule.field.share_of(values[row], index)
        == original.byte(index, row) & rule.field.bits_in(index)
    }
  } by {
    fields.a_value_has_its_bits(rule.field, original, index, row)
  }
}

proof fn value_comes_back(
  rule: Rule,
  values: [u32],
  moves: [u32],
  rows: Table,
  original: Table,
  row: Int,
) {
  require rule.follows(values, moves, rows),
    rule.reads_the_same(rows, original),
    0 <= row < moves.size
  require every each in 0..moves.size { moves[each] == rule.departure_at(original, each) }
  require moves.size == original.count
  claim values[row] == rule.field.value_in(original, row)

  if row > 0 {
    value_comes_back(rule, values, moves, rows, original, row - 1)
  }

  if rule.pattern is :check(check) {
    same_total(check, rule.field.first, rows, original, row, check.to)
  }

  predicted = rule.prediction(last_before(values, row), original, row)
  departures.any_field_comes_back(
    predicted,
    rule.field.value_in(original, row),
    u32(rule.field.mask()),
  )
}

proof fn same_total(check: Check, position: Int, a: Table, b: Table, row: Int, end: Int) {
  require every index in Int(check.from)..end {
    index == position or a.byte(index, row) == b.byte(index, row)
  }

  decreases end - check.from
  claim check.total(position, a, row, end) == check.total(position, b, row, end)

  if end > check.from { same_total(check, position, a, b, row, end - 1) }
}

proof fn overflowing_adds(counter: Counter, last: u32, move: u32) {
  require counter.low == 0, departures.is_mask(counter.high)
  claim apply32(counter.after(last), move, counter.high)
    == apply32(last +% counter.step, move, counter.high) by bits
}

// Whether the first `count` values are each `step` more than the last, moved by their departures.
spec fn add_up_to(values: [u32], moves: [u32], step: u32, mask: u32, count: Int) -> Bool {
  values.size == moves.size
    and 0 <= count <= values.size
    and (every row in count..values.size { values[row] == moves[row] })
    and every row in 0..count {
      values[row] == apply32(last_before(values, row) +% step, moves[row], mask)
    }
}

proof fn masking_can_wait(total: u32, step: u32, move: u32, mask: u32) {
  spec next = apply32((total & mask) +% step, move, mask)

  require departures.is_mask(mask)

  claim (total +% apply32(step, move, u32.max_value())) & mask == next
  claim apply32(total +% step, move, mask) == next and next & mask == next

  change = (move >> 1) ^ (u32(0) -% (move & 1))
  any_order(total, step, change)
  any_order(total & mask, step, change)
  low_bits_add_alone(total, step +% change, mask)
}

proof fn any_order(a: u32, b: u32, c: u32) { claim (a +% b) +% c == a +% (b +% c) }

proof fn low_bits_add_alone(a: u32, b: u32, mask: u32) {
  require departures.is_mask(mask)
  claim ((a & mask) +% b) & mask == (a +% b) & mask by bits
}
