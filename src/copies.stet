// Finds the bytes that usually equal another in their payload. A number's sign bytes do, and so do
// twin sensors, and either would pass for a sum of one byte.
import ./counters
import ./derived { Derived }
import ./fields
import ./fits { Fit }
import ./layout
import ./recording { Table, count_differences }
import ./rules { Rule }

// A second choice of source may be wrong in one more of every so many frames than the first.
const second_choice_one_in = 8

// A copy of the byte at `source` would be wrong in so many frames.
pub data Likeness { source: u8, wrong: Int }

// A byte that looked like a check, but that a copy explains as well.
pub data Lookalike { position: Int, likenesses: List<Likeness> }

// There's one for each of the other bytes.
pub fn likenesses(rows: Table, position: Int) -> List<Likeness> {
  claim every other in 0..rows.frame_type.size {
    other == position or result.any(each => each.wrong == rows.true_differences(position, other))
  }

  var found = List<Likeness>()
  for source in 0..rows.frame_type.size {
    if source == position { continue }
    wrong = count_differences(rows.column(position), rows.column(source))
    found.push(Likeness { source: u8(source), wrong })
  }

  found
}

// Adds a copy for each of these bytes whose cheapest rule that is. The bits of the counters in
// `counting` are left to them.
pub fn added_to(
  take chosen: Derived,
  take lookalikes: List<Lookalike>,
  counting: [Fit],
  edit search: layout.Search,
) -> Derived {
  // So what's proved of the checks that were found holds of all that there are.
  claim every rule in result.rules { (old chosen).rules.has(rule) or rule.pattern is :copy_of(_) }

  // Of bytes that equal each other, the first is left over. It may then copy one that's nearly as
  // close.
  lookalikes.sort_by(lookalike => -lookalike.position)
  free = counters.uncounted_bits(search.facts.rows.frame_type.size, counting)
  for leeway in [0, search.facts.rows.count / second_choice_one_in] {
    for lookalike in lookalikes {
      Lookalike { position, likenesses: all } = lookalike
      rule = closest(position, free[position], all, leeway, chosen) else continue
      if search.saving_of(rule) > 0 { chosen.add(rule) }
    }
  }

  chosen
}

// The best copy that there's a place for, if it's wrong in at most `leeway` more frames than the
// best of all. A counter keeps its bits, so this has the lowest run of those that are `free`.
fn closest(position: Int, free: u8, all: [Likeness], leeway: Int, chosen: Derived) -> Rule? {
  claim if result is some(rule) { rule.pattern is :copy_of(_) }

  if free == 0 or chosen.has_byte(position) { return none }
  low = free.trailing_zeros()
  field = fields.byte(position).part(low, low + (~(Int(free) >> low)).trailing_zeros())
  var ranked = copy all
  ranked.sort_by_int(likeness => likeness.wrong)
  for likeness in ranked {
    if likeness.wrong > ranked[0].wrong + leeway { break }
    rule = Rule { field, pattern: :copy_of(likeness.source) }
    if chosen.place_for(rule) is not none { return rule }
  }

  none
}
