// Measures how often one byte of a payload equals another. A number's sign bytes usually do, and so
// do twin sensors, and either would pass for a sum of one byte.
import ./derived { Derived }
import ./fields
import ./recording { Table, count_differences }
import ./rules { Rule }

// A copy of the byte at `source` would be wrong in so many frames.
pub data Likeness { source: u8, wrong: Int }

// There's one for each of the other bytes.
pub fn likenesses(rows: Table, position: Int) -> List<Likeness> {
  claim every other in 0..rows.frame_type.size {
    other == position or result.any(each => each.wrong == rows.true_differences(position, other))
  }

  var found = List<Likeness>()
  for source in 0..rows.frame_type.size {
    if source == position { continue }
    wrong = count_differences(rows.column(position), rows.column(source))
    found.push(Likeness { source: u8(source), wrong })
  }

  found
}

// The best copy that there's a place for, if it's wrong in at most `leeway` more frames than the
// best of all. A counter keeps its bits, so this has the lowest run of those that are `free`.
pub fn closest(position: Int, free: u8, all: [Likeness], leeway: Int, chosen: Derived) -> Rule? {
  claim if result is some(rule) { rule.pattern is :copy_of(_) }

  if free == 0 or chosen.has_byte(position) { return none }
  low = free.trailing_zeros()
  field = fields.byte(position).part(low, low + (~(Int(free) >> low)).trailing_zeros())
  var ranked = copy all
  ranked.sort_by_int(likeness => likeness.wrong)
  for likeness in ranked {
    if likeness.wrong > ranked[0].wrong + leeway { break }
    rule = Rule { field, pattern: :copy_of(likeness.source) }
    if chosen.place_for(rule) is not none { return rule }
  }

  none
}
