// Finds check bytes. Each byte gets a rough candidate from a sample (check_candidates.stet). Those
// that have enough evidence (check_evidence.stet) are ranked, and in that order they have their
// ranges settled on all the frames (check_ranges.stet).
part check_candidates, check_evidence, check_ranges

import ./copies { Lookalike }
import ./counters
import ./derived { Derived }
import ./fields { Field }
import ./fits { Fit }
import ./layout
import ./recording { Table, count_differences }
import ./rules { Check, Checksum, Rule }
import ./counter_steps
import ./survey { NearConstant, Survey }

// A check may skip this many bytes, such as a counter, next to itself or at the payload's start.
const max_skipped = 2

data Found { position: Int, check: Check }

fn Found.rule(self) -> Rule {
  Rule { field: fields.byte(@position), pattern: :check(@check) }
}

fn Found.covered(self) -> List<Int> { @covered_by_range(@check.from, @check.to) }

// A check byte doesn't cover itself, even in a range that runs past it.
fn Found.covered_by_range(self, from: Int, to: Int) -> List<Int> {
  List.filled_by(to - from, i => from + i).filter(at => at != @position)
}

fn Found.wrong_frames(self, rows: Table) -> Int {
  claim result == @check.true_exceptions(@position, rows)

  count_differences(rows.column(@position), @check.expected(@position, rows))
}

// Whether it's right in more frames than a copy of any other byte would be.
spec fn Found.beats_every_copy(self, rows: Table) -> Bool {
  every source in 0..rows.frame_type.size {
    source == @position
      or @check.true_exceptions(@position, rows) < rows.true_differences(@position, source)
  }
}

// Returns the checks, and the bytes that would be checks if a copy didn't explain them as well.
// `counting` has the counters that there would be with no checks.
pub fn find(edit search: layout.Search, counting: [Fit]) -> (Derived, List<Lookalike>) {
  claim every rule in result.0.rules {
    if rule.pattern is :check(check) {
      Found { position: rule.field.first, check }.beats_every_copy((old search).facts.rows)
    }
  }

  ranked = likeliest_first(edit search, counting)
  var chosen = Derived(), lookalikes = List<Lookalike>()
  for rough in ranked {
    if chosen.place_for(rough.rule()) is none { continue }

    found = rough.refined(search.facts, chosen.rules)
    wrong = found.wrong_frames(search.facts.rows)
    likenesses = copies.likenesses(search.facts.rows, found.position)
    if likenesses.all(likeness => wrong < likeness.wrong) {
      chosen.add(found.rule())
    } else {
      lookalikes.push(Lookalike { position: found.position, likenesses })
    }
  }

  (chosen, lookalikes)
}

// The checks that are their bytes' cheapest rules, or that pay and are convincing. Any byte under a
// check can be worked out from the others, so it's their order that settles which is listed.
fn likeliest_first(edit search: layout.Search, counting: [Fit]) -> List<Found> {
  claim search.facts == (old search).facts

  var ranked = List<(Rank, Found)>()
  for rough in candidates(search.facts) {
    // A quiet byte has too few changes in the sample to go by.
    is_rough = search.facts.is_quiet(rough.position) and rough.covers_only_quiet_bytes(search.facts)
    found = if is_rough { rough.refined(search.facts, []) } else { rough }
    evidence = found.evidence(search.facts, counting) else continue
    rule = found.rule()
    saving = search.saving_of(rule)
    if saving <= 0 and not (evidence.is_convincing and pays(rule, edit search)) { continue }

    is_last = found.position >= found.check.to
    bonus = if is_last { saving / near_tie_one_in } else { 0 }
    rank = Rank {
      spared_faults: evidence.spared_faults,
      saving: if evidence.is_restless { max(1, saving + bonus) } else { 0 },
      has_no_seed: found.check.seed == 0,
      followed: evidence.followed,
      is_at_an_end: is_last or found.position < found.check.from,
      position: found.position,
    }

    ranked.push((rank, found))
  }

  ranked.sorted_by(((rank, _)) => rank).reversed().map(((_, found)) => found)
}

// Savings that differ by one part in so many are nearly tied.
const near_tie_one_in = 8

// Greater is likelier. Only a restless byte's saving says anything, and in a near tie it goes to
// the last byte.
data Rank {
  spared_faults: Int,
  saving: Int,
  has_no_seed: Bool,
  followed: Int,
  is_at_an_end: Bool,
  position: Int,
}

Rank is Ordered

fn pays(rule: Rule, edit search: layout.Search) -> Bool {
  search.costs.whole.rule_size(rule) < search.costs.whole.plain_size(rule.field.first, 0xff)
}
