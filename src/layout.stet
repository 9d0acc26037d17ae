// Divides a payload into fields, and proposes a rule for each.
//
// A payload is taken to be a series of words, each of one to four bytes in either order. A word is
// one field, or is cut where the flips of its bits suggest. Dynamic programming finds the cheapest.
//
// Steady counters are settled beforehand, in counters.stet. Those that are proposed here skip or
// jitter too often for that, and have to win on cost.
import ./columns
import ./fields { ByteOrder, Field, is_set }
import ./guesses
import ./rules { Pattern, Rule, covering }
import ./survey { Costs, Survey }

// `cost` estimates the bytes for the rules and for the bits that they leave plain.
pub data Layout { rules: List<Rule> = [], cost: Int = 0 }

// No two of its rules share a bit, and none has a bit outside the field.
spec fn Layout.is_inside(self, field: Field) -> Bool {
  every at: Size { covering(@rules, at) <= Int(field.has(at)) }
}

// The same, for the free bits in a stretch of the payload's bytes.
spec fn Layout.is_among(self, free: [u8], first: Int, end: Int) -> Bool {
  every at: Size {
    covering(@rules, at) <= Int(8 * first <= at < 8 * end and is_set(free, at))
  }
}

fn Layout.joined(take self, other: Layout) -> Layout {
  claim every at: Size {
    covering(result.rules, at) == covering((old self).rules, at) + covering(other.rules, at)
  }

  @rules.extend(other.rules)
  @cost += other.cost
  self
}

fn Layout.consider(edit self, take other: Layout) {
  if other.cost < @cost { self = other }
}

// Many words share a field, so what's best for each field is remembered.
pub type Search { pub readonly facts: read Survey, pub costs: Costs, known: Map<Field, Layout> }
  claim every field, found in @known { found.is_inside(field) }

pub fn Search.new(facts: Survey) -> Search { Search { facts, costs: Costs(facts), known: Map() } }

// Lays out all the bits but those that the `settled` rules cover.
pub fn Search.payload(edit self, settled: [Rule]) -> Layout {
  claim every at: Size {
    covering(result.rules, at) <= Int(covering(settled, at) == 0)
  }

  free = columns.plain_bits(@facts.rows.frame_type.size, settled)
  var best: List<Layout> = [Layout {}]  // best[n] is for the first n bytes.
  for last in 0..free.size {
    invariant best.size == last + 1 and every n in 0..=last { best[n].is_among(free, 0, n) }

    if free[last] == 0 {
      best.push(best[last])
      continue
    }

    var cheapest = best[last].joined(@free_parts(fields.byte(last), free))
    for first in reverse max(0, last + 1 - fields.max_bytes)..last {
      if free[first] == 0 { break }
      for order in ByteOrder.all {
        invariant cheapest.is_among(free, 0, last + 1)

        word = fields.word(first, last + 1 - first, order)
        if @has_carries(word) {
          cheapest.consider(best[first].joined(@free_parts(word, free)))
        }
      }
    }

    best.push(cheapest)
  }

  best[best.size - 1]
}

// Bytes only belong together if changes reach each higher one. Its lowest bit then has both values
// more often than garbled frames would explain.
fn Search.has_carries(self, word: Field) -> Bool {
  (word.byte_count() - 1).all_below(place => {
    bits = word.part(8 * place + 8, 8 * place + 9).values(@facts.pairs)
    ones = bits.count(bit => bit == 1)
    100 * min(ones, bits.size - ones) > bits.size
  })
}

// Lays out each run of the word's free bits by itself.
fn Search.free_parts(edit self, word: Field, free: [u8]) -> Layout {
  claim every at: Size {
    covering(result.rules, at) <= Int(word.has(at) and is_set(free, at))
  }

  var parts = Layout {}, low = 0
  for high in 0..word.width + 1 {
    invariant 0 <= low <= high and (high <= word.width or low == high)
    invariant every at: Size {
      if word.has(at) and low <= word.rank_of(at) < high { is_set(free, at) }
    }

    invariant every at: Size {
      covering(parts.rules, at) <= Int(word.has(at) and word.rank_of(at) < low and is_set(free, at))
    }

    if high < word.width and word.part(high, high + 1).is_within(free) { continue }
    if low < high { parts = parts.joined(@word(word.part(low, high))) }
    low = high + 1
  }

  parts
}

// How much less it costs than the best rules for its field that go by no other byte.
pub fn Search.saving_of(edit self, rule: Rule) -> Int {
  @word(rule.field).cost - @costs.of_rule(rule)
}

fn Search.word(edit self, word: Field) -> Layout {
  claim result.is_inside(word)

  whole = @field(word)
  var cut_up = Layout {}, low = 0
  while low < word.width {
    invariant every at: Size {
      covering(cut_up.rules, at) <= Int(word.has(at) and word.rank_of(at) < low)
    }

    high = @counter_end(word, low) else @number_end(word, low)

    // A cut between bytes would make two shorter words.
    if (word.shift + high) % 8 == 0 and high < word.width { return whole }
    cut_up = cut_up.joined(@field(word.part(low, high)))
    low = high
  }

  if cut_up.cost + min_gain_from_cuts <= whole.cost { cut_up } else { whole }
}

// A whole word is likelier to be what the sender meant, so it wins a near tie.
const min_gain_from_cuts = 4

// A number's higher bits flip less than its lower ones, so a bit that flips far more than the one
// below it begins another field. So does a counter.
fn Search.number_end(self, word: Field, low: Int) -> Int {
  flips = @facts.flips(word)
  for bit in low + 1..word.width {
    if flips[bit] > 2 * flips[bit - 1] + stray_flips or @counter_end(word, bit) is not none {
      return bit
    }
  }

  word.width
}

// Garbled frames flip even a constant bit now and then.
const stray_flips = 8

// If a counter begins at bit `low`, which then flips more than noise would, returns where it ends.
fn Search.counter_end(self, word: Field, low: Int) -> Int? {
  if @facts.flips_at(word, low) < @facts.rows.count * 3 / 5 + 3 { return none }

  flips = @facts.flips(word)
  var end: Int? = none, most_hits = 0
  for top in low..word.width {
    // Each of a counter's bits flips at least half as often as the one below, give or take.
    if top > low and 4 * flips[top] < flips[top - 1] { break }
    field = word.part(low, top + 1)
    values = field.values(@facts.pairs)
    counter = guesses.counter(values, u32(field.mask())) else continue
    hits = guesses.count_near_hits(counter, values)
    if hits + 1 >= most_hits { end = top + 1 }
    most_hits = max(most_hits, hits)
  }

  end
}

fn Search.field(edit self, field: Field) -> Layout {
  claim result.is_inside(field)

  @known.get_or_insert_by(field, () => best_rule(@facts, edit @costs, field))
}

fn best_rule(facts: Survey, edit costs: Costs, field: Field) -> Layout {
  claim result.is_inside(field)

  values = field.values(facts.pairs)
  var patterns = List<Pattern>()
  if guesses.constant(values) is some(value) { patterns.push(:constant(value)) }
  if guesses.counter(values, u32(field.mask())) is some(counter) {
    patterns.push(:counter(counter))
  }

  if facts.flips(field).any(count => count > 0) { patterns.push(:slow) }

  var best = Layout { cost: costs.of_plain(field) }
  for pattern in patterns {
    rule = Rule { field, pattern }
    best.consider(Layout { rules: [rule], cost: costs.of_rule(rule) })
  }

  best
}
