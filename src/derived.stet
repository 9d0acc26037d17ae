// The rules for bytes that are worked out from others in the same frame: checks and copies.
import ./rules { Rule, covering }

// Each rule comes after those for the bytes that it reads, so they can be undone in order.
pub type Derived { pub readonly rules: List<Rule> }
  claim every at: Size {
    covering(@rules, at) <= Int(@rules.any(rule => rule.field.first == at / 8))
  }

pub fn Derived.new() -> Derived { Derived { rules: [] } }

pub fn Derived.has_byte(self, index: Int) -> Bool { @rules.any(rule => rule.field.first == index) }

// Leaves the rule out if there's no place for it.
pub fn Derived.add(edit self, rule: Rule) {
  require rule.field.byte_count() == 1

  at = @place_for(rule) else return
  @rules.insert(at, rule)
}

// Returns none if its byte has a rule already, or is read by one that has to come before it.
pub fn Derived.place_for(self, rule: Rule) -> Int? {
  position = rule.field.first
  if @has_byte(position) { return none }

  last = @rules.find_last_where(other => rule.pattern.reads(other.field.first)) else return 0
  if @rules[..=last].any(other => other.pattern.reads(position)) { none } else { last + 1 }
}
