// Weighs whether a byte is really a check. Cost settles that for a byte that jumps about. But one
// that's quiet or counts is cheap under any rule, and a few garbled frames make a check the
// dearest. Such a byte has to follow the changes of the bytes that it covers.
part of checks

data Evidence {
  is_convincing: Bool,        // It's a check even if another rule would cost less.
  is_restless: Bool = false,  // It's neither quiet nor a steady counter.
  spared_faults: Int = 0,     // Those that it would have as a counter, if it only echoes another.
  followed: Int = 0,          // The changes in other bytes that it has kept up with.
}

const unconvincing = Evidence { is_convincing: false }

// Returns none if the byte is a counter's.
fn Found.evidence(self, facts: Survey, counting: [Fit]) -> Evidence? {
  if @is_part_of_a_counter(facts, counting) { return none }
  if counter_in(@position, facts, counting) is some(own) {
    return @evidence_if_counting(own, facts, counting)
  }

  if facts.is_quiet(@position) {
    @evidence_if_quiet(facts)
  } else {
    @evidence_if_restless(facts, counting)
  }
}

// Unless cost speaks for it, a restless byte's check may be wrong in one frame in so many.
const restless_wrong_one_in = 16

// An XOR over a counter is restless and yet cheap under other rules, since its steps soon repeat.
fn Found.evidence_if_restless(self, facts: Survey, counting: [Fit]) -> Evidence {
  uncounted = counters.uncounted_bits(facts.rows.frame_type.size, counting)
  is_convincing = @covered().all(at => uncounted[at] != 0xff or facts.is_quiet(at))
    and @is_plain_total(facts)
    and restless_wrong_one_in * @wrong_frames(facts.rows) <= facts.rows.count
  Evidence { is_convincing, is_restless: true }
}

fn Found.evidence_if_quiet(self, facts: Survey) -> Evidence {
  if not @covers_only_quiet_bytes(facts) { return unconvincing }

  record = @record(facts.rows)
  doubts = record.lasting_errors + record.lone_lags / lone_lags_per_doubt
  Evidence {
    is_convincing: @outweighs(record.followed, doubts, facts),
    followed: record.followed + record.lone_lags,
  }
}

// For a byte that passes for the counter `own`. Counters that keep pace with each other look like
// sums of each other, and a sum over a counter and a reading looks like a counter. But a real sum
// also jumps when the reading changes. Returns none if the byte is no more than that counter.
fn Found.evidence_if_counting(self, own: Fit, facts: Survey, counting: [Fit]) -> Evidence? {
  moving = @covered().filter(at => not facts.is_quiet(at))
  is_echo = not moving.is_empty() and moving.all(at => counter_in(at, facts, counting) is not none)

  // The number only matters for an echo of other counters. Otherwise it's enough to find one.
  followed = jumps_beyond(own, moving, facts, enough: if is_echo { own.jumps } else { 1 })
  if followed == 0 and not @is_plain_total(facts) {
    has_other_flips = facts.flips(fields.byte(@position)).sum() != facts.flips(own.field).sum()
    return if has_other_flips { unconvincing } else { none }
  }

  if not is_echo {
    return Evidence { is_convincing: false, is_restless: followed > 0 }
  }

  // Keeping pace with the counter is worth one change.
  is_convincing = @outweighs(followed + 1, @record(facts.rows).lasting_errors, facts)
  Evidence { is_convincing, spared_faults: own.wrong_steps, followed }
}

// How many more times `own` jumps than the steadiest counter in these bytes does. Each such jump
// follows some other byte's change. It stops looking once it has found `enough`.
fn jumps_beyond(own: Fit, indexes: [Int], facts: Survey, enough: Int) -> Int {
  var most = 0
  for index in indexes {
    if most >= min(enough, own.jumps) { break }
    byte = fields.byte(index)
    step = counter_steps.usual(byte, facts) else continue
    most = max(most, own.jumps - fits.best(byte, facts.rows, step).jumps)
  }

  most
}

fn Found.covers_only_quiet_bytes(self, facts: Survey) -> Bool {
  @covered().all(at => facts.is_quiet(at))
}

// Two bytes may change together once by chance, but hardly twice, if they're never seen to part.
// Each doubt takes several more changes, or a plain total, to make up for it.
fn Found.outweighs(self, followed: Int, doubts: Int, facts: Survey) -> Bool {
  followed > 0
    and followed >= min_followed + changes_per_doubt * (doubts - Int(@is_plain_total(facts)))
}

const min_followed = 2
const changes_per_doubt = 4
const lone_lags_per_doubt = 2

data Record {
  followed: Int = 0,        // The byte changed, and the check was right before and after.
  lone_lags: Int = 0,       // It changed while the check was wrong, which may be a garbled frame.
  lasting_errors: Int = 0,  // The check was wrong for more frames in a row than garbling explains.
}

const max_garbled_in_a_row = 2

fn Found.record(self, rows: Table) -> Record {
  (column, expected) = (rows.column(@position), @check.expected(@position, rows))
  var record = Record {}, last_right = -1
  for row, byte in column {
    if byte != expected[row] {
      record.lasting_errors += Int(row - last_right == max_garbled_in_a_row + 1)
      continue
    }

    if last_right >= 0 and byte != column[last_right] {
      wrong_between = row - last_right - 1
      record.followed += Int(wrong_between == 0)
      record.lone_lags += Int(0 < wrong_between <= max_garbled_in_a_row)
    }

    last_right = row
  }

  record
}

// The counter that a byte is by itself, if no more than garbled frames change its other bits.
fn counter_in(index: Int, facts: Survey, counting: [Fit]) -> Fit? {
  var found = counting.filter(fit => fit.field.has_byte(index))
  if found.any(fit => fit.field.byte_count() > 1) {
    var own_bits = List.filled(facts.rows.frame_type.size, u8(0))
    own_bits[index] = u8.max_value()
    var search = counters.Search(facts)
    found = search.find(own_bits)
  }

  [counter] = found else return none
  Field { shift, width, .. } = counter.field
  for (low, high) in [(0, Int(shift)), (shift + width, 8)] {
    if low == high { continue }
    others = fields.byte(index).part(low, high)
    flips = facts.flips(others).sum()
    if not facts.are_few_changes(flips)
        or (flips > 0 and fits.lasting_changes(others, facts.rows) > 0) {
      return none
    }
  }

  counter
}

// A garbled bit flips there and back.
const flips_per_garbled_frame = 2

// If two wide counters keep pace, each byte of one looks like a sum of the other's, give or take a
// carry. It's the counter's, unless a check would leave fewer faults.
fn Found.is_part_of_a_counter(self, facts: Survey, counting: [Fit]) -> Bool {
  own = counting.first_where(fit => fit.field.has_byte(@position)) else return false
  if own.field.byte_count() == 1 { return false }

  wrong = @wrong_frames(facts.rows)
  others = counters.uncounted_bits(facts.rows.frame_type.size, [own])[@position]
  for bit, flips in facts.flips(fields.byte(@position)) {
    if (others >> bit) & 1 == 1 and flips > flips_per_garbled_frame * wrong { return false }
  }

  // With some steps, a counter's own bytes nearly keep one total.
  if own.wrong_steps == 0 and wrong > 0 and @covers_part_of(own.field) { return true }

  // Not even a plain total is a check if it carries into another byte.
  is_sure = wrong == 0 and @is_plain_total(facts) and own.field.byte_at(0) != @position
  counting.any(fit => {
    fit != own
      and @covers_part_of(fit.field)
      and own.wrong_steps <= fit.wrong_steps + wrong
      and (fit.counter == own.counter or not is_sure)
  })
}

fn Found.covers_part_of(self, field: Field) -> Bool {
  @check.from < field.end() and field.first < @check.to
}

// A byte would be the total of several nonzero bytes, with no seed, only by chance.
fn Found.is_plain_total(self, facts: Survey) -> Bool {
  if @check.seed != 0 { return false }

  var nonzero_bytes = 0
  for index in @covered() {
    if facts.usual_value(index) != 0 { nonzero_bytes += 1 }
    if nonzero_bytes > 1 { return true }
  }

  false
}
