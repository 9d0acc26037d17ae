// Finds a type's counters: the fields that take the same nonzero step, allowing for their wrap, at
// least nine times in ten.
//
// Cost can't tell a counter from a slow field, since the coder soon learns a departure that's
// always the same. So counters are found first, by their steps, and layout.stet gets the bits left
// over.
//
// Many overlapping fields may pass that test, such as a counter's low bits, or a counter with the
// reading beside it. Carries show where it really ends.
import ./columns
import ./fields { ByteOrder, Field, is_set }
import ./fits { Fit }
import ./guesses
import ./recording { Table }
import ./counter_steps { CommonSteps }
import ./survey { Survey }

// `free` has the bits of each byte that no counter has taken. Windows overlap, so fits are
// remembered.
pub type Search { facts: read Survey, free: List<u8>, known: Map<(Field, u32), Fit> = Map() }
  claim every key, fit in @known { fit.field == key.0 }

pub fn Search.new(facts: Survey) -> Search { Search { facts, free: [] } }

// For each byte of a payload of this size, the bits that none of these counters has.
pub fn uncounted_bits(size: Size, found: [Fit]) -> List<u8> {
  columns.plain_bits(size, found.map(fit => fit.rule()))
}

// Looks among the `free` bits of each byte. No two of the counters share a bit.
pub fn Search.find(edit self, take free: List<u8>) -> List<Fit> {
  claim every at: Size {
    result.count(fit => fit.field.has(at)) <= Int(is_set(old free, at))
  }

  all_windows = windows(@facts, free)
  @free = free
  ranked = @likeliest_first(all_windows)
  var best = @take_in_turn(ranked)
  if best.all(fit => fit.field.byte_count() == 1) { return best }

  // A counter can take the top byte of a neighbor that keeps pace with it, by reading the other
  // way. That leaves more unexplained than if they all had one byte order.
  for order in ByteOrder.all {
    found =
      @take_in_turn(ranked.filter(window => window.order == order or window.byte_count() == 1))
    if merit(found, @facts) > merit(best, @facts) { best = found }
  }

  best
}

// Each window's counter, from the bits that those before it leave.
fn Search.take_in_turn(edit self, ranked: [Field]) -> List<Fit> {
  claim @free == old @free
  claim every at: Size {
    result.count(fit => fit.field.has(at)) <= Int(is_set(@free, at))
  }

  at_first = @free
  var found = List<Fit>()
  for window in ranked {
    invariant every at: Size {
      found.count(fit => fit.field.has(at)) + Int(is_set(@free, at)) == Int(is_set(at_first, at))
    }

    core = @core_in(window) else continue
    whole = @with_top_bits(@with_low_bits(core.fit))
    if core.has_counter or whole.is_counter() or is_counter_of_short_block(core.fit, whole) {
      whole.field.remove_from(edit @free)
      found.push(whole)
    }
  }

  @free = at_first
  found
}

// A missed poll is a wrong step for each counter. It only counts once, or joining two would gain
// by it.
fn merit(found: [Fit], facts: Survey) -> Int {
  shared_wrong_steps = found.map(fit => fit.wrong_steps).min() else return 0
  found.sum(fit => explained_flips(fit, facts)) + (found.size - 1) * shared_wrong_steps
}

fn explained_flips(fit: Fit, facts: Survey) -> Int {
  flips = facts.flips(fit.field).sum()
  doubtful = if may_have_bytes_out_of_order(fit) { flips / 16 } else { 0 }
  flips - doubtful - fit.wrong_steps - Int(fit.restarts > 0)
}

// In a block with few of a counter's frames, such as a recording's last, a missed poll or two is
// more than one step in ten. They're forgiven if the counter is too wide to be chance.
fn is_counter_of_short_block(core: Fit, whole: Fit) -> Bool {
  core.field.width >= 3 and whole.wrong_steps <= 2
}

// The widest field in each byte order from each bit that could begin a counter. A bit that flips
// only at a rare wrap is left to `with_low_bits`.
fn windows(facts: Survey, free: [u8]) -> List<Field> {
  size = free.size
  var found = List<Field>()
  for index in 0..size {
    if free[index] == 0 { continue }
    first = max(0, index + 1 - fields.max_bytes)
    little = fields.word(index, min(fields.max_bytes, size - index), :little)
    big = fields.word(first, index + 1 - first, :big)
    for bit, flips in facts.flips(fields.byte(index)) {
      if 20 * flips < facts.rows.count - 1 { continue }
      for word in [little, big] { found.push(word.part(bit, word.width)) }
    }
  }

  found
}

spec fn is_free(field: Field, free: [u8]) -> Bool {
  every at: Size {
    if field.has(at) { is_set(free, at) }
  }
}

fn Search.fit(edit self, field: Field, step: u32) -> Fit {
  claim result.field == field and @free == old @free

  @known.get_or_insert_by((field, step), () => fits.best(field, @facts.rows, step))
}

// A counter's top bits may seem to count too, and so may its bytes in the other order. So windows
// are ranked by the flips that their counters explain. Those that hold nothing are left out.
fn Search.likeliest_first(edit self, all: [Field]) -> List<Field> {
  var ranked = List<(Field, Int)>(), latest: Field? = none
  for window in all {
    if latest is some(field) and begins_inside(window, field) {
      ranked.push((window, 0))
    } else if @core_in(window) is some(core) {
      latest = core.fit.field
      ranked.push((window, explained_flips(core.fit, @facts)))
    }
  }

  ranked.sorted_by(((_, score)) => -score).map(((window, _)) => window)
}

// Whether the window begins at a higher bit of the field's low byte. It's then seldom worth trying.
fn begins_inside(window: Field, field: Field) -> Bool {
  window.byte_at(0) == field.byte_at(0) and field.shift < window.shift < field.shift + field.width
}

// The bits of a counter that its counting changes. `has_counter` says that they, or some of their
// lowest, pass the test of nine in ten.
data Core { fit: Fit, has_counter: Bool }

// Widens a counter from the window's lowest bit, a bit at a time.
fn Search.core_in(edit self, window: Field) -> Core? {
  claim @free == old @free
  claim if result is some(core) { is_free(core.fit.field, @free) }

  if is_low_bit_of_reading(window, @facts) { return none }

  var best: Fit? = none, has_counter = false, common = CommonSteps(window, @facts)
  for width in 1..=window.width {
    field = window.part(0, width)
    common.add_bit()
    if not common.has_two_steps() or not field.is_within(@free) { break }

    // A counter's bit flips about half as often as the one below, so this one takes no carries.
    flips = @facts.flips_at(window, width - 1)
    is_next = best is some(fit) and fit.is_counter() and fit.field.width == width - 1
    if is_next and 16 * (flips + 1) < @facts.flips_at(window, width - 2) { break }

    // A bit that never flips is only of use as room for a range, as in 0, 25, 50, 0.
    if not common.may_count() or (flips == 0 and common.has_one_step()) { continue }

    fit = @fit(field, common.usual.step)
    if 4 * fit.wrong_steps > fit.steps or not uses_both_ends(fit, @facts) { continue }
    if has_bytes_out_of_order(fit) { continue }
    if best is some(narrower) and not @owns_top_bits(fit, narrower) { continue }
    has_counter = has_counter or fit.is_counter()
    best = fit
  }

  Core { fit: try best, has_counter }
}

// Whether it's the counting that changes the field's lowest bit, and its highest.
fn uses_both_ends(fit: Fit, facts: Survey) -> Bool {
  counter = fit.counter
  uses_lowest = counter.signed_step() % 2 != 0
    or (counter.modulus() % 2 != 0 and 2 * fit.wraps() > facts.flips_at(fit.field, 0))
  uses_lowest and (counter.low ^ counter.high) > fit.field.mask() >> 1
}

// Counters in step, or one that's read from its top byte, can look like a counter whose top byte
// carries into its lowest. That leaves it one value short.
fn may_have_bytes_out_of_order(fit: Fit) -> Bool {
  fit.counter.modulus() == fit.field.mask() and fit.counter.signed_step().abs() > u8.max_value()
}

// A real counter that's one value short is unlikely to be so wide, or to take such steps.
fn has_bytes_out_of_order(fit: Fit) -> Bool {
  may_have_bytes_out_of_order(fit)
    and (fit.field.width == 32 or fit.counter.signed_step().abs() > u16.max_value())
}

// Whether the bits that `wider` adds above `core` belong to the counter. Each wrap that doesn't
// carry is one more jump for `wider`, as is each change that those bits make by themselves.
fn Search.owns_top_bits(edit self, wider: Fit, core: Fit) -> Bool {
  top_bits = wider.field.part(core.field.width, wider.field.width)
  flips = @facts.flips(top_bits).sum()

  // The counting explains none of them.
  if flips <= wider.wrong_steps - core.wrong_steps { return false }

  extra_jumps = wider.jumps - core.jumps - core.doubtful_restarts()
  if extra_jumps > 0 and 3 * extra_jumps >= core.wraps() {
    // Of many upsets that change the top bits, a few miss the low ones by chance.
    is_chance = 8 * extra_jumps <= core.wrong_steps and 3 * extra_jumps < flips
    if not is_chance or wider.drops_a_carry(core, @facts.rows) { return false }
  }

  // They may be a second counter, which keeps pace with the first.
  step = counter_steps.usual(top_bits, @facts) else return true
  alone = @fit(top_bits, step)
  alone.jumps > wider.jumps or alone.wrong_steps > wider.wrong_steps
}

// A reading that goes up and down by one odd amount flips its lowest bit every time, but that bit
// isn't a field. Unlike a bit that toggles by itself, it flips the next about half the time.
fn is_low_bit_of_reading(window: Field, facts: Survey) -> Bool {
  if window.width == 1 { return false }
  next_flips = facts.flips_at(window, 1)
  count = facts.rows.count
  if 4 * facts.flips_at(window, 0) < 3 * count or not (count < 3 * next_flips < 2 * count) {
    return false
  }

  reading = window.part(0, min(window.width, 8))
  moves = counter_steps.sampled(reading, facts)
  values = u32(reading.mask()) + 1
  size = guesses.constant(moves.map(step => min(step, values - step))) else return false
  rises = moves.count(step => step == size)
  falls = moves.count(step => step + size == values)
  10 * (rises + falls) >= 9 * moves.size and 4 * max(rises, falls) < 3 * moves.size
}

// A counter whose step is even, or jitters, begins below the first bit that flips at each step.
// Tries the rest of its low byte, and then the byte below.
fn Search.with_low_bits(edit self, core: Fit) -> Fit {
  proved require is_free(core.field, @free)
  claim is_free(result.field, @free) and @free == old @free

  shift = core.field.shift
  var best = core
  for more in List.filled_by(shift, bit => bit + 1) + [shift + 8] {
    // Part of a byte is only worth a try if the core isn't a counter without it.
    if more < shift and best.is_counter() { continue }
    for order in ByteOrder.all {
      field = core.field.extended_down(more, order, @free.size) else continue
      if field.width == best.field.width or not field.is_within(@free) { continue }

      // Each carry from the byte below would flip the bit under the core.
      if more > shift and 4 * @facts.flips_at(field, more - 1) <= core.wrong_steps { continue }
      wider = @fit(field, counter_steps.median(field, @facts))
      if [core, best].all(top => owns_low_bits(wider, top, @facts.rows)) { best = wider }
    }
  }

  best
}

// Whether the bits that `wider` adds below `core` belong to the counter.
fn owns_low_bits(wider: Fit, core: Fit, rows: Table) -> Bool {
  low_bits = wider.field.part(0, wider.field.width - core.field.width)
  unit = 1 << low_bits.width
  if wider.field.shift > 0 { return wider.wrong_steps < core.wrong_steps }

  // A small slip in the whole number is a wrong step for its top part only if it carries.
  carries = core.wrong_steps - wider.wrong_steps_beyond(unit.ceil_div(3), rows)
  if wider.field.byte_count() > core.field.byte_count() {
    return carries > 1 and 4 * carries > core.wrong_steps and wider.restarts == 0
  }

  // A byte that goes up by 10 is likely, but one that goes up by 16 is a counter in its high half.
  is_likely = core.counter.signed_step().abs() >= unit
  extra_jumps = wider.jumps - core.jumps
  changes = fits.lasting_changes(low_bits, rows)
  if changes == 0 { return is_likely and extra_jumps <= 0 }

  // The low bits are the counter's if they change when it jumps, or if about one change in `unit`
  // carries. With too few changes to tell, a likely or small step gets the benefit of the doubt.
  3 * extra_jumps < changes or extra_jumps < 3 * unit * (carries + Int(is_likely or unit <= 4))
}

// A counter that begins a byte gets the whole of its top byte, if nothing else happens there.
fn Search.with_top_bits(edit self, core: Fit) -> Fit {
  proved require is_free(core.field, @free)
  claim is_free(result.field, @free) and @free == old @free

  field = Field { ..core.field, width: 8 * core.field.byte_count() }
  if field.shift > 0 or field == core.field or not field.is_within(@free) { return core }

  whole = @fit(field, counter_steps.median(field, @facts))
  if whole.counter.low <= 1 and whole.jumps <= core.jumps { whole } else { core }
}
