// The list of what was discovered, added up over all of a recording's blocks.
import ./block
import ./cycles
import ./fields { Field }
import ./ledger { Kept }
import ./recording { FrameType }
import ./rules { Check, Pattern, Rule }

// `cost` is the bytes for a rule and its exceptions, and `spared` is what it took the place of.
data Totals { frames: Int = 0, exceptions: Int = 0, cost: Int = 0, spared: Int = 0 }

// `pattern` is none for a constant whose value differed between blocks.
data RuleEntry { pattern: Pattern?, totals: Totals = Totals {} }
data TypeEntry { frames: Int = 0, rules: Map<Rule, RuleEntry> = Map() }

// The gaps are those of the first block that had this cycle. Extra frames are its exceptions.
// `tick` is the longest that any of its blocks was rounded to.
data CycleEntry {
  polled: List<FrameType>,
  gaps: List<Int>,
  tick: Int = 1,
  missed_polls: i128 = 0,
  totals: Totals = Totals {},
}

pub type Report {
  pub readonly frames: Int,
  is_torn: Bool = false,
  cycles: List<CycleEntry>,
  types: Map<FrameType, TypeEntry>,
}

pub fn Report.new() -> Report { Report { frames: 0, cycles: [], types: Map() } }

pub fn Report.add(edit self, packed: block.Packed) {
  frames = packed.types.sum(found => found.frames)
  @frames += frames
  if packed.is_torn { @is_torn = true }
  for found in packed.types {
    edit entry = @types.get_or_insert(found.frame_type, TypeEntry {})
    entry.frames += found.frames
    for kept in found.rules { entry.add(kept, found.frames) }
  }

  timeline = packed.timeline
  if timeline.slots.is_empty() { return }

  polled = timeline.slots.map(slot => packed.types[slot.index].frame_type)
  gaps = timeline.spacing
  at = @cycles.find_where(
    entry => entry.polled == polled and entry.is_spaced_like(gaps, timeline.tick, frames)
  ) else @cycles.size
  if at == @cycles.size { @cycles.push(CycleEntry { polled, gaps }) }

  edit cycle = @cycles[at]
  cycle.tick = max(cycle.tick, timeline.tick)
  cycle.missed_polls += timeline.missed_polls
  cycle.totals.add(frames, timeline.extra_frames, timeline.bytes.size, timeline.spared)
}

// Whether each poll is within 2% of the period from where it's listed. If a cycle's rounds have the
// same types, a block's gaps may begin at any of them.
fn CycleEntry.is_spaced_like(self, gaps: [Int], tick: Int, frames: Int) -> Bool {
  // Rounding can move a poll by a tick either way, but the period only by that over all the laps.
  (leeway, rounding) = (cycles.leeway(@gaps.sum()), 2 * (max(@tick, tick) - 1))
  if (gaps.sum() - @gaps.sum()).abs() > leeway + rounding * gaps.size / frames { return false }

  tolerance = leeway + rounding
  round = cycles.round_size(@polled) else gaps.size
  for start in 0..gaps.size by round {
    var apart = 0, most = 0
    for i in 1..=gaps.size {
      apart += gaps[(start + i) % gaps.size] - @gaps[i % gaps.size]
      most = max(most, apart.abs())
    }

    if most <= tolerance { return true }
  }

  false
}

fn TypeEntry.add(edit self, kept: Kept, frames: Int) {
  rule = kept.column.rule
  key = if rule.pattern is :constant(_) { Rule { ..rule, pattern: :constant(0) } } else { rule }
  edit entry = @rules.get_or_insert(key, RuleEntry { pattern: rule.pattern })
  if entry.pattern != rule.pattern { entry.pattern = none }
  entry.totals.add(frames, kept.column.exceptions, kept.column.bytes.size, kept.spared)
}

fn Totals.add(edit self, frames: Int, exceptions: Int, cost: Int, spared: Int) {
  @frames += frames
  @exceptions += exceptions
  @cost += cost
  @spared += spared
}

pub fn Report.text(self, packed_size: Int) -> Text {
  var out = "{counted(@frames, "frame")} in {counted(packed_size, "byte")}"
  if @frames > 0 {
    out += ", {(8.0 * F64(packed_size) / F64(@frames)).to_fixed(2)} bits a frame"
  }

  out += "\n"
  if @is_torn {
    out += "Line {(@frames + 1).with_commas()} is cut short, and is kept as it is.\n"
  }

  if @cycles.is_empty() { out += "\nNo polling cycle paid for itself.\n" }
  for cycle in @cycles { out += cycle.text() }
  for frame_type in @types.keys().sorted_by(each => each.key()) {
    out += @types[frame_type].text(frame_type)
  }

  out
}

fn CycleEntry.text(self) -> Text {
  var out = "\nCycle of {counted(@polled.size, "poll")} every {@gaps.sum().with_commas()} us,"
  out += " over {counted(@totals.frames, "frame")}\n"
  out += "  {"{@missed_polls}".with_commas()} missed, {@totals.exceptions.with_commas()} extra;"
  out += " costs {counted(@totals.cost, "byte")}, saves {@totals.spared.with_commas()}\n"

  var offset = -@gaps[0]
  for i, frame_type in @polled {
    offset += @gaps[i]
    out += "  at {offset.with_commas().pad_start(9)} us  {type_name(frame_type)}\n"
  }

  out
}

fn TypeEntry.text(self, frame_type: FrameType) -> Text {
  var out = "\nType {type_name(frame_type)}, {counted(@frames, "frame")}\n"
  if @rules.is_empty() { return out }

  out += row("field", "rule", ["frames", "exceptions", "costs", "saves"])
  for each in @rules.entry_list().sorted_by(each => place_of(each.key.field)) {
    Totals { frames, exceptions, cost, spared } = each.value.totals
    out += row(
      field_name(each.key.field),
      each.value.pattern.map(pattern => pattern_name(pattern))
        else "constant for a block at a time",
      [frames, exceptions, cost, spared].map(number => number.with_commas()),
    )
  }

  out
}

// A type's fields are listed in this order.
pub fn place_of(field: Field) -> (u8, Int) { (field.first, field.shift) }

fn row(field: Str, rule: Str, numbers: [Text]) -> Text {
  "  {field.pad_end(24)} {rule.pad_end(31)} {numbers.map(number => number.pad_start(11)).join(" ")}\n"
}

fn counted(count: Int, noun: Str) -> Text {
  "{count.with_commas()} {noun}{if count == 1 { "" } else { "s" }}"
}

pub fn hex(number: Int, digits: Int) -> Text { number.hex(digits).upper_ascii() }

fn range_name(noun: Str, start: Int, end: Int) -> Text {
  if end == start + 1 { "{noun} {start}" } else { "{noun}s {start}-{end - 1}" }
}

pub fn type_name(frame_type: FrameType) -> Text { "{hex(frame_type.id, 4)}/{frame_type.size}" }

pub fn field_name(field: Field) -> Text {
  var name = range_name("byte", field.first, field.end())
  if field.byte_count() > 1 {
    name += if field.order is :little { " LE" } else { " BE" }
  }

  if field.width < 8 * field.byte_count() {
    name += " {range_name("bit", field.shift, field.shift + field.width)}"
  }

  name
}

fn pattern_name(pattern: Pattern) -> Text {
  match pattern {
    :constant(value) => "constant 0x{hex(value, 2)}"
    :slow => "slowly changing"
    :counter(counter) => "counter {counter.low}..{counter.high}, step {counter.signed_step()}"
    :copy_of(source) => "copy of byte {source}"
    :check(Check { checksum, from, to, seed }) => {
      name = match checksum {
        :sum => "sum"
        :negated_sum => "negated sum"
        :xor => "XOR"
      }

      "{name} of {range_name("byte", from, to)}{if seed == 0 { "" } else { ", seed 0x{hex(seed, 2)}" }}"
    }
  }
}
