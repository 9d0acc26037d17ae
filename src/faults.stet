// Finds the frames at which the bus went wrong, from what a block already holds.
import ./block { Contents }
import ./fields { Field }
import ./missed_polls
import ./placements { extra_code }
import ./recording { FrameType, Recording, Time }
import ./report { field_name, hex, type_name }
import ./rules { Exception }
import ./selection { Microseconds, Selection }
import ./silences { Silence }
import ./timeline { Placements }

// `frame` is a position in its block, and `time` is that frame's.
pub data Fault { frame: Size, time: Time, frame_type: FrameType, kind: Kind }

pub type Kind =
  | silent(since: Time)
  | missed(polls: i128)
  | extra
  | check(Field, Exception)
  | counter(Field, Exception)

// Silences are only looked for if there's a limit for them.
pub data Query { selection: Selection = Selection {}, silence: Microseconds? = none }

// A block's faults in order, and how many frames it has. Silences that began in earlier blocks are
// left to be found from its outline.
pub data Findings { frames: Size, faults: List<Fault>, outline: silences.Outline? }

pub fn find(contents: Contents, query: Query) -> Findings {
  positions = contents.frames.positions()
  var faults = List<Fault>()
  add_cycle_faults(edit faults, contents, positions)
  add_field_faults(edit faults, contents, positions)
  outline = query.silence.map(limit => {
    silences.find(contents.frames, limit, silence => faults.push(fault_for(silence)))
  })

  Findings {
    frames: contents.frames.order.size,
    faults: arranged(faults, query.selection),
    outline,
  }
}

// The sort is stable, so a frame's fields stay in the list's order.
fn arranged(take faults: List<Fault>, selection: Selection) -> List<Fault> {
  faults.retain(fault => selection.has_time(fault.time) and selection.has_id(fault.frame_type.id))
  faults.sort_by_int(fault => fault.rank())
  faults
}

fn add_cycle_faults(edit faults: List<Fault>, contents: Contents, positions: [List<u32>]) {
  frames = contents.frames
  Placements { slots, codes } = contents.placements

  // With no cycle, every frame is coded as an extra, but the list counts none.
  if slots.is_empty() { return }

  skips = missed_polls.find(slots, codes, frames.times)
  for absence in missed_polls.absences(slots, skips, positions) {
    faults.push(fault_at(frames, absence.frame, absence.index, :missed(absence.polls)))
  }

  codes.each_nonzero((at, code) => {
    if code == extra_code { faults.push(fault_at(frames, at, frames.order[at], :extra)) }
  })
}

fn add_field_faults(edit faults: List<Fault>, contents: Contents, positions: [List<u32>]) {
  frames = contents.frames
  for index, rows in frames.tables {
    for rule in contents.rules[index].sorted_by(rule => report.place_of(rule.field)) {
      if rule.pattern is not :check(_) | :counter(_) { continue }
      for exception in rule.exceptions_in(rows) {
        kind: Kind = if rule.pattern is :check(_) {
          :check(rule.field, exception)
        } else {
          :counter(rule.field, exception)
        }

        faults.push(fault_at(frames, positions[index][exception.row], index, kind))
      }
    }
  }
}

// `index` is that of the faulty type's table.
fn fault_at(frames: Recording, frame: Size, index: Int, kind: Kind) -> Fault {
  Fault { frame, time: frames.times[frame], frame_type: frames.tables[index].frame_type, kind }
}

fn fault_for(silence: Silence) -> Fault {
  Silence { frame, time, frame_type, since } = silence
  Fault { frame, time, frame_type, kind: :silent(since) }
}

// Faults go by frame, then by kind, and then by type.
fn Fault.rank(self) -> Int {
  turn = match @kind {
    :silent(_) => 0
    :missed(_) => 1
    :extra => 2
    :check(_, _) => 3
    :counter(_, _) => 4
  }

  (@frame * 5 + turn) * recording.type_count + @frame_type.key()
}

// Prints the findings of a recording's blocks, which it's given in order.
pub type Printer { selection: Selection, watch: silences.Watch, lines_before: Size }

pub fn Printer.new(take selection: Selection) -> Printer {
  Printer { selection, watch: silences.Watch(), lines_before: 0 }
}

pub fn Printer.print<E>(edit self, found: Findings, write: fn([u8]) fails E) fails E {
  var carried = List<Fault>()
  if found.outline is some(outline) {
    @watch.follow(outline, silence => carried.push(fault_for(silence)))
  }

  var done = 0
  for silent in arranged(carried, @selection) {
    before = found.faults.partition_point(fault => fault.rank() < silent.rank())
    @print_lines(found.faults[done..before], write)
    @print_lines([silent], write)
    done = before
  }

  @print_lines(found.faults[done..], write)
  @lines_before += found.frames
}

fn Printer.print_lines<E>(self, faults: [Fault], write: fn([u8]) fails E) fails E {
  var page = Page {}
  for some_faults in faults.chunks(lines_per_write) {
    for fault in some_faults { page.put_line(@lines_before + fault.frame + 1, fault) }
    write(page.text)
    page.text.clear()
  }
}

const lines_per_write = 4_096

// Every frame can have a fault, so each name is only spelled once, and numbers are put in place.
type Page {
  text: List<u8> = [],
  type_names: Map<FrameType, Text> = Map(),
  field_names: Map<Field, Text> = Map(),
}

fn Page.put_line(edit self, number: Int, fault: Fault) {
  @put_number("", number)
  @put_number(" ", fault.time)
  @text.push(' ')
  @text.extend(@type_names.get_or_insert_by(fault.frame_type, () => type_name(fault.frame_type)))
  match fault.kind {
    :silent(since) => @put_number(" silent since ", since)
    :missed(polls) => @text.extend(" missed {polls}")
    :extra => @text.extend(" extra")
    :check(field, Exception { value, expected, .. }) => {
      @put_field(" check ", field)
      @text.extend(" is {hex(value, 2)}, expected {hex(expected, 2)}")
    }
    :counter(field, Exception { value, expected, .. }) => {
      @put_field(" counter ", field)
      @put_number(" is ", value)
      @put_number(", expected ", expected)
    }
  }

  @text.push('\n')
}

inline fn Page.put_number(edit self, before: Str, number: Int) {
  @text.extend(before)
  @text.extend_number(number, 10)
}

fn Page.put_field(edit self, before: Str, field: Field) {
  @text.extend(before)
  @text.extend(@field_names.get_or_insert_by(field, () => field_name(field)))
}
