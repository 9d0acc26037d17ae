// Finds the frames at which the bus went wrong, from what a block already holds.
import ./block { Contents }
import ./fields { Field }
import ./recording { FrameType, Recording, Time }
import ./report { field_name, hex, type_name }
import ./rules { Exception }

// `frame` is a position in its block, and `time` is that frame's.
pub data Fault { frame: Size, time: Time, frame_type: FrameType, kind: Kind }

pub type Kind = check(Field, Exception) | counter(Field, Exception)

// A block's faults in order, and how many frames it has.
pub data Findings { frames: Size, faults: List<Fault> }

pub fn find(contents: Contents) -> Findings {
  frames = contents.frames
  positions = frames.positions()
  var faults = List<Fault>()
  for index, rows in frames.tables {
    for rule in contents.rules[index].sorted_by(rule => report.place_of(rule.field)) {
      if rule.pattern is not :check(_) | :counter(_) { continue }
      for exception in rule.exceptions_in(rows) {
        kind: Kind = if rule.pattern is :check(_) {
          :check(rule.field, exception)
        } else {
          :counter(rule.field, exception)
        }

        faults.push(fault_at(frames, positions[index][exception.row], index, kind))
      }
    }
  }

  // The sort is stable, so a frame's fields stay in the list's order.
  faults.sort_by_int(fault => fault.rank())
  Findings { frames: frames.order.size, faults }
}

// `index` is that of the faulty type's table.
fn fault_at(frames: Recording, frame: Size, index: Int, kind: Kind) -> Fault {
  Fault { frame, time: frames.times[frame], frame_type: frames.tables[index].frame_type, kind }
}

// Faults go by frame, then by kind, and then by type.
fn Fault.rank(self) -> Int {
  turn = match @kind {
    :check(_, _) => 0
    :counter(_, _) => 1
  }

  (@frame * 2 + turn) * recording.type_count + @frame_type.key()
}

// Prints the findings of a recording's blocks, which it's given in order.
pub type Printer { lines_before: Size }

pub fn Printer.new() -> Printer { Printer { lines_before: 0 } }

pub fn Printer.print<E>(edit self, found: Findings, write: fn([u8]) fails E) fails E {
  for fault in found.faults {
    line = @lines_before + fault.frame + 1
    write("{line} {fault.time} {type_name(fault.frame_type)} {fault.kind.text()}\n")
  }

  @lines_before += found.frames
}

fn Kind.text(self) -> Text {
  match self {
    :check(field, Exception { value, expected, .. }) => {
      "check {field_name(field)} is {hex(value, 2)}, expected {hex(expected, 2)}"
    }
    :counter(field, Exception { value, expected, .. }) => {
      "counter {field_name(field)} is {value}, expected {expected}"
    }
  }
}
