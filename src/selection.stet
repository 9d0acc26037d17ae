// Picks out frames, or the faults that concern them, by time and identifier.
import cli
import ./recording { Recording, Table, Time }

pub data Selection {
  from: Microseconds? = none,  // keep times from T on
  to: Microseconds? = none,    // keep times up to and including T
  ids: Ids? = none,            // keep these identifiers, as in 0110,0120
} where (from else 0) <= (to else Int.max_value()), "--from is above --to"

pub Selection is cli.Cli { from as "--from T", to as "--to T", ids as "--id IDS" }

pub type Microseconds = Int where it >= 0, "has to be from 0 to 2^63 - 1"

pub data Ids { all: Set<u16> }

pub Ids is Shown {
  fn text(self) -> Text { @all.map(id => id.hex(4)).join(",") }
}

pub Ids is FromText {
  misfit = "has to be identifiers of four hex digits, with commas between them"

  fn read(text: Str) -> Ids? {
    var all = Set<u16>()
    for digits in text.split(',') {
      if digits.size != 4 { return none }
      all.add(u16(try digits.parse_digits(16)))
    }

    Ids { all }
  }
}

pub fn Selection.has_time(self, time: Time) -> Bool {
  (@from else 0) <= time <= (@to else Int.max_value())
}

pub fn Selection.has_id(self, id: u16) -> Bool { @ids?.all.has(id) else true }

// With no options at all, this keeps a torn last line too.
pub fn Selection.of(self, take frames: Recording) -> Recording {
  if @from is none and @to is none and @ids is none { return frames }

  wanted = frames.tables.map(rows => @has_id(rows.frame_type.id))

  // Most blocks of a long stretch of time need no copy.
  if not wanted.has(false) and frames.times.all(time => @has_time(time)) {
    frames.torn_line.clear()
    return frames
  }

  var kept = Recording {}, seen = List.filled(wanted.size, 0)
  var kept_rows = List.filled(wanted.size, List<Int>())
  for at, index in frames.order {
    if wanted[index] and @has_time(frames.times[at]) {
      kept.order.push(index)
      kept.times.push(frames.times[at])
      kept_rows[index].push(seen[index])
    }

    seen[index] += 1
  }

  for index, rows in frames.tables { kept.tables.push(only_rows(rows, kept_rows[index])) }
  kept
}

fn only_rows(rows: Table, kept: [Int]) -> Table {
  var bytes = List<u8>()
  for index in 0..rows.frame_type.size {
    column = rows.column(index)
    for row in kept { bytes.push(column[row]) }
  }

  Table { frame_type: rows.frame_type, count: kept.size, bytes }
}
