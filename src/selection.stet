// Picks out frames, or the faults that concern them, by time and identifier.
import cli
import ./recording { Recording, Table, Time }

pub data Selection {
  from: Microseconds? = none,  // keep times from T on
  to: Microseconds? = none,    // keep times up to and including T
  ids: Ids? = none,            // keep these identifiers, as in 0110,0120
} where (from else 0) <= (to else Int.max_value()), "--from is above --to"

pub Selection is cli.Cli { from as "--from T", to as "--to T", ids as "--id IDS" }

pub type Microseconds = Int where it >= 0, "has to be from 0 to 2^63 - 1"

pub data Ids { all: Set<u16> }

pub Ids is Shown {
  fn text(self) -> Text { @all.map(id => id.hex(4)).join(",") }
}

pub Ids is FromText {
  misfit = "has to be identifiers of four hex digits, with commas between them"

  fn read(text: Str) -> Ids? {
    var all = Set<u16>()
    for digits in text.split(',') {
      if digits.size != 4 { return none }
      all.add(u16(try digits.parse_digits(16)))
    }

    Ids { all }
  }
}

pub fn Selection.has_time(self, time: Time) -> Bool {
  (@from else 0) <= time <= (@to else Int.max_value())
}

pub fn Selection.has_id(self, id: u16) -> Bool { @ids?.all.has(id) else true }

// Whether the frame at this position matches every option that was given.
spec fn Selection.matches(self, frames: Recording, at: Int) -> Bool {
  frames.times.get(at) is some(time)
    and frames.order.get(at) is some(index)
    and frames.tables.get(index) is some(rows)
    and (if @from is some(least) { time >= least })
    and (if @to is some(most) { time <= most })
    and if @ids is some(ids) { ids.all.has(rows.frame_type.id) }
}

spec fn Selection.matches_before(self, frames: Recording, end: Int) -> Int {
  claim 0 <= result <= max(end, 0)

  if end <= 0 {
    0
  } else {
    @matches_before(frames, end - 1) + Int(@matches(frames, end - 1))
  }
}

// How many of the first so many frames are of the type with this index.
spec fn rows_before(order: [u32], end: Int, index: Int) -> Int {
  order[..end.clamp(0, order.size)].count(each => each == index)
}

// Whether frame `place` of `kept` has the time, type and bytes of frame `at` of `whole`.
spec fn is_same_frame(kept: Recording, place: Int, whole: Recording, at: Int) -> Bool {
  whole.order.get(at) is some(index)
    and kept.order.get(place) == index
    and kept.times.get(place) == whole.times.get(at)
    and whole.tables.get(index) is some(rows)
    and kept.tables.get(index) is some(kept_rows)
    and kept_rows.frame_type == rows.frame_type
    and every byte in 0..rows.frame_type.size {
      kept_rows.byte(byte, rows_before(kept.order, place, index))
        == rows.byte(byte, rows_before(whole.order, at, index))
    }
}

// Whether `kept` is the matching frames of `whole`, in order, and nothing else.
spec fn Selection.picks(self, kept: Recording, whole: Recording) -> Bool {
  kept.torn_line.is_empty()
    and kept.order.size == @matches_before(whole, whole.order.size)
    and every at in 0..whole.order.size {
      if @matches(whole, at) { is_same_frame(kept, @matches_before(whole, at), whole, at) }
    }
}

spec fn is_whole(frames: Recording) -> Bool {
  frames.times.size == frames.order.size
    and every index in frames.order { index < frames.tables.size }
}

// With no options at all, this keeps a torn last line too.
pub fn Selection.of(self, take frames: Recording) -> Recording {
  claim if @from is none and @to is none and @ids is none {
    result == old frames
  } else if is_whole(old frames) {
    @picks(result, old frames)
  }

  if @from is none and @to is none and @ids is none { return frames }

  // Most blocks of a long stretch of time need no copy.
  if @matches_all(frames) {
    frames.torn_line.clear()
    return frames
  }

  @copy_from(frames)
}

// Whether `of` would leave out no frame, and no torn line.
pub fn Selection.keeps_all(self, frames: Recording) -> Bool {
  claim if result and is_whole(frames) {
    every at in 0..frames.order.size { @matches(frames, at) }
  }

  claim if result { @of(frames) == frames }

  self == Selection {} or (frames.torn_line.is_empty() and @matches_all(frames))
}

fn Selection.matches_all(self, frames: Recording) -> Bool {
  frames.tables.all(rows => @has_id(rows.frame_type.id))
    and frames.times.all(time => @has_time(time))
}

fn Selection.copy_from(self, frames: Recording) -> Recording {
  claim @picks(result, frames)

  wanted = frames.tables.map(rows => @has_id(rows.frame_type.id))
  var order = List<u32>(), times = List<Time>()
  var seen = List.filled(wanted.size, 0), kept_rows = List.filled(wanted.size, List<Int>())
  for at, index in frames.order {
    invariant order.size == @matches_before(frames, at) and times.size == order.size
    invariant seen.size == wanted.size and kept_rows.size == wanted.size
    invariant every each in 0..wanted.size {
      seen[each] == rows_before(frames.order, at, each)
        and kept_rows[each].size == rows_before(order, order.size, each)
    }

    invariant every done in 0..at {
      if @matches(frames, done) {
        (place, each) = (@matches_before(frames, done), frames.order[done])
        order.get(place) == each
          and times.get(place) == frames.times[done]
          and kept_rows[each].get(rows_before(order, place, each))
            == rows_before(frames.order, done, each)
      }
    }

    if wanted[index] and @has_time(frames.times[at]) {
      order.push(index)
      times.push(frames.times[at])
      kept_rows[index].push(seen[index])
    }

    seen[index] += 1
  }

  tables = List.filled_by(wanted.size, index => only_rows(frames.tables[index], kept_rows[index]))
  Recording { tables, order, times }
}

fn only_rows(rows: Table, kept: [Int]) -> Table {
  claim result.frame_type == rows.frame_type
  claim every index in 0..rows.frame_type.size {
    every place, row in kept { result.byte(index, place) == rows.byte(index, row) }
  }

  var bytes = List<u8>()
  for index in 0..rows.frame_type.size {
    invariant bytes.size == index * kept.size and every done in 0..index {
      every place, row in kept { bytes.get(done * kept.size + place) == rows.byte(done, row) }
    }

    column = rows.column(index)
    bytes.append(kept.map(row => column[row]))
  }

  Table { frame_type: rows.frame_type, count: kept.size, bytes }
}
