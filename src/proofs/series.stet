// Lemmas for series.stet.
part of series

// Whether these are the positions of the escapes before `end`, in order.
spec fn are_escapes(places: [Int], small: [u8], end: Int) -> Bool {
  places.size == escapes_before(small, end)
    and (every nth, at in places {
      0 <= at < end and small.get(at) == escape and escapes_before(small, at) == nth
    })
    and every at in 0..end {
      if small.get(at) == escape { places.get(escapes_before(small, at)) == at }
    }
}

proof fn no_more_escapes(places: [Int], small: [u8], from: Int, to: Int) {
  require 0 <= from <= to <= small.size, are_escapes(places, small, from)
  require every at in from..to { small[at] != escape }
  claim are_escapes(places, small, to)
}

proof fn setting_keeps_the_rest(before: [u8], after: [u8], at: Int) {
  require 0 <= at < before.size, after.size == before.size
  require every other in 0..before.size {
    (other == at or after[other] == before[other]) and (other < at or before[other] == 0)
  }

  claim every other in 0..=at {
    escapes_before(after, other) == escapes_before(before, other)
  }

  claim every other in 0..at {
    before[other] != escape or escapes_before(before, other) < escapes_before(before, at)
  }

  claim escapes_before(before, before.size) == escapes_before(before, at)
  claim escapes_before(after, after.size) == escapes_before(before, at) + Int(after[at] == escape)
}
