// Says whose polls were missed, where a block's steps only say how many slots were skipped.
import ./cycles { Slot }
import ./schedule { Skip }

// The type with this index missed so many polls with no frame of its own between them. `frame` is
// the next polled frame after the first.
pub data Absence { frame: Size, index: u32, polls: i128 }

// `positions` has those of each type's frames.
pub fn absences(slots: [Slot], skips: [Skip], positions: [List<u32>]) -> List<Absence> {
  // No missed poll is lost or counted twice.
  claim result.sum(absence => absence.polls) == skips.sum(skip => skip.count)

  var found = List<Absence>(), latest = List.filled(positions.size, Latest { at: 0, until: -1 })
  for done, skip in skips {
    invariant found.sum(absence => absence.polls) == skips[..done].sum(each => each.count)

    // A pause can skip any number of laps, so each slot is only visited once.
    (laps, rest) = (skip.count / slots.size, skip.count % slots.size)
    var slot = skip.first_slot
    for passed in 0..min(skip.count, slots.size) {
      invariant found.sum(absence => absence.polls)
        == skips[..done].sum(each => each.count) + passed * laps + min(passed, rest)

      index = slots[slot].index
      if skip.frame > latest[index].until {
        latest[index] = Latest { at: found.size, until: next_from(skip.frame, positions[index]) }
        found.push(Absence { frame: skip.frame, index, polls: 0 })
      }

      found[latest[index].at].polls += laps + Int(passed < rest)
      slot = if slot + 1 == slots.size { 0 } else { slot + 1 }
    }
  }

  found
}

// Where a type's latest absence is in the list, and the frame that ends it.
data Latest { at: Size, until: Int }

// The first of these positions from `frame` on. With none, an absence lasts to the block's end.
fn next_from(frame: Size, positions: [u32]) -> Int {
  if positions.get(positions.partition_point(at => at < frame)) is some(at) {
    at
  } else {
    Int.max_value()
  }
}
