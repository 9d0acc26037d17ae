// Decides which of the slots that a block's frames skip count as missed polls, and whose they are.
import ./cycles { Slot, gap_between }
import ./placements { placement_of }
import ./recording { Time }
import ./schedule { Schedule }
import ./series { Series }

// So many polls, from the one in `first_slot` on, were missed before the frame at this position.
pub data Skip { frame: Size, first_slot: Size, count: Size }

pub fn total(slots: [Slot], codes: Series, times: [Time]) -> i128 {
  find(slots, codes, times).sum(skip => i128(skip.count))
}

// The slots that the frames skip. The first frame's skip only says where in the cycle the block
// begins. Nor does a skip count if it passes more slots than there are types, in under half of
// their time: that's only finding the right round again, after the bus has slipped or restarted.
pub fn find(slots: [Slot], codes: Series, times: [Time]) -> List<Skip> {
  type_count = Set.of(slots.map(slot => slot.index)).size
  var schedule = Schedule(slots), missed = List<Skip>(), last_filled: Time? = none, done = 0
  codes.each_nonzero((at, code) => {
    if at > done {
      _ = schedule.advance(at - done - 1)
      last_filled = times[at - 1]
    }

    done = at + 1
    if placement_of(code) is some(:skip(count)) {
      first_slot = schedule.next
      (_, wait) = schedule.advance(count)
      if last_filled is some(time)
          and (count <= type_count or u64(gap_between(time, times[at])) >= wait / 2) {
        missed.push(Skip { frame: at, first_slot, count })
      }

      last_filled = times[at]
    }
  })

  missed
}

// The type with this index missed so many polls with no frame of its own between them. `frame` is
// the next polled frame after the first.
pub data Absence { frame: Size, index: u32, polls: i128 }

// `positions` has those of each type's frames.
pub fn absences(slots: [Slot], skips: [Skip], positions: [List<u32>]) -> List<Absence> {
  // No missed poll is lost or counted twice.
  claim result.sum(absence => absence.polls) == skips.sum(skip => skip.count)

  var found = List<Absence>(), latest = List.filled(positions.size, Latest { at: 0, until: -1 })
  for done, skip in skips {
    invariant found.sum(absence => absence.polls) == skips[..done].sum(each => each.count)

    // A pause can skip any number of laps, so each slot is only visited once.
    (laps, rest) = (skip.count / slots.size, skip.count % slots.size)
    var slot = skip.first_slot
    for passed in 0..min(skip.count, slots.size) {
      invariant found.sum(absence => absence.polls)
        == skips[..done].sum(each => each.count) + passed * laps + min(passed, rest)

      index = slots[slot].index
      if skip.frame > latest[index].until {
        latest[index] = Latest { at: found.size, until: next_from(skip.frame, positions[index]) }
        found.push(Absence { frame: skip.frame, index, polls: 0 })
      }

      found[latest[index].at].polls += laps + Int(passed < rest)
      slot = if slot + 1 == slots.size { 0 } else { slot + 1 }
    }
  }

  found
}

// Where a type's latest absence is in the list, and the frame that ends it.
data Latest { at: Size, until: Int }

// The first of these positions from `frame` on. With none, an absence lasts to the block's end.
fn next_from(frame: Size, positions: [u32]) -> Int {
  if positions.get(positions.partition_point(at => at < frame)) is some(at) {
    at
  } else {
    Int.max_value()
  }
}
