// Finds the first frame that comes more than a limit after a type's last one.
//
// The workers find the silences that lie within a block. A Watch follows those that are still open
// at its end into the blocks after it.
import ./recording { FrameType, Recording, Time }
import ./selection { Microseconds }

// The frame at this position in its block, with this time, shows that the type has fallen silent.
pub data Silence { frame: Size, time: Time, frame_type: FrameType, since: Time }

// What a Watch needs of a block.
pub type Outline { limit: Microseconds, frames: Size, peaks: Peaks, presences: List<Presence> }

// `first` is the position of a type's first frame. `open_since` is the time of its last, unless the
// block has already shown a silence after that.
data Presence { frame_type: FrameType, first: Size, open_since: Time? = none }

// Passes `visit` each silence that begins and shows in this block, in no useful order.
pub fn find(frames: Recording, limit: Microseconds, visit: fn(Silence)) -> Outline {
  require frames.times.size == frames.order.size
  claim result.peaks.are_of(frames.times, 0)

  count = frames.order.size
  var peaks = Peaks { all: [] }
  var presences = frames.tables.map(rows => Presence { frame_type: rows.frame_type, first: count })
  peaks.all.reserve_exact(count)

  // Going backward, a type's first frame so far is its next.
  for at in reverse 0..count {
    // So each search below meets the condition in `first_late`'s claim.
    invariant peaks.are_of(frames.times, at)

    since = frames.times[at]
    edit presence = presences[frames.order[at]]
    if peaks.first_late(since, limit, from: at + 1, to: presence.first)
        is some(Peak { frame, time }) {
      visit(Silence { frame, time, frame_type: presence.frame_type, since })
    } else if presence.first == count {
      presence.open_since = since
    }

    presence.first = at
    peaks.add_before(Peak { frame: at, time: since })
  }

  Outline { limit, frames: count, peaks, presences }
}

// Of the frames from some position on, those that are as late as all before them, the last one
// first. Times may run backward, but these are in order, and the first late frame is one of them.
type Peaks { all: List<Peak> }
data Peak { frame: Size, time: Time }

// The position of the frame that's the next peak after the one at index i, or else `end`.
spec fn Peaks.frame_after(self, i: Int, end: Int) -> Int { @all.get(i - 1)?.frame else end }

// Whether each is one of the frames with these times, and none from `from` to the next is later.
spec fn Peaks.are_highest(self, times: [Time], from: Int) -> Bool {
  from >= 0 and every i, peak in @all {
    from + (@all.size - 1 - i) <= peak.frame < @frame_after(i, times.size) <= times.size
      and times[peak.frame] == peak.time
      and every at in from..@frame_after(i, times.size) { times[at] <= peak.time }
  }
}

spec fn Peaks.are_of(self, times: [Time], from: Int) -> Bool {
  @are_highest(times, from) and @frame_after(@all.size, times.size) == from
}

inline fn Peaks.add_before(edit self, peak: Peak) {
  claim every times: List<Time> {
    if (old self).are_of(times, peak.frame + 1) and times.get(peak.frame) == peak.time {
      @are_of(times, peak.frame)
    }
  }

  while @all.last() is some(next) and next.time < peak.time {
    invariant every times: List<Time> {
      if (old self).are_of(times, peak.frame + 1) {
        @are_highest(times, peak.frame + 1)
          and every at in peak.frame + 1..@frame_after(@all.size, times.size) {
            times[at] < peak.time
          }
      }
    }

    _ = @all.pop()
  }

  @all.push(peak)
}

// Whether that's the first frame from `from` to `to` that's later than `latest`, or none is.
spec fn is_first_late(found: Peak?, times: [Time], latest: Int, from: Int, to: Int) -> Bool {
  (every at in max(from, 0)..min(found?.frame else to + 1, times.size) { times[at] <= latest })
    and if found is some(Peak { frame, time }) {
      from <= frame <= to and times.get(frame) == time and time > latest
    }
}

// The first frame up to and including `to` that's more than `limit` after `since`. `from` is the
// position that the peaks begin at.
inline fn Peaks.first_late(self, since: Time, limit: Microseconds, from: Size, to: Size) -> Peak? {
  claim every times: List<Time> {
    if @are_of(times, from) { is_first_late(result, times, since + limit, from, to) }
  }

  near = @all.last_items(to + 1 - from)

  // Usually not even the farthest is late.
  if (try near.first()).time - since <= limit { return none }

  peak = near[near.partition_point(each => each.time - since > limit) - 1]
  if peak.frame <= to { peak } else { none }
}

// The time of each type's last frame, unless its silence has been reported.
pub type Watch { open_since: Map<FrameType, Time> }

pub fn Watch.new() -> Watch { Watch { open_since: Map() } }

// Passes `visit` each silence that began in an earlier block and shows in this one.
pub fn Watch.follow(edit self, block: Outline, visit: fn(Silence)) {
  for presence in block.presences {
    since = @open_since.swap_remove(presence.frame_type) else continue
    if block.silence_of(presence.frame_type, since, presence.first) is some(silence) {
      visit(silence)
    }
  }

  // The types that are left have no frame in this block.
  @open_since.retain((frame_type, since) => {
    visit(block.silence_of(frame_type, since, block.frames) else return true)
    false
  })

  for presence in block.presences {
    if presence.open_since is some(since) { @open_since[presence.frame_type] = since }
  }
}

fn Outline.silence_of(self, frame_type: FrameType, since: Time, to: Size) -> Silence? {
  Peak { frame, time } = try @peaks.first_late(since, @limit, from: 0, to: to)
  Silence { frame, time, frame_type, since }
}
