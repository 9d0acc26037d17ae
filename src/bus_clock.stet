// Predicts when a polled frame comes.
//
// On some buses each frame waits for the one before, and on others they jitter around a fixed
// timetable. So the clock follows only a share of each small error, which each block chooses. It
// follows all of a large one, so that a pause or a reset is paid for once.

pub type Tolerance = Int where 0 <= it <= max_tolerance
pub type Smoothing = Int where 0 <= it <= max_smoothing

pub const max_tolerance = 1 << 42
pub const max_smoothing = 6

// The clock follows 1 / 2^smoothing of an error that's at most `tolerance`.
pub data Tracking { tolerance: Tolerance = 0, smoothing: Smoothing = 0 }

// `fraction` is how far the clock is past `now`, in steps of 1 / 2^smoothing. It starts at a half,
// so that `now` is rounded.
pub type BusClock { tracking: Tracking, pub readonly now: u64, fraction: Fraction }
type Fraction = Int where 0 <= it < 1 << max_smoothing

pub fn BusClock.new(tracking: Tracking) -> BusClock {
  BusClock { tracking, now: 0, fraction: tracking.half() }
}

inline fn Tracking.half(self) -> Fraction { (1 << @smoothing) >> 1 }

// Returns the predicted time. It may wrap around, which only makes it a poor prediction.
pub inline fn BusClock.advance(edit self, wait: u64) -> u64 {
  @now = @now +% wait
  @now
}

pub inline fn BusClock.observe(edit self, time: u64) {
  // A frame that's just on time, or is far off, leaves no error for the next one to pay for.
  claim if old @fraction < 1 << @tracking.smoothing
      and (time == old @now or Int.wrap(time -% old @now).abs() > @tracking.tolerance) {
    @now == time
  }

  error = Int.wrap(time -% @now)
  if -@tracking.tolerance <= error <= @tracking.tolerance {
    steps = @fraction + error
    @now = @now +% u64.wrap(steps >> @tracking.smoothing)
    @fraction = steps & ((1 << @tracking.smoothing) - 1)
  } else {
    @now = time
    @fraction = @tracking.half()
  }
}

test "jitter doesn't move a smooth clock, but a pause does" {
  var clock = BusClock(Tracking { tolerance: 9, smoothing: 6 })
  for (due, actual) in [(100, 103), (200, 198), (300, 5_000), (5_100, 5_100)] {
    expect clock.advance(100) == u64(due)
    clock.observe(u64(actual))
  }
}

test "the clock follows the rounded share of the errors that it owes" (
  errors: List<i8>,
  smoothing: Smoothing,
) {
  var clock = BusClock(Tracking { tolerance: 128, smoothing }), now = 0, owed = 0
  for error in errors {
    clock.observe(u64.wrap(now + error))
    owed += error
    followed = (owed + (1 << smoothing) / 2) >> smoothing
    (now, owed) = (now + followed, owed - followed * (1 << smoothing))
    expect clock.advance(0) == u64.wrap(now)
  }
}
