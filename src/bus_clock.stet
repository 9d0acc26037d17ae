// Predicts when a polled frame comes.
//
// On some buses each frame waits for the one before, and on others they jitter around a fixed
// timetable. So the clock follows only a share of each small error, which each block chooses. It
// follows all of a large one, so that a pause or a reset is paid for once.
//
// If the logger rounds its times down to a tick, the clock still runs in microseconds, and so it
// predicts the rounding. Its error is then how far it is outside the tick that was logged.

// The ticks that loggers round to, in microseconds. Exact times have a tick of 1.
pub const ticks: [Tick; 4] = [1, 10, 100, 1_000]

pub type Tick = Int where 1 <= it <= 1_000
pub type Tolerance = Int where 0 <= it <= max_tolerance
pub type Smoothing = Int where 0 <= it <= max_smoothing

pub const max_tolerance = 1 << 42
pub const max_smoothing = 6

// The clock follows 1 / 2^smoothing of its error, if it's within `tolerance` of the logged time, or
// of the middle of the logged tick. Otherwise it's set to that.
pub data Tracking { tolerance: Tolerance = 0, smoothing: Smoothing = 0, tick: Tick = 1 }

// `fraction` is how far the clock is past `now`, in steps of 1 / 2^smoothing. It starts at a half,
// so that `now` is rounded.
pub type BusClock { tracking: Tracking, pub readonly now: u64, fraction: Fraction }
type Fraction = Int where 0 <= it < 1 << max_smoothing

pub fn BusClock.new(tracking: Tracking) -> BusClock {
  BusClock { tracking, now: 0, fraction: tracking.half() }
}

pub inline fn BusClock.has_tick(self) -> Bool { @tracking.tick != 1 }

inline fn Tracking.half(self) -> Fraction { (1 << @smoothing) >> 1 }

// Returns the predicted time, in ticks. It may wrap around, which only makes it a poor prediction.
pub inline fn BusClock.advance(edit self, wait: u64) -> u64 {
  @now = @now +% wait
  if @tracking.tick == 1 { @now } else { @now / u64(@tracking.tick) }
}

// `time` is in ticks.
pub inline fn BusClock.observe(edit self, time: u64) {
  // A frame that's just on time, or is far off, leaves no error for the next one to pay for.
  claim if @tracking.tick == 1
      and old @fraction < 1 << @tracking.smoothing
      and (time == old @now or Int.wrap(time -% old @now).abs() > @tracking.tolerance) {
    @now == time
  }

  // Nor does a frame that's in the predicted tick move a clock that tolerates the rounding.
  claim if old @fraction < 1 << @tracking.smoothing
      and @tracking.tolerance >= @tracking.tick
      and time == old @now / u64(@tracking.tick) {
    @now == old @now
  }

  tick = @tracking.tick
  middle = if tick == 1 { time } else { time *% u64(tick) +% u64(tick / 2) }
  distance = Int.wrap(middle -% @now)
  if -@tracking.tolerance <= distance <= @tracking.tolerance {
    error = if tick == 1 {
      distance
    } else {
      distance - distance.clamp(tick / 2 - tick + 1, tick / 2)
    }

    steps = @fraction + error
    @now = @now +% u64.wrap(steps >> @tracking.smoothing)
    @fraction = steps & ((1 << @tracking.smoothing) - 1)
  } else {
    @now = middle
    @fraction = @tracking.half()
  }
}

test "jitter doesn't move a smooth clock, but a pause does" {
  var clock = BusClock(Tracking { tolerance: 9, smoothing: 6 })
  for (due, actual) in [(100, 103), (200, 198), (300, 5_000), (5_100, 5_100)] {
    expect clock.advance(100) == u64(due)
    clock.observe(u64(actual))
  }
}

test "the clock follows the rounded share of the errors that it owes" (
  errors: List<i8>,
  smoothing: Smoothing,
) {
  var clock = BusClock(Tracking { tolerance: 128, smoothing }), now = 0, owed = 0
  for error in errors {
    clock.observe(u64.wrap(now + error))
    owed += error
    followed = (owed + (1 << smoothing) / 2) >> smoothing
    (now, owed) = (now + followed, owed - followed * (1 << smoothing))
    expect clock.advance(0) == u64.wrap(now)
  }
}

test "once it has seen a steady bus at each phase of the tick, the clock is never wrong" (
  start: u32,
) {
  var clock = BusClock(Tracking { tolerance: 1_000, tick: 1_000 })
  for poll in 1..=2_000 {
    time = (u64(start) + 3_417 * u64(poll)) / 1_000
    predicted = clock.advance(3_417)
    expect poll <= 1_000 or predicted == time
    clock.observe(time)
  }
}
