// Each symbol has to wait for the one before, and what it means is hard to predict. So several
// series are decoded in turns, a symbol at a time, with a table in place of branches.
part of departures

// A series of `count` departures, as `encode` wrote it.
pub data Coded { bytes: [u8], count: Size }

const lane_count = 4

// Twice the next symbol's context, plus the direction of the last departure.
type State = u8 where it < 2 * context_count

inline fn state_for(context: Int, last_direction: Int) -> State { u8(2 * context + last_direction) }

// What a symbol means in a state. It puts `value` in the series, and moves on by `advance`.
data Move { next: State, value: u8 = 0, advance: u8 = 0, unusual: Unusual = :no }

// What a symbol can mean that the table has no room for.
type Unusual = no | escaped | last_run | wide_departure | wide_run

const moves: [[Move; 16]; 2 * context_count] = all_moves()

fn all_moves() -> [[Move; 16]; 2 * context_count] {
  var all = [[Move { next: 0 }; 16]; 2 * context_count]
  for state in 0..all.size {
    for symbol in 0..16 { all[state][symbol] = move_for(state / 2, state % 2, symbol) }
  }

  all
}

fn move_for(context: Int, last_direction: Int, symbol: Int) -> Move {
  is_run = context == run_context or run_digits.has(context)
  digits = if is_run { run_digits } else { departure_digits }
  if context >= digits.leading {
    return Move { next: 0, unusual: if is_run { :wide_run } else { :wide_departure } }
  }

  next_context = if context == digits.high {
    digits.low + symbol
  } else if context == digits.length {
    digits.leading + symbol
  } else if context <= run_context and symbol >= byte_follows {
    if symbol == byte_follows { digits.high } else { digits.length }
  } else {
    number = if context >= digits.low { (context - digits.low) * 16 + symbol } else { symbol }
    return if is_run {
      run_move(number, last_direction)
    } else {
      departure_move(u64(number), last_direction)
    }
  }

  Move { next: state_for(next_context, last_direction) }
}

fn Digits.has(self, context: Int) -> Bool {
  context == @high
    or context == @length
    or @low <= context < @low + 16
    or @leading <= context < @leading + 16
}

fn run_move(run: Int, last_direction: Int) -> Move {
  Move {
    next: state_for(after_run + last_direction, last_direction),
    advance: u8(run),
    unusual: if run == to_the_end { :last_run } else { :no },
  }
}

inline fn departure_move(departure: u64, last_direction: Int) -> Move {
  if departure == 0 { return Move { next: state_for(run_context, last_direction) } }
  Move {
    next: state_for(direction(departure), direction(departure)),
    value: u8(min(departure, escape)),
    advance: 1,
    unusual: if departure >= escape { :escaped } else { :no },
  }
}

// `job` is the series' position among those to be decoded.
type Lane { job: Size, coder: Decoder, series: Series, state: State = 0, at: Size = 0 }

pub fn decode(bytes: [u8], count: Size) -> Series fails Malformed {
  decode_all([Coded { bytes, count }]).swap_remove(0)
}

pub fn decode_all(jobs: [Coded]) -> List<Series> fails Malformed {
  var done = jobs.map(job => Series.zeros(job.count))

  // No bytes at all stand for a run to the end. The longest go first, so that lanes end together.
  var waiting = List.filled_by(jobs.size, job => job)
  waiting.retain(job => jobs[job].count > 0 and not jobs[job].bytes.is_empty())
  waiting.sort_by_int(job => jobs[job].bytes.size)
  if not waiting.is_empty() { run_lanes(jobs, waiting, edit done) }
  done
}

simd fn run_lanes(jobs: [Coded], take waiting: List<Int>, edit done: [Series]) fails Malformed {
  var lanes = List<Lane>(), models = [Models(); lane_count]
  loop {
    while lanes.size < lane_count and waiting.pop() is some(job) {
      models[lanes.size] = Models()
      lanes.push(Lane {
        job,
        coder: Decoder(jobs[job].bytes),
        series: replace(edit done[job], Series {}),
      })
    }

    if lanes.is_empty() { return }
    ended = run_until_one_ends(edit lanes, edit models)
    models[ended] = models[lanes.size - 1]
    lane = lanes.swap_remove(ended)
    done[lane.job] = take lane.series
  }
}

simd fn run_until_one_ends(edit lanes: [Lane], edit models: [Models; lane_count]) -> Int
    fails Malformed {
  require 0 < lanes.size <= lane_count

  loop {
    for k in 0..lanes.size {
      if not lanes[k].step(edit models[k]) { return k }
    }
  }
}

// Decodes a symbol, and returns whether the series has more.
inline fn Lane.step(edit self, edit models: Models) -> Bool fails Malformed {
  state = @state
  symbol = @coder.get(edit models, Int(state >> 1))
  move = moves[state][symbol]
  if move.unusual is not :no { return @step_unusually(state, symbol) }

  @make(move)
}

inline fn Lane.make(edit self, move: Move) -> Bool fails Malformed {
  @series.small[@at] = move.value
  @state = move.next
  @at += move.advance
  if @at < @series.small.size { return true }

  // A run that reaches the end has to say so.
  if move.value == 0 { fail Malformed {} }
  false
}

simd fn Lane.step_unusually(edit self, state: State, symbol: Int) -> Bool fails Malformed {
  move = moves[state][symbol]
  last_direction = Int(state & 1)
  match move.unusual {
    :no => @make(move)
    :last_run => false
    :escaped => {
      @series.large.push(escape)
      @make(move)
    }
    :wide_departure => {
      departure = @rest_of_wide(symbol, Int(state >> 1) - departure_digits.leading)
      if departure >= escape { @series.large.push(departure) }
      @make(departure_move(departure, last_direction))
    }
    :wide_run => {
      run = @rest_of_wide(symbol, Int(state >> 1) - run_digits.leading)
      if run >= u64(@series.small.size - @at) { fail Malformed {} }
      @at += Int(run)
      @state = state_for(after_run + last_direction, last_direction)
      run != to_the_end
    }
  }
}

inline fn Lane.rest_of_wide(edit self, leading: Int, length: Int) -> u64 {
  (u64(leading) << (4 * length)) | @coder.get_bits(4 * length)
}
