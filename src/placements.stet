// Where a frame goes in its block's cycle, and the number that stands for that in a packed block.

// A frame fills a slot, after skipping this many, or is an extra that leaves the cycle where it
// was.
pub type Placement = skip(Size) | extra

// The code is 0 if the frame is next in turn.
pub const extra_code: u64 = 1

pub fn code_of(placement: Placement) -> u64 {
  claim placement_of(result) == placement

  match placement {
    :skip(0) => 0
    :extra => extra_code
    :skip(count) => u64(count) + 1
  }
}

pub fn placement_of(code: u64) -> Placement? {
  if code == 0 { return :skip(0) }
  if code == extra_code { :extra } else { :skip(try Size.of(code - 1)) }
}
