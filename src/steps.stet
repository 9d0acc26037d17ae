// A field's steps from one frame to the next, in the survey's sample. They rule out most fields as
// counters without a look at all the frames.
import ./fields { Field }
import ./guesses
import ./survey { Survey }

pub simd fn sampled(field: Field, facts: Survey) -> List<u32> {
  values = field.values(facts.pairs)
  mask = u32(field.mask())
  List.filled_by(values.size / 2, i => (values[2 * i + 1] -% values[2 * i]) & mask)
}

pub fn median(field: Field, facts: Survey) -> u32 {
  steps = sampled(field, facts).sorted()
  steps[steps.size / 2]
}

// The nonzero step that the field takes two times in three, if there is one.
pub fn usual(field: Field, facts: Survey) -> u32? {
  steps = sampled(field, facts)
  step = try guesses.constant(steps)
  if step != 0 and 3 * steps.count(each => each == step) >= 2 * steps.size { step } else { none }
}

// The two commonest steps of a field's lowest bits. Its tests ask for three steps in four, and not
// nine in ten, so that chance in the sample doesn't hide a counter.
pub type Tally { steps: List<u32>, odd: Int, width: Int, pub readonly usual: Share, second: Share }
pub data Share { step: u32, count: Int }

// It begins with none of the field's bits.
pub fn Tally.new(field: Field, facts: Survey) -> Tally {
  steps = sampled(field, facts)
  odd = steps.count(step => step & 1 == 1)
  usual = Share { step: 0, count: steps.size }
  Tally { steps, odd, width: 0, usual, second: Share { step: 0, count: 0 } }
}

pub simd fn Tally.add_bit(edit self) {
  bit = u32(1) << @width
  mask = bit | (bit - 1)
  var shares = [@usual, @usual, @second, @second]
  for i in [1, 3] {
    step = shares[i].step + bit
    count = if shares[i].count == 0 { 0 } else { @steps.count(each => each & mask == step) }

    shares[i] = Share { step, count }
    shares[i - 1].count -= count
  }

  shares.sort_by(share => -share.count)
  (@usual, @second) = (shares[0], shares[1])
  @width += 1
}

// Any number of a counter's low bits have just its usual step, and that of its wrap.
pub fn Tally.has_two_steps(self) -> Bool { 4 * (@usual.count + @second.count) >= 3 * @steps.size }

pub fn Tally.has_one_step(self) -> Bool { 10 * @usual.count >= 9 * @steps.size }

// A counter never stands still, and one of its two steps is what changes its lowest bit.
pub fn Tally.may_count(self) -> Bool {
  moving = [@usual, @second].sum(share => if share.step == 0 { 0 } else { share.count })
  4 * moving >= 3 * @steps.size
    and (@usual.step & 1 == 1 or (@second.step & 1 == 1 and 3 * @second.count > 2 * @odd))
}
