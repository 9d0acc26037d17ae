// A field's steps from one frame to the next, in the survey's sample. They rule out most fields as
// counters without a look at all the frames.
import ./fields { Field }
import ./guesses
import ./survey { Survey }

pub simd fn sampled(field: Field, facts: Survey) -> List<u32> {
  values = field.values(facts.pairs)
  mask = u32(field.mask())
  List.filled_by(values.size / 2, i => (values[2 * i + 1] -% values[2 * i]) & mask)
}

pub fn median(field: Field, facts: Survey) -> u32 {
  steps = sampled(field, facts).sorted()
  steps[steps.size / 2]
}

// The nonzero step that the field takes two times in three, if there is one.
pub fn usual(field: Field, facts: Survey) -> u32? {
  steps = sampled(field, facts)
  step = try guesses.constant(steps)
  if step != 0 and 3 * steps.count(each => each == step) >= 2 * steps.size { step } else { none }
}

// The two commonest steps of a field's lowest bits. Its tests ask for three steps in four, and not
// nine in ten, so that chance in the sample doesn't hide a counter.
pub type CommonSteps {
  steps: List<u32>,
  odd: Int,
  width: Int,
  pub readonly usual: StepCount,
  second: StepCount,
}

pub data StepCount { step: u32, count: Int }

// It begins with none of the field's bits.
pub fn CommonSteps.new(field: Field, facts: Survey) -> CommonSteps {
  steps = sampled(field, facts)
  odd = steps.count(step => step & 1 == 1)
  usual = StepCount { step: 0, count: steps.size }
  CommonSteps { steps, odd, width: 0, usual, second: StepCount { step: 0, count: 0 } }
}

pub simd fn CommonSteps.add_bit(edit self) {
  bit = u32(1) << @width
  mask = bit | (bit - 1)
  var counts = [@usual, @usual, @second, @second]
  for i in [1, 3] {
    step = counts[i].step + bit
    count = if counts[i].count == 0 { 0 } else { @steps.count(each => each & mask == step) }

    counts[i] = StepCount { step, count }
    counts[i - 1].count -= count
  }

  counts.sort_by(each => -each.count)
  (@usual, @second) = (counts[0], counts[1])
  @width += 1
}

// Any number of a counter's low bits have just its usual step, and that of its wrap.
pub fn CommonSteps.has_two_steps(self) -> Bool {
  4 * (@usual.count + @second.count) >= 3 * @steps.size
}

pub fn CommonSteps.has_one_step(self) -> Bool { 10 * @usual.count >= 9 * @steps.size }

// A counter never stands still, and one of its two steps is what changes its lowest bit.
pub fn CommonSteps.may_count(self) -> Bool {
  moving = [@usual, @second].sum(each => if each.step == 0 { 0 } else { each.count })
  4 * moving >= 3 * @steps.size
    and (@usual.step & 1 == 1 or (@second.step & 1 == 1 and 3 * @second.count > 2 * @odd))
}
