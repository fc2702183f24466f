// Decides which frames of the joined runs are written. A frame is known by its step.
import cli
import ./frame { Step }
import ./restarts { Steps }

pub type Stride = Int where it >= 1

// What the user asked for. Both ends are included, and neither has to be a frame's step.
pub data Stretch {
  from: Step? = none,      // write no frame before STEP
  to: Step? = none,        // write no frame after STEP
  stride: Stride? = none,  // write the first frame, and those a multiple of STEPS beyond it
} where not (from is some(low) and to is some(high) and low > high), "--from is above --to"

pub Stretch is cli.Cli {
  from as "--from STEP", to as "--to STEP", stride as "--every STEPS"
}

pub fn Stretch.is_given(self) -> Bool {
  @from is not none or @to is not none or @stride is not none
}

pub spec fn Stretch.is_in_range(self, step: Int) -> Bool {
  not (@from is some(from) and step < from) and not (@to is some(to) and step > to)
}

spec fn Stretch.starts_at(self, steps: [Step], first: Int) -> Bool {
  @is_in_range(first) and every step in steps { first <= step or not @is_in_range(step) }
}

// Whether this step's frame is to be written, if the joined runs have frames at these `steps`.
pub spec fn Stretch.chooses(self, steps: [Step], step: Int) -> Bool {
  (any its in steps { its == step })
    and @is_in_range(step)
    and if @stride is some(stride) {
      any first in steps { @starts_at(steps, first) and (step - first) % stride == 0 }
    }
}

// The frames to write. Any that damage has hidden past the step `to` wouldn't have been among them.
pub data Choice { steps: Steps, to: Step? }

pub fn Stretch.choose(self, steps: Steps) -> Choice {
  claim every step: Step { result.steps.has(step) == @chooses(steps, step) }
  claim result.to == @to

  start = if @from is some(from) { steps.partition_point(step => step < from) } else { 0 }
  rest = steps[start..]
  count = if @to is some(to) { rest.partition_point(step => step <= to) } else { rest.size }
  stride = @stride else 1
  Choice { steps: Steps(rest[..count].filter(step => (step - rest[0]) % stride == 0)), to: @to }
}

pub fn Choice.writes(self, step: Step) -> Bool {
  claim result == @steps.has(step)

  @steps.get(@steps.partition_point(its => its < step)) == step
}

// Whether the paths have to be followed through this step's frame, even if it isn't written.
pub fn Choice.spans(self, step: Step) -> Bool {
  @steps.size > 0 and @steps[0] <= step <= @steps[@steps.size - 1]
}

// The steps that the stride asks for, between the first and last written frames, that have no
// frame.
pub data Gaps { count: Int, first: Step }

// It counts them without visiting them, since there may be 10^18.
pub fn Stretch.find_gaps(self, choice: Choice) -> Gaps? {
  stride = try @stride
  steps = choice.steps
  for at in 1..steps.size {
    if steps[at] - steps[at - 1] > stride {
      strides = (steps[steps.size - 1] - steps[0]) / stride
      return Gaps { count: strides - (steps.size - 1), first: steps[at - 1] + stride }
    }
  }

  none
}
