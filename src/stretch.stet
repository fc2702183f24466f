// Decides which frames of the joined runs are written. A frame is known by its step.
import cli
import ./frame { Step }
import ./restarts { Steps }

pub type Stride = Int where it >= 1

// What the user asked for. Both ends are included, and neither has to be a frame's step.
pub data Stretch {
  from: Step? = none,      // write no frame before STEP
  to: Step? = none,        // write no frame after STEP
  stride: Stride? = none,  // write the first frame, and those a multiple of STEPS beyond it
} where not (from is some(low) and to is some(high) and low > high), "--from is above --to"

pub Stretch is cli.Cli {
  from as "--from STEP", to as "--to STEP", stride as "--every STEPS"
}

pub fn Stretch.is_given(self) -> Bool {
  @from is not none or @to is not none or @stride is not none
}

spec fn Stretch.is_in_range(self, step: Int) -> Bool {
  not (@from is some(from) and step < from) and not (@to is some(to) and step > to)
}

spec fn Stretch.starts_at(self, steps: [Step], first: Int) -> Bool {
  @is_in_range(first) and every step in steps { first <= step or not @is_in_range(step) }
}

// Whether this step's frame is to be written, if the joined runs have frames at these `steps`.
spec fn Stretch.chooses(self, steps: [Step], step: Int) -> Bool {
  (any its in steps { its == step })
    and @is_in_range(step)
    and if @stride is some(stride) {
      any first in steps { @starts_at(steps, first) and (step - first) % stride == 0 }
    }
}

// The frames to write. Any that damage has hidden past the step `to` wouldn't have been among them.
pub data Choice { steps: Steps, to: Step? }

pub spec fn Stretch.is_met_by(self, steps: [Step], choice: Choice) -> Bool {
  choice.to == @to and every step: Step { choice.has(step) == @chooses(steps, step) }
}

pub fn Stretch.choose(self, steps: Steps) -> Choice {
  claim @is_met_by(steps, result)
  claim @keeps_stride(result)

  in_range = steps.filter(step => @includes(step))
  stride = @stride else 1
  chosen = in_range.filter(step => (step - in_range[0]) % stride == 0)
  prove if in_range.size > 0 { @starts_at(steps, in_range[0]) and chosen[0] == in_range[0] }
  choice = Choice { steps: Steps(chosen), to: @to }
  prove every step in choice.steps { @chooses(steps, step) }
  prove every step in steps {
    if @chooses(steps, step) { choice.has(step) }
  }

  choice
}

fn Stretch.includes(self, step: Step) -> Bool { (@from else step) <= step <= (@to else step) }

pub spec fn Choice.has(self, step: Int) -> Bool {
  opaque

  claim if result { @spans(step) }

  any chosen in @steps { chosen == step }
}

pub fn Choice.writes(self, step: Step) -> Bool {
  claim result == @has(step)

  @steps.get(@steps.partition_point(its => its < step)) == step
}

// Whether the paths have to be followed through this step's frame, even if it isn't written.
pub fn Choice.spans(self, step: Int) -> Bool {
  claim result == (@steps.any(first => first <= step) and @steps.any(last => step <= last))

  @steps.size > 0 and @steps[0] <= step <= @steps[@steps.size - 1]
}

// The steps that the stride asks for, between the first and last written frames, that have no
// frame.
pub data Gaps { count: Int, first: Step }

spec fn Stretch.is_gap(self, choice: Choice, step: Int) -> Bool {
  @stride is some(stride)
    and choice.spans(step)
    and (step - choice.steps[0]) % stride == 0
    and every written in choice.steps { written != step }
}

pub spec fn Stretch.keeps_stride(self, choice: Choice) -> Bool {
  opaque
  every step in choice.steps { (step - choice.steps[0]) % (@stride else 1) == 0 }
}

// It counts them without visiting them, since there may be 10^18.
pub fn Stretch.find_gaps(self, choice: Choice) -> Gaps? {
  proved require @keeps_stride(choice)
  claim if result is some(gaps) { @is_gap(choice, gaps.first) }
  claim every step: Step {
    if @is_gap(choice, step) { result is some(gaps) and gaps.first <= step }
  }

  stride = try @stride
  steps = choice.steps
  for at in 1..steps.size {
    invariant every step: Step {
      if @is_gap(choice, step) { step > steps[at - 1] }
    }

    if steps[at] - steps[at - 1] > stride {
      strides = (steps[steps.size - 1] - steps[0]) / stride
      return Gaps { count: strides - (steps.size - 1), first: steps[at - 1] + stride }
    }
  }

  none
}
