// Decides which frames of the joined runs are written. A frame is known by its step.
import cli
import ./frame { Step }
import ./restarts { Steps }

// What the user asked for. Both ends are included, and neither has to be a frame's step.
pub data Stretch {
  from: Step? = none,  // write no frame before STEP
  to: Step? = none,    // write no frame after STEP
} where not (from is some(low) and to is some(high) and low > high), "--from is above --to"

pub Stretch is cli.Cli { from as "--from STEP", to as "--to STEP" }

pub fn Stretch.is_given(self) -> Bool { @from is not none or @to is not none }

pub spec fn Stretch.is_in_range(self, step: Int) -> Bool {
  not (@from is some(from) and step < from) and not (@to is some(to) and step > to)
}

// Whether this step's frame is to be written, if the joined runs have frames at these `steps`.
pub spec fn Stretch.chooses(self, steps: [Step], step: Int) -> Bool {
  (any its in steps { its == step }) and @is_in_range(step)
}

// The frames to write. Any that damage has hidden past the step `to` wouldn't have been among them.
pub data Choice { steps: Steps, to: Step? }

pub fn Stretch.choose(self, steps: Steps) -> Choice {
  claim every step: Step { result.steps.has(step) == @chooses(steps, step) }
  claim result.to == @to

  start = if @from is some(from) { steps.partition_point(step => step < from) } else { 0 }
  rest = steps[start..]
  count = if @to is some(to) { rest.partition_point(step => step <= to) } else { rest.size }
  Choice { steps: Steps(copy rest[..count]), to: @to }
}

pub fn Choice.writes(self, step: Step) -> Bool {
  claim result == @steps.has(step)

  @steps.get(@steps.partition_point(its => its < step)) == step
}
