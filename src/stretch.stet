// Decides which frames of the joined runs are written. A frame is known by its step.
import cli
import ./frame { Step }
import ./restarts { Steps }

pub type Stride = Int where it >= 1

// What the user asked for. Both ends are included, and neither has to be a frame's step.
pub data Stretch {
  from: Step? = none,      // write no frame before STEP
  to: Step? = none,        // write no frame after STEP
  stride: Stride? = none,  // write the first frame, and those a multiple of STEPS beyond it
} where not (from is some(low) and to is some(high) and low > high), "--from is above --to"

pub Stretch is cli.Cli {
  from as "--from STEP", to as "--to STEP", stride as "--every STEPS"
}

pub fn Stretch.is_given(self) -> Bool {
  @from is not none or @to is not none or @stride is not none
}

spec fn Stretch.is_in_range(self, step: Int) -> Bool {
  not (@from is some(from) and step < from) and not (@to is some(to) and step > to)
}

spec fn Stretch.starts_at(self, steps: [Step], first: Int) -> Bool {
  @is_in_range(first) and every step in steps { first <= step or not @is_in_range(step) }
}

// Whether this step's frame is to be written, if the joined runs have frames at these `steps`.
spec fn Stretch.chooses(self, steps: [Step], step: Int) -> Bool {
  (any its in steps { its == step })
    and @is_in_range(step)
    and if @stride is some(stride) {
      any first in steps { @starts_at(steps, first) and (step - first) % stride == 0 }
    }
}

// The frames to write. Any that damage has hidden past the step `to` wouldn't have been among them.
pub data Choice { steps: Steps, to: Step? }

pub spec fn Stretch.is_met_by(self, steps: [Step], choice: Choice) -> Bool {
  choice.to == @to and every step: Step { choice.has(step) == @chooses(steps, step) }
}

pub fn Stretch.choose(self, steps: Steps) -> Choice {
  claim @is_met_by(steps, result)
  claim @keeps_stride(result)

  in_range = steps.filter(step => @includes(step))
  stride = @stride else 1
  chosen = in_range.filter(step => (step - in_range[0]) % stride == 0)
  prove if in_range.size > 0 { @starts_at(steps, in_range[0]) and chosen[0] == in_range[0] }
  choice = Choice { steps: Steps(chosen), to: @to }
  prove every step in choice.steps { @chooses(steps, step) }
  prove every step in steps {
    if @chooses(steps, step) { choice.has(step) }
  }

  choice
}

fn Stretch.includes(self, step: Step) -> Bool { (@from else step) <= step <= (@to else step) }

pub spec fn Choice.has(self, step: Int) -> Bool {
  opaque

  claim if result { @spans(step) }

  any chosen in @steps { chosen == step }
}

pub fn Choice.writes(self, step: Step) -> Bool {
  claim result == @has(step)

  @steps.get(@steps.partition_point(its => its < step)) == step
}

// Whether the paths have to be followed through this step's frame, even if it isn't written.
pub fn Choice.spans(self, step: Int) -> Bool {
  claim result == (@steps.any(first => first <= step) and @steps.any(last => step <= last))

  @steps.size > 0 and @steps[0] <= step <= @steps[@steps.size - 1]
}

// The steps that the stride asks for, up to the last frame in range, that have no frame. They may
// leave the written frames unevenly spaced, or lose the whole end of a run.
pub data MissingSteps { count: Int, first: Step }

spec fn Stretch.lacks(self, steps: [Step], step: Int) -> Bool {
  @stride is some(stride)
    and (any first in steps {
      @starts_at(steps, first) and first <= step and (step - first) % stride == 0
    })
    and (any last in steps { @is_in_range(last) and step <= last })
    and every its in steps { its != step }
}

spec fn Stretch.keeps_stride(self, choice: Choice) -> Bool {
  opaque
  every step in choice.steps { (step - choice.steps[0]) % (@stride else 1) == 0 }
}

// Whether `found` has the first missing step, or is none if no step is missing.
pub spec fn Stretch.has_first_missing(self, steps: [Step], found: MissingSteps?) -> Bool {
  opaque
  (if found is some(missing) { @lacks(steps, missing.first) }) and every step: Step {
    if @lacks(steps, step) { found is some(missing) and missing.first <= step }
  }
}

// It counts them without visiting them, since there may be 10^18.
pub fn Stretch.find_missing_steps(self, steps: Steps) -> MissingSteps? {
  claim @has_first_missing(steps, result)

  stride = try @stride
  last = try steps.last_where(step => @includes(step))
  choice = @choose(steps)
  written = choice.steps
  prove every step in steps { step <= last or not @is_in_range(step) }

  // It finds the last frame that's written before any missing step.
  var at = 0
  while at + 1 < written.size and written[at + 1] - written[at] == stride {
    // The frames so far are a stride apart, which leaves no step between them to be missing.
    invariant 0 <= at < written.size and @lacks_none_up_to(steps, written[at])

    at += 1
  }

  proof @next_stride_is_first_missing(steps, choice, stride, last, at)
  if last - written[at] < stride { return none }
  strides = (last - written[0]) / stride
  MissingSteps { count: strides - (written.size - 1), first: written[at] + stride }
}

spec fn Stretch.lacks_none_up_to(self, steps: [Step], end: Int) -> Bool {
  every step: Step {
    if @lacks(steps, step) { step > end }
  }
}

// Where the written frames stop being a stride apart, the next step that's asked for is the first
// that's missing, unless it's beyond the `last` frame in range.
proof fn Stretch.next_stride_is_first_missing(
  self,
  steps: [Step],
  choice: Choice,
  stride: Stride,
  last: Step,
  at: Int,
) {
  spec written = choice.steps

  require @stride == stride, @is_met_by(steps, choice), @keeps_stride(choice)
  require 0 <= at < written.size,
    @starts_at(steps, written[0]),
    @lacks_none_up_to(steps, written[at])
  require at + 1 == written.size or written[at + 1] - written[at] != stride
  require steps.has(last), @is_in_range(last)
  require every step in steps { step <= last or not @is_in_range(step) }

  spec next = written[at] + stride
  claim if next <= last { @lacks(steps, next) }
  claim every step: Step {
    if @lacks(steps, step) { next <= step <= last }
  } by {
    // A missing step is above that frame, and so is at least a stride above it.
    are_a_stride_apart(written[0], written[at], step, stride)
  }

  if at + 1 < written.size {
    are_a_stride_apart(written[0], written[at], written[at + 1], stride)
  }

  prove (next - written[0]) % stride == 0
  prove every i in 0..=at { written[i] <= written[at] }
  prove every i in at + 1..written.size { written[i] >= written[at + 1] }
  prove if next <= last { not @chooses(steps, next) }
}

proof fn are_a_stride_apart(start: Int, one: Int, other: Int, stride: Int) {
  require stride >= 1, start <= one < other
  require (one - start) % stride == 0, (other - start) % stride == 0
  claim other - one >= stride
}
