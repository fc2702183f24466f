const run: Steps = [0, 100, 200, 300, 400]

test "a range includes both of its ends" {
  expect Stretch { from: 100, to: 300 }.choose(run).steps == [100, 200, 300]
  expect Stretch { from: 200, to: 200 }.choose(run).steps == [200]
}

test "an end needn't be a frame's step, or be given" {
  expect Stretch { from: 1, to: 299 }.choose(run).steps == [100, 200]
  expect Stretch { from: 250 }.choose(run).steps == [300, 400]
  expect Stretch { to: 0 }.choose(run).steps == [0]
  expect Stretch { to: Int.max_value() }.choose(run).steps == run
  expect Stretch {}.choose(run).steps == run
}

test "a range may have no frame in it" {
  expect Stretch { from: 101, to: 199 }.choose(run).steps == []
  expect Stretch { from: 401 }.choose(run).steps == []
  expect Stretch { from: 0 }.choose([]).steps == []
}

test "thinning counts steps from the range's first frame, across any that are missing" {
  expect Stretch { stride: 200 }.choose(run).steps == [0, 200, 400]
  expect Stretch { from: 50, stride: 200 }.choose(run).steps == [100, 300]
  expect Stretch { stride: 150 }.choose(run).steps == [0, 300]
  expect Stretch { stride: 10 }.choose([5, 10, 15, 40, 45, 50]).steps == [5, 15, 45]
  expect Stretch { stride: 1 }.choose([]).steps == []
}

test "steps and strides may be as large as a file allows" {
  most = Int.max_value()
  expect Stretch { stride: most }.choose([0, 1, most]).steps == [0, most]
  expect Stretch { from: 1, stride: most }.choose([0, 1, most]).steps == [1]
}

test "a missing step is one that the stride asks for, up to the last frame in range" {
  expect Stretch { stride: 50 }.find_missing_steps(run) == MissingSteps { count: 4, first: 50 }
  expect Stretch { stride: 10 }.find_missing_steps([5, 15, 26, 45, 99])
    == MissingSteps { count: 7, first: 25 }
  expect Stretch { stride: 100 }.find_missing_steps(run) is none
  expect Stretch { stride: 100 }.find_missing_steps([0, 100, 450])
    == MissingSteps { count: 3, first: 200 }
  expect Stretch { stride: 100 }.find_missing_steps([0, 100, 199]) is none
  expect Stretch { to: 449, stride: 100 }.find_missing_steps([0, 100, 450]) is none
  expect Stretch { stride: 1 }.find_missing_steps([]) is none
  expect Stretch { from: 0 }.find_missing_steps([0, 1, 5]) is none
}

test "the most steps that can be missing are counted" {
  most = Int.max_value()
  expect Stretch { stride: 1 }.find_missing_steps([0, most])
    == MissingSteps { count: most - 1, first: 1 }
  expect Stretch { stride: most }.find_missing_steps([0, most]) is none
  expect Stretch { stride: most }.find_missing_steps([1, most]) is none
  expect Stretch { stride: 2 }.find_missing_steps([0, most])
    == MissingSteps { count: most / 2, first: 2 }
}

// This doesn't go by how the missing steps are counted, but by what someone who reads the output
// relies on.
test "without a warning, no frame in range is a whole stride past the last that was written" (
  frames: List<u8>,
  stretch: (u8, u8, u8),
) {
  (from, length, extra) = stretch
  steps = Steps(Set.of(frames).keys().sorted().map(step => Step(step)))
  stride = Stride(1 + Int(extra))
  wanted = Stretch { from: Int(from), to: Int(from) + length, stride }
  if wanted.find_missing_steps(steps) is not none { return }

  written = wanted.choose(steps).steps
  for step in steps {
    if from <= step <= Int(from) + length { expect written.any(its => 0 <= step - its < stride) }
  }
}
