const run: Steps = [0, 100, 200, 300, 400]

test "a range includes both of its ends" {
  expect Stretch { from: 100, to: 300 }.choose(run).steps == [100, 200, 300]
  expect Stretch { from: 200, to: 200 }.choose(run).steps == [200]
}

test "an end needn't be a frame's step, or be given" {
  expect Stretch { from: 1, to: 299 }.choose(run).steps == [100, 200]
  expect Stretch { from: 250 }.choose(run).steps == [300, 400]
  expect Stretch { to: 0 }.choose(run).steps == [0]
  expect Stretch { to: Int.max_value() }.choose(run).steps == run
  expect Stretch {}.choose(run).steps == run
}

test "a range may have no frame in it" {
  expect Stretch { from: 101, to: 199 }.choose(run).steps == []
  expect Stretch { from: 401 }.choose(run).steps == []
  expect Stretch { from: 0 }.choose([]).steps == []
}

test "thinning counts steps from the range's first frame, across any gap" {
  expect Stretch { stride: 200 }.choose(run).steps == [0, 200, 400]
  expect Stretch { from: 50, stride: 200 }.choose(run).steps == [100, 300]
  expect Stretch { stride: 150 }.choose(run).steps == [0, 300]
  expect Stretch { stride: 10 }.choose([5, 10, 15, 40, 45, 50]).steps == [5, 15, 45]
  expect Stretch { stride: 1 }.choose([]).steps == []
}

test "steps and strides may be as large as a file allows" {
  most = Int.max_value()
  expect Stretch { stride: most }.choose([0, 1, most]).steps == [0, most]
  expect Stretch { from: 1, stride: most }.choose([0, 1, most]).steps == [1]
}
