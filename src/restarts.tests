import ./topology { Atom, Bond }

test "a restart replaces the earlier frames from its first step on" {
  expect surviving_counts([[0, 10, 20, 30], [20, 30, 40]]) == [2, 3]
  expect surviving_counts([[0, 10, 20, 30], [15, 25]]) == [2, 2]
  expect surviving_counts([[0, 10], [10]]) == [1, 1]
}

test "runs that don't overlap are kept whole" {
  expect surviving_counts([[0, 10], [11], [Int.max_value()]]) == [2, 1, 1]
  expect surviving_counts([]) == []
}

test "a restart with no frames replaces nothing, and hides no later restart" {
  expect surviving_counts([[0, 10], []]) == [2, 0]
  expect surviving_counts([[0, 10], [], [10]]) == [1, 0, 1]
}

test "a job that's rolled back replaces all that it abandoned" {
  expect surviving_counts([[0, 10, 20], [20, 30], [10]]) == [1, 0, 1]
  expect surviving_counts([[0, 10], [0]]) == [0, 1]
}

test "the first difference between topologies is named" {
  n = Atom { group: "ab", name: "N" }
  c = Atom { group: "ab", name: "C" }
  ours = Topology { atoms: [n, c], bonds: [] }
  expect difference(ours, ours) is none
  expect difference(ours, Topology { atoms: [n], bonds: [] }) == "the number of atoms is 2, not 1"
  expect difference(ours, Topology { atoms: [c, n], bonds: [] }) == "atom 0 is ab N, not ab C"
  expect difference(ours, Topology { atoms: [n, Atom { group: "ag", name: "C" }], bonds: [] })
    == "atom 1 is ab C, not ag C"
  expect difference(ours, Topology { atoms: [n, c], bonds: [Bond { first: 0, second: 1 }] })
    == "the bonds differ"
}
