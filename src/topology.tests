import ./samples { topology_of }

test "an atom that's left out takes its bonds with it, and the others keep their order" {
  whole = topology_of(List.filled(5, "ab"), [(4, 3), (0, 1), (3, 2), (1, 3)])
  subset = whole.subset([false, true, false, true, true])
  expect subset.originals == [1, 3, 4]
  expect subset.topology.atoms.map(atom => atom.name) == ["A1", "A3", "A4"]
  expect subset.topology.bonds == [Bond { first: 2, second: 1 }, Bond { first: 0, second: 1 }]
}
