import ./samples { lowest_connected, topology_of }
import ./topology { Bond }

test "bonds make the molecules, and groups don't" {
  found = find(topology_of(["heavy", "NA", "light", "NA", "heavy"], [(4, 2), (0, 4), (4, 0)]))
  expect found.molecule_of == [0, 1, 0, 2, 0] and found.first_atoms == [0, 1, 3]
  expect found.links == [Link { from: 0, to: 4 }, Link { from: 4, to: 2 }]
}

test "atoms share a molecule exactly when bonds connect them" (size: u8, pairs: List<(u8, u8)>) {
  topology = topology_of(List.filled(size, "ab"), pairs)
  found = find(topology)
  expect found.molecule_of.map(molecule => Int(found.first_atoms[molecule]))
    == lowest_connected(topology)
}

test "the links follow bonds, and reach each atom once" (size: u8, pairs: List<(u8, u8)>) {
  topology = topology_of(List.filled(size, "ab"), pairs)
  found = find(topology)
  var reached = copy found.first_atoms
  for link in found.links {
    expect reached.has(link.from) and not reached.has(link.to)
    expect topology.bonds.has(Bond { first: link.from, second: link.to })
      or topology.bonds.has(Bond { first: link.to, second: link.from })
    reached.push(link.to)
  }

  expect reached.size == size
}
