import ./samples { lowest_connected, topology_of }
import ./topology { Bond }

// Water, two chains that share a bond, an ion and an antigen, with their atoms interleaved.
fn solvated() -> Topology {
  topology_of(
    ["SOL", "heavy", "SOL", "light", "NA", "antigen", "antigen"],
    [(0, 2), (6, 5), (1, 3)],
  )
}

test "water is removed, and the other bonds are renumbered" {
  selection = select(solvated(), Request {})
  expect selection.subset.originals == [1, 3, 4, 5, 6]
  expect selection.subset.topology.bonds
    == [Bond { first: 4, second: 3 }, Bond { first: 0, second: 1 }]
  expect selection.fates == [:water, :selected, :selected, :selected]
  expect selection.molecule_count == 3
}

test "selecting one chain keeps all of its molecule" {
  selection = select(solvated(), Request { groups: ["light"] })
  expect selection.subset.originals == [1, 3]
  expect selection.fates == [:water, :selected, :unselected, :unselected]
  expect selection.molecule_count == 1
}

test "water that's bonded to something else stays with it" {
  expect select(topology_of(["SOL", "ZN", "SOL"], [(0, 1)]), Request {}).subset.originals == [0, 1]
}

// The claims take these names from the code, so they're checked here against README.md's.
test "the usual names for water are removed, and no others" {
  names = "SOL WAT HOH H2O TIP3 TIP4 TIP5 SPC SPCE OPC water".words().list()
  expect select(topology_of(names + ["sol", "Water"], []), Request {}).subset.originals == [11, 12]
  expect usual_water.size == names.size
}

test "another name for water adds to the usual ones" {
  topology = topology_of(["W", "HOH", "ab"], [])
  expect select(topology, Request { other_water: ["W"] }).subset.originals == [2]
}

test "a name for water needs an atom, but not one that's removed" {
  topology = topology_of(["W", "ZN"], [(0, 1)])
  expect select(topology, Request { other_water: ["W"] }).subset.originals == [0, 1]
  expect select(topology, Request { other_water: ["W", "SOL"] }) fails Refusal {
    message: "no atom is in the --water group SOL",
  }
}

test "a selection that finds nothing is refused" {
  group = each("lihgt", "SOL")
  expect select(solvated(), Request { groups: ["heavy", group] }) fails Refusal {
    message: "no molecule but water has an atom in the group {group}",
  }

  expect select(topology_of(List.filled(each(0, 1), "WAT"), []), Request {}) fails Refusal {
    message: "there's nothing but water to keep",
  }
}

test "only a * at the end of a name stands for an ending" {
  names = "H HA HB2 OH h H* H*1 * *H".words().list()
  (pattern, expected) = each(
    ("H", "H"),
    ("h", "h"),
    ("H*", "H HA HB2 H* H*1"),
    ("HB2*", "HB2"),
    ("H**", "H* H*1"),
    ("H*1", "H*1"),
    ("*H", "*H"),
    ("H*2", ""),
    ("H?", ""),
    ("*", "H HA HB2 OH h H* H*1 * *H"),
    ("", ""),
  )
  expect names.filter(name => matches(pattern, name)).join(" ") == expected
}

// The atoms are named A0, A1 and so on.
test "an omitted atom goes with its bonds, and a molecule with no atom left is gone" {
  selection = select(solvated(), Request { omit: ["A1", "A4", "A1*"] })
  expect selection.subset.originals == [3, 5, 6] and selection.omitted_atoms == 2
  expect selection.subset.topology.bonds == [Bond { first: 2, second: 1 }]
  expect selection.fates == [:water, :selected, :selected, :selected]
  expect selection.molecule_count == 2
}

test "a name may match only atoms that are removed anyway, which don't count as omitted" {
  selection = select(solvated(), Request { groups: ["light"], omit: ["A0", "A4"] })
  expect selection
    == Selection { ..select(solvated(), Request { groups: ["light"] }), omitted_atoms: 0 }
}

test "water and the groups are settled before any atom is omitted" {
  expect select(solvated(), Request { groups: ["light"], omit: ["A3"] }).subset.originals == [1]

  topology = topology_of(["SOL", "ZN"], [(0, 1)])
  expect select(topology, Request { omit: ["A1"] }).subset.originals == [0]
  expect select(topology, Request { groups: ["ZM"], omit: ["B"] }) fails Refusal {
    message: "no molecule but water has an atom in the group ZM",
  }
}

test "a name that matches no atom is refused, even if it's a group's" {
  pattern = each("a1", "A", "B*", "heavy", "")
  expect select(solvated(), Request { omit: ["A*", pattern] }) fails Refusal {
    message: "no atom matches the --omit name {pattern}",
  }
}

test "omitting every selected atom is refused" {
  request = each(Request { omit: ["*"] }, Request { groups: ["NA"], omit: ["A4"] })
  expect select(solvated(), request) fails Refusal {
    message: "no atom is left, since --omit matches all that were selected",
  }
}

test "an atom can't be omitted if it's all that joins two others" {
  // A ring of atoms 1 to 4, with a tail of 5 and 6.
  topology = topology_of(
    ["SOL", "ab", "ab", "ab", "ab", "ab", "ab"],
    [(1, 2), (2, 3), (3, 4), (4, 1), (4, 5), (5, 6)],
  )
  expect select(topology, Request { omit: ["A2"] }).subset.originals == [1, 3, 4, 5, 6]
  expect select(topology, Request { omit: ["A4", "A5", "A6"] }).subset.originals == [1, 2, 3]

  (one, other, atoms) = each(("A5", "A2", "1 and 6"), ("A1", "A3", "2 and 4"))
  expect select(topology, Request { omit: [one, other] }) fails Refusal {
    message: "--omit would cut a molecule in two, between atoms {atoms}",
  }
}

test "a molecule that isn't written can't be cut" {
  topology = topology_of(["SOL", "SOL", "SOL", "ab"], [(0, 1), (0, 2)])
  expect select(topology, Request { omit: ["A0"] }).subset.originals == [3]
}

type Group = water | heavy | antigen

test "matches a simple model" (groups: List<Group>, pairs: List<(u8, u8)>, only_heavy: Bool) {
  topology = topology_of(groups.map(group => group.name), pairs)
  lowest = lowest_connected(topology)
  atoms = List.filled_by(groups.size, atom => u32(atom))
  expected = atoms.filter(atom => {
    mates = atoms.filter(other => lowest[other] == lowest[atom]).map(other => groups[other])
    if only_heavy { mates.has(:heavy) } else { mates.any(group => group != :water) }
  })

  request = if only_heavy { Request { groups: ["heavy"] } } else { Request {} }
  if expected.is_empty() {
    expect select(topology, request) fails Refusal { .. }
  } else {
    expect select(topology, request).subset.originals == expected
  }
}

// Each atom has a group, and whether it's omitted.
test "omitting matches a simple model" (drawn: List<(Group, Bool)>, pairs: List<(u8, u8)>) {
  topology = topology_of(drawn.map(((group, _)) => group.name), pairs)
  selected = (select(topology, Request {}) catch _ { return }).subset.originals
  atoms = List.filled_by(drawn.size, atom => u32(atom))
  request = Request { omit: atoms.filter(atom => drawn[atom].1).map(atom => "A{atom}") }
  left = selected.filter(atom => not drawn[atom].1)
  bonds = topology.bonds.filter(bond => left.has(bond.first) and left.has(bond.second))
  whole = lowest_connected(topology)
  pieces = lowest_connected(Topology { ..topology, bonds })
  molecule_count = Set.of(left.map(atom => whole[atom])).size
  if left.is_empty() or Set.of(left.map(atom => pieces[atom])).size > molecule_count {
    expect select(topology, request) fails Refusal { .. }
    return
  }

  selection = select(topology, request)
  expect selection.subset.originals == left
  expect selection.subset.topology.bonds.map(bond => (left[bond.first], left[bond.second]))
    == bonds.map(bond => (bond.first, bond.second))
  expect selection.molecule_count == molecule_count
}
