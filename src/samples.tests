// Helpers that the tests of several modules share.
import ./topology { Atom, Bond, Name, Topology }

// Makes a topology with an atom for each group. Atom numbers are taken modulo the number of atoms,
// and a pair that then names one atom twice is left out, so that any generated pairs will do.
pub fn topology_of(groups: [Str], pairs: [(u8, u8)]) -> Topology {
  var atoms = List<Atom>(), bonds = List<Bond>()
  for at, group in groups { atoms.push(Atom { group: Name(group), name: Name("A{at}") }) }
  if atoms.is_empty() { return Topology { atoms, bonds } }

  for (one, other) in pairs {
    first = u32(Int(one) % atoms.size)
    second = u32(Int(other) % atoms.size)
    if first != second { bonds.push(Bond { first, second }) }
  }

  Topology { atoms, bonds }
}

// Returns the lowest atom that each atom is connected to, in a slow and obvious way.
pub fn lowest_connected(topology: Topology) -> List<Int> {
  var lowest = List.filled_by(topology.atoms.size, atom => Int(atom))
  for _ in topology.bonds {
    for bond in topology.bonds {
      both = min(lowest[bond.first], lowest[bond.second])
      lowest[bond.first] = both
      lowest[bond.second] = both
    }
  }

  lowest
}
