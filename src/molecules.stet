// Finds the molecules of a topology. A molecule is a set of atoms that bonds connect, whatever
// their groups are, so chains that share a disulfide bond are one molecule, and so is a lone ion.
import ./topology { Topology }

// A bond, followed from an atom that has been reached to one that hasn't.
pub data Link { from: u32, to: u32 }

// Molecules are numbered in the order of their first atoms.
pub data Molecules {
  molecule_of: List<u32>,
  first_atoms: List<u32>,

  // Following these in order, from the first atoms, reaches every other atom exactly once.
  links: List<Link>,
}

pub fn Molecules.count(self) -> Size { @first_atoms.size }

// Returns the number of atoms in each molecule.
pub fn Molecules.sizes(self) -> List<Int> {
  var sizes = List.filled(@count(), 0)
  for molecule in @molecule_of { sizes[molecule] += 1 }
  sizes
}

pub fn find(topology: Topology) -> Molecules {
  atom_count = topology.atoms.size
  neighbors = find_neighbors(topology)
  var molecule_of = List.filled(atom_count, u32(0)), is_reached = List.filled(atom_count, false)
  var first_atoms = List<u32>(), links = List<Link>(), waiting = List<u32>()
  for first in 0..atom_count {
    if is_reached[first] { continue }
    is_reached[first] = true
    waiting.push(u32(first))
    while waiting.pop() is some(atom) {
      molecule_of[atom] = u32(first_atoms.size)
      for neighbor in neighbors[atom] {
        if is_reached[neighbor] { continue }
        is_reached[neighbor] = true
        links.push(Link { from: atom, to: neighbor })
        waiting.push(neighbor)
      }
    }

    first_atoms.push(u32(first))
  }

  Molecules { molecule_of, first_atoms, links }
}

fn find_neighbors(topology: Topology) -> List<List<u32>> {
  var neighbors = List.filled(topology.atoms.size, List<u32>())
  for bond in topology.bonds {
    neighbors[bond.first].push(bond.second)
    neighbors[bond.second].push(bond.first)
  }

  neighbors
}
