// Finds the molecules of a topology. A molecule is a set of atoms that bonds connect, whatever
// their groups are, so chains that share a disulfide bond are one molecule, and so is a lone ion.
import ./topology { Bond, Subset, Topology }

part proofs/molecules, proofs/cuts

pub spec fn are_bonded(bonds: [Bond], one: Int, other: Int) -> Bool {
  any bond in bonds {
    (bond.first == one and bond.second == other) or (bond.first == other and bond.second == one)
  }
}

// Some atoms, each of which is bonded to the next.
spec data Chain { atoms: List<Int> }

spec fn Chain.joins(self, bonds: [Bond], one: Int, other: Int) -> Bool {
  @atoms.size > 0
    and @atoms[0] == one
    and @atoms[@atoms.size - 1] == other
    and every i in 1..@atoms.size { are_bonded(bonds, @atoms[i - 1], @atoms[i]) }
}

// Whether two atoms are in the same molecule.
pub spec fn are_connected(bonds: [Bond], one: Int, other: Int) -> Bool {
  opaque
  any chain: Chain { chain.joins(bonds, one, other) }
}

pub proof fn connects_to_itself(bonds: [Bond], atom: Int) {
  claim are_connected(bonds, atom, atom)

  prove Chain { atoms: [atom] }.joins(bonds, atom, atom)
}

// Whether a chain of bonds joins two atoms, and has only atoms that are kept.
spec fn stay_connected(bonds: [Bond], is_kept: [Bool], one: Int, other: Int) -> Bool {
  opaque
  any chain: Chain {
    chain.joins(bonds, one, other) and every atom in chain.atoms { is_kept.get(atom) == true }
  }
}

// Whether keeping just these atoms would cut a molecule in two.
pub spec fn is_cut(bonds: [Bond], is_kept: [Bool]) -> Bool {
  opaque
  any one in 0..is_kept.size {
    any other in 0..is_kept.size {
      is_kept[one]
        and is_kept[other]
        and are_connected(bonds, one, other)
        and not stay_connected(bonds, is_kept, one, other)
    }
  }
}

// Whether a subset's own bonds connect two of its atoms exactly when those of the whole did.
pub spec fn has_same_molecules(subset: Subset, whole: Topology) -> Bool {
  opaque
  every i, one in subset.originals {
    every j, other in subset.originals {
      are_connected(subset.topology.bonds, i, j) == are_connected(whole.bonds, one, other)
    }
  }
}

// A bond, followed from an atom that has been reached to one that hasn't.
pub data Link { from: u32, to: u32 }

// Molecules are numbered in the order of their first atoms.
pub data Molecules {
  molecule_of: List<u32>,
  first_atoms: List<u32>,

  // Following these in order, from the first atoms, reaches every other atom exactly once.
  links: List<Link>,
}

pub fn Molecules.count(self) -> Size { @first_atoms.size }

// Whether every atom is in a molecule, and every molecule has its first atom.
pub spec fn Molecules.is_numbered(self) -> Bool {
  (every molecule in @molecule_of { molecule < @first_atoms.size })
    and every molecule, first in @first_atoms {
      first < @molecule_of.size and @molecule_of[first] == molecule
    }
}

// Whether atoms share a molecule exactly when the topology's bonds connect them.
pub spec fn Molecules.are_those_of(self, topology: Topology) -> Bool {
  @molecule_of.size == topology.atoms.size and every one, molecule in @molecule_of {
    every other, its_molecule in @molecule_of {
      (molecule == its_molecule) == are_connected(topology.bonds, one, other)
    }
  }
}

// Whether the first `count` links lead to this atom, or it needs none.
pub spec fn is_linked(first_atoms: [u32], links: [Link], count: Int, atom: Int) -> Bool {
  (any first in first_atoms { first == atom })
    or any i, link in links { i < count and link.to == atom }
}

// Whether each link is a bond from an atom that the earlier ones lead to.
pub spec fn follow_from(first_atoms: [u32], links: [Link], bonds: [Bond]) -> Bool {
  every i, link in links {
    are_bonded(bonds, link.from, link.to) and is_linked(first_atoms, links, i, link.from)
  }
}

// Whether no bond leaves its molecule, and the links follow the bonds to every atom.
pub spec fn Molecules.follow(self, bonds: [Bond]) -> Bool {
  no_bond_leaves(@molecule_of, bonds)
    and follow_from(@first_atoms, @links, bonds)
    and every atom in 0..@molecule_of.size { is_linked(@first_atoms, @links, @links.size, atom) }
}

pub spec fn Molecules.size_of(self, molecule: Int) -> Int {
  @molecule_of.count(each => each == molecule)
}

// Whether no molecule has more atoms than this one, and no earlier one has as many.
pub spec fn Molecules.is_largest(self, molecule: Int) -> Bool {
  0 <= molecule < @count()
    and (every other in 0..@count() { @size_of(other) <= @size_of(molecule) })
    and every earlier in 0..molecule { @size_of(earlier) < @size_of(molecule) }
}

// Whether it has at least a tenth of the largest molecule's atoms. Any other molecule is small.
pub spec fn Molecules.is_large(self, molecule: Int) -> Bool {
  opaque
  every other in 0..@count() { @size_of(other) <= 10 * @size_of(molecule) }
}

pub fn counts_as_large(size: Int, largest_size: Int) -> Bool { size * 10 >= largest_size }

// Returns the number of atoms in each molecule.
pub fn Molecules.sizes(self) -> List<Int> {
  claim result.size == @count() and every molecule, size in result { size == @size_of(molecule) }

  var sizes = List.filled(@count(), 0)
  for molecule in @molecule_of { sizes[molecule] += 1 }
  sizes
}

pub fn find(topology: Topology) -> Molecules {
  claim result.is_numbered()
  claim result.are_those_of(topology)
  claim every atom, molecule in result.molecule_of { result.first_atoms[molecule] <= atom }
  claim every i in 1..result.count() { result.first_atoms[i - 1] < result.first_atoms[i] }
  claim result.follow(topology.bonds)

  atom_count = topology.atoms.size
  neighbors = find_neighbors(topology)
  var molecule_of = List.filled(atom_count, u32(0)), is_reached = List.filled(atom_count, false)
  var first_atoms = List<u32>(), links = List<Link>(), waiting = List<u32>()
  for first in 0..atom_count {
    invariant waiting.is_empty() and every atom in 0..first { is_reached[atom] }
    invariant are_rooted(topology, is_reached, molecule_of, first_atoms)
    invariant are_explored(neighbors, is_reached, molecule_of, waiting, -1)
    invariant are_linked(topology, is_reached, first_atoms, links)

    if is_reached[first] { continue }
    molecule = u32(first_atoms.size)
    proof first_atom_is_linked(topology, is_reached, first_atoms, links, u32(first))
    first_atoms.push(u32(first))
    is_reached[first] = true
    molecule_of[first] = molecule
    waiting.push(u32(first))
    proof connects_to_itself(topology.bonds, first)
    while waiting.pop() is some(atom) {
      invariant every earlier in 0..=first { is_reached[earlier] }
      invariant every next in waiting {
        next < atom_count and is_reached[next] and molecule_of[next] == molecule
      }

      invariant are_rooted(topology, is_reached, molecule_of, first_atoms)
      invariant are_explored(neighbors, is_reached, molecule_of, waiting, -1)
      invariant are_linked(topology, is_reached, first_atoms, links)

      for at, neighbor in neighbors[atom] {
        invariant every earlier in 0..=first { is_reached[earlier] }
        invariant is_reached[atom] and molecule_of[atom] == molecule
        invariant every next in waiting {
          next < atom_count and is_reached[next] and molecule_of[next] == molecule
        }

        invariant are_rooted(topology, is_reached, molecule_of, first_atoms)
        invariant are_explored(neighbors, is_reached, molecule_of, waiting, atom)
        invariant are_linked(topology, is_reached, first_atoms, links)

        // The neighbors so far have joined the molecule.
        invariant every i in 0..at {
          is_reached[neighbors[atom][i]] and molecule_of[neighbors[atom][i]] == molecule
        }

        // A bond goes both ways, so a neighbor that has been reached is in this molecule.
        prove neighbors[atom].has(neighbor) and neighbors[neighbor].has(atom)
        if is_reached[neighbor] { continue }
        proof connects_by_bond(topology.bonds, first, atom, neighbor)

        // The new link starts from an atom that the earlier ones lead to.
        proof neighbor_is_linked(topology, is_reached, first_atoms, links, atom, neighbor)
        is_reached[neighbor] = true
        molecule_of[neighbor] = molecule
        links.push(Link { from: atom, to: neighbor })
        waiting.push(neighbor)
      }
    }
  }

  found = Molecules { molecule_of, first_atoms, links }
  proof are_exact(found, topology)
  found
}

// Returns two atoms of one molecule that are in different `pieces`, which are the subset's own
// molecules, if there are any. The atoms have their original numbers.
pub fn Molecules.find_cut(self, subset: Subset, pieces: Molecules) -> (u32, u32)? {
  claim (result is none) == @has_one_piece_each(subset, pieces.first_atoms)

  var first_kept: List<u32?> = List.filled(@count(), none)
  for at, first in pieces.first_atoms {
    invariant every molecule, seen in first_kept {
      (seen is not none)
        == any done in 0..at { @source_of(subset, pieces.first_atoms[done]) == molecule }
    }

    atom = subset.originals[first]
    if first_kept[@molecule_of[atom]] is some(earlier) { return (earlier, atom) }
    first_kept[@molecule_of[atom]] = atom
  }

  none
}

fn find_neighbors(topology: Topology) -> List<List<u32>> {
  claim result.size == topology.atoms.size
  claim every bond in topology.bonds {
    result[bond.first].has(bond.second) and result[bond.second].has(bond.first)
  }

  claim every atom, near in result {
    every other in near {
      other < result.size and are_bonded(topology.bonds, atom, other)
    }
  }

  var neighbors = List.filled(topology.atoms.size, List<u32>())
  for bond in topology.bonds {
    neighbors[bond.first].push(bond.second)
    neighbors[bond.second].push(bond.first)
  }

  neighbors
}
