// Why the search in `find` gives exactly the molecules that the bonds connect.
part of molecules

// Whether each atom that has been reached is connected to its molecule's first atom.
spec fn are_rooted(
  topology: Topology,
  is_reached: [Bool],
  molecule_of: [u32],
  first_atoms: [u32],
) -> Bool {
  is_reached.size == molecule_of.size == topology.atoms.size
    and (every molecule, first in first_atoms {
      first < molecule_of.size and is_reached[first] and molecule_of[first] == molecule
    })
    and every atom, molecule in molecule_of {
      if is_reached[atom] {
        molecule < first_atoms.size and are_connected(topology.bonds, first_atoms[molecule], atom)
      }
    }
}

// Whether each atom that has been reached has all of its neighbors in its molecule, unless it's
// waiting, or is the `current` one.
spec fn are_explored(
  neighbors: [List<u32>],
  is_reached: [Bool],
  molecule_of: [u32],
  waiting: [u32],
  current: Int,
) -> Bool {
  neighbors.size == is_reached.size == molecule_of.size and every atom, near in neighbors {
    if is_reached[atom] and atom != current and not (any next in waiting { next == atom }) {
      every other in near {
        other < neighbors.size and is_reached[other] and molecule_of[other] == molecule_of[atom]
      }
    }
  }
}

// Whether the links so far lead to each atom that has been reached.
spec fn are_linked(
  topology: Topology,
  is_reached: [Bool],
  first_atoms: [u32],
  links: [Link],
) -> Bool {
  opaque
  follow_from(first_atoms, links, topology.bonds) and every atom, is_it in is_reached {
    if is_it { is_linked(first_atoms, links, links.size, atom) }
  }
}

proof fn first_atom_is_linked(
  topology: Topology,
  is_reached: [Bool],
  first_atoms: [u32],
  links: [Link],
  first: u32,
) {
  require are_linked(topology, is_reached, first_atoms, links), first < is_reached.size
  claim are_linked(topology, is_reached.with_item_at(first, true), first_atoms + [first], links)
}

proof fn neighbor_is_linked(
  topology: Topology,
  is_reached: [Bool],
  first_atoms: [u32],
  links: [Link],
  from: u32,
  to: u32,
) {
  require are_linked(topology, is_reached, first_atoms, links), are_bonded(topology.bonds, from, to)
  require max(from, to) < is_reached.size, is_reached[from]
  claim are_linked(
    topology,
    is_reached.with_item_at(to, true),
    first_atoms,
    links + [Link { from, to }],
  )
}

proof fn connects_by_bond(bonds: [Bond], first: Int, atom: Int, next: Int) {
  require are_connected(bonds, first, atom), are_bonded(bonds, atom, next)
  claim are_connected(bonds, first, next)

  prove every chain: Chain {
    if chain.joins(bonds, first, atom) { are_connected(bonds, first, next) }
  } by {
    prove Chain { atoms: chain.atoms + [next] }.joins(bonds, first, next)
  }
}

proof fn connects_through(bonds: [Bond], first: Int, one: Int, other: Int) {
  require are_connected(bonds, first, one), are_connected(bonds, first, other)
  claim are_connected(bonds, one, other)

  prove every back: Chain {
    every on: Chain {
      if back.joins(bonds, first, one) and on.joins(bonds, first, other) {
        are_connected(bonds, one, other)
      }
    }
  } by {
    prove Chain { atoms: back.atoms.reversed() + on.atoms[1..] }.joins(bonds, one, other)
  }
}

spec fn no_bond_leaves(molecule_of: [u32], bonds: [Bond]) -> Bool {
  every bond in bonds {
    bond.first < molecule_of.size
      and bond.second < molecule_of.size
      and molecule_of[bond.first] == molecule_of[bond.second]
  }
}

proof fn chain_stays(
  molecule_of: [u32],
  bonds: [Bond],
  chain: Chain,
  one: Int,
  other: Int,
  at: Int,
) {
  require no_bond_leaves(molecule_of, bonds), chain.joins(bonds, one, other)
  require 0 <= at < chain.atoms.size
  decreases at
  claim molecule_of.get(chain.atoms[at]) == molecule_of.get(one)

  if at > 0 { chain_stays(molecule_of, bonds, chain, one, other, at - 1) }
}

proof fn connected_atoms_stay(molecule_of: [u32], bonds: [Bond], one: Int, other: Int) {
  require no_bond_leaves(molecule_of, bonds), are_connected(bonds, one, other)
  claim molecule_of.get(one) == molecule_of.get(other)

  prove every chain: Chain {
    if chain.joins(bonds, one, other) { molecule_of.get(one) == molecule_of.get(other) }
  } by {
    chain_stays(molecule_of, bonds, chain, one, other, chain.atoms.size - 1)
  }
}

proof fn are_exact(found: Molecules, topology: Topology) {
  require found.molecule_of.size == topology.atoms.size
  require no_bond_leaves(found.molecule_of, topology.bonds)
  require every atom, molecule in found.molecule_of {
    molecule < found.first_atoms.size
      and are_connected(topology.bonds, found.first_atoms[molecule], atom)
  }

  claim found.are_those_of(topology)

  prove every one, molecule in found.molecule_of {
    every other, its_molecule in found.molecule_of {
      (molecule == its_molecule) == are_connected(topology.bonds, one, other)
    }
  } by {
    if molecule == its_molecule {
      connects_through(topology.bonds, found.first_atoms[molecule], one, other)
    }

    if are_connected(topology.bonds, one, other) {
      connected_atoms_stay(found.molecule_of, topology.bonds, one, other)
    }
  }
}
