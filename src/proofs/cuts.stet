// Why counting a subset's pieces shows whether it cuts a molecule in two.
part of molecules

// The molecule that one of a subset's atoms came from.
spec fn Molecules.source_of(self, subset: Subset, atom: Int) -> Int {
  original = subset.originals.get(atom) else return -1
  @molecule_of.get(original) else -1
}

// Whether no two of these atoms of a subset came from the same molecule.
pub spec fn Molecules.has_one_piece_each(self, subset: Subset, first_atoms: [u32]) -> Bool {
  every j in 0..first_atoms.size {
    every i in 0..j {
      @source_of(subset, first_atoms[i]) != @source_of(subset, first_atoms[j])
    }
  }
}

// Whether it's the part of `whole` that has just the atoms that are kept.
pub spec fn is_subset_for(subset: Subset, whole: Topology, is_kept: [Bool]) -> Bool {
  subset.is_part_of(whole)
    and is_kept.size == whole.atoms.size
    and every atom in 0..is_kept.size { subset.originals.has(u32(atom)) == is_kept[atom] }
}

proof fn same_atoms_are_bonded(subset: Subset, whole: Topology, i: Int, j: Int) {
  require subset.is_part_of(whole), 0 <= i < subset.originals.size, 0 <= j < subset.originals.size
  claim are_bonded(subset.topology.bonds, i, j)
    == are_bonded(whole.bonds, subset.originals[i], subset.originals[j])
}

proof fn chain_leads_back(subset: Subset, whole: Topology, is_kept: [Bool], i: Int, j: Int) {
  require is_subset_for(subset, whole, is_kept), are_connected(subset.topology.bonds, i, j)
  require 0 <= i < subset.originals.size, 0 <= j < subset.originals.size
  claim stay_connected(whole.bonds, is_kept, subset.originals[i], subset.originals[j])

  prove every chain: Chain {
    if chain.joins(subset.topology.bonds, i, j) {
      stay_connected(whole.bonds, is_kept, subset.originals[i], subset.originals[j])
    }
  } by {
    back = Chain { atoms: chain.atoms.map(atom => Int(subset.originals.get(atom) else 0)) }
    prove every k in 1..back.atoms.size {
      are_bonded(whole.bonds, back.atoms[k - 1], back.atoms[k])
    } by {
      same_atoms_are_bonded(subset, whole, chain.atoms[k - 1], chain.atoms[k])
    }

    prove every atom in back.atoms { is_kept.get(atom) == true }
  }
}

proof fn kept_chain_connects(
  subset: Subset,
  whole: Topology,
  is_kept: [Bool],
  chain: Chain,
  i: Int,
  j: Int,
  at: Int,
) {
  require is_subset_for(subset, whole, is_kept), 0 <= at < chain.atoms.size
  require 0 <= i < subset.originals.size, 0 <= j < subset.originals.size
  require chain.atoms[0] == subset.originals[i], chain.atoms[at] == subset.originals[j]
  require every k in 1..chain.atoms.size {
    are_bonded(whole.bonds, chain.atoms[k - 1], chain.atoms[k])
  }

  require every atom in chain.atoms { is_kept.get(atom) == true }
  decreases at
  claim are_connected(subset.topology.bonds, i, j)

  if at == 0 {
    connects_to_itself(subset.topology.bonds, i)
  } else {
    before = subset.originals.find(u32(chain.atoms[at - 1])) else 0
    kept_chain_connects(subset, whole, is_kept, chain, i, before, at - 1)
    same_atoms_are_bonded(subset, whole, before, j)
    connects_by_bond(subset.topology.bonds, i, before, j)
  }
}

proof fn same_atoms_stay_connected(
  subset: Subset,
  whole: Topology,
  is_kept: [Bool],
  i: Int,
  j: Int,
) {
  require is_subset_for(subset, whole, is_kept)
  require 0 <= i < subset.originals.size, 0 <= j < subset.originals.size

  spec one = subset.originals[i]
  spec other = subset.originals[j]
  claim are_connected(subset.topology.bonds, i, j)
    == stay_connected(whole.bonds, is_kept, one, other)
  claim if are_connected(subset.topology.bonds, i, j) { are_connected(whole.bonds, one, other) }

  if are_connected(subset.topology.bonds, i, j) { chain_leads_back(subset, whole, is_kept, i, j) }
  prove every chain: Chain {
    if chain.joins(whole.bonds, one, other)
        and (every atom in chain.atoms { is_kept.get(atom) == true }) {
      are_connected(subset.topology.bonds, i, j)
    }
  } by {
    kept_chain_connects(subset, whole, is_kept, chain, i, j, chain.atoms.size - 1)
  }
}

pub proof fn only_cuts_change_molecules(subset: Subset, whole: Topology, is_kept: [Bool]) {
  require is_subset_for(subset, whole, is_kept)
  claim has_same_molecules(subset, whole) == not is_cut(whole.bonds, is_kept)

  prove every i, one in subset.originals {
    every j, other in subset.originals {
      is_kept[one]
        and is_kept[other]
        and are_connected(subset.topology.bonds, i, j)
          == stay_connected(whole.bonds, is_kept, one, other)
        and if are_connected(subset.topology.bonds, i, j) { are_connected(whole.bonds, one, other) }
    }
  } by {
    same_atoms_stay_connected(subset, whole, is_kept, i, j)
  }
}

pub proof fn pieces_show_cuts(
  found: Molecules,
  pieces: Molecules,
  subset: Subset,
  whole: Topology,
  is_kept: [Bool],
) {
  require is_subset_for(subset, whole, is_kept), found.are_those_of(whole)
  require pieces.are_those_of(subset.topology), pieces.is_numbered()
  claim found.has_one_piece_each(subset, pieces.first_atoms) == has_same_molecules(subset, whole)

  prove every i, one in subset.originals {
    every j, other in subset.originals {
      if are_connected(subset.topology.bonds, i, j) { are_connected(whole.bonds, one, other) }
    }
  } by {
    same_atoms_stay_connected(subset, whole, is_kept, i, j)
  }

  prove every i, piece in pieces.molecule_of {
    found.source_of(subset, i) == found.source_of(subset, pieces.first_atoms[piece])
  }
}

pub proof fn whole_molecules_are_not_cut(found: Molecules, whole: Topology, is_kept: [Bool]) {
  require found.follow(whole.bonds), is_kept.size == found.molecule_of.size
  require every one, molecule in found.molecule_of {
    every other, its in found.molecule_of {
      if molecule == its { is_kept[one] == is_kept[other] }
    }
  }

  claim not is_cut(whole.bonds, is_kept)

  prove every one in 0..is_kept.size {
    every other in 0..is_kept.size {
      every chain: Chain {
        if is_kept[one] and chain.joins(whole.bonds, one, other) {
          stay_connected(whole.bonds, is_kept, one, other)
        }
      }
    }
  } by {
    prove every at, atom in chain.atoms { is_kept.get(atom) == true } by {
      // A chain never leaves the molecule that it starts in.
      chain_stays(found.molecule_of, whole.bonds, chain, one, other, at)
    }
  }
}
