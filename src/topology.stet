// The atoms of a recording and the bonds between them, which are the same in every frame.

// One word of printable ASCII, short enough for its size to fit in a byte.
pub type Name = Text where 1 <= it.size <= 255, it.bytes.all(byte => byte is '!'..='~')

// The group says what the atom is part of, such as "heavy", "antigen" or "SOL".
pub data Atom { group: Name, name: Name }

// Atoms are numbered from 0, in the order of the atom list.
pub data Bond { first: u32, second: u32 } where first != second

pub data Topology { atoms: List<Atom>, bonds: List<Bond> }
  where atoms.size <= u32.max_value(),
    bonds.size <= u32.max_value(),
    every bond in bonds { bond.first < atoms.size and bond.second < atoms.size }

// Some of a topology's atoms, numbered afresh. `originals` has the number that each one had before.
pub data Subset { topology: Topology, originals: List<u32> }

// Whether `bond`, in a subset's numbers, joins the same two atoms as `original`.
spec fn is_same_bond(bond: Bond, original: Bond, originals: [u32]) -> Bool {
  originals.get(bond.first) == original.first and originals.get(bond.second) == original.second
}

// Whether it has these atoms of `whole`, each once, in the same order and with the same names. It
// has every bond between those atoms and no other, and each joins the same two atoms as before.
pub spec fn Subset.is_part_of(self, whole: Topology) -> Bool {
  kept_bonds =
    whole.bonds.filter(bond => @originals.has(bond.first) and @originals.has(bond.second))
  (every i in 1..@originals.size { @originals[i - 1] < @originals[i] })
    and @topology.atoms.size == @originals.size
    and (every i, original in @originals { whole.atoms.get(original) == @topology.atoms[i] })
    and @topology.bonds.size == kept_bonds.size
    and every i, bond in @topology.bonds { is_same_bond(bond, kept_bonds[i], @originals) }
}

pub fn Topology.subset(self, is_kept: [Bool]) -> Subset {
  require is_kept.size == @atoms.size
  claim every atom in 0..@atoms.size { result.originals.has(u32(atom)) == is_kept[atom] }
  claim result.is_part_of(self)

  var atoms = List<Atom>(), originals = List<u32>(), new_number = List<u32>()
  for at, atom in @atoms {
    invariant new_number.size == at and atoms.size == originals.size <= at
    invariant every done in 0..at {
      if is_kept[done] {
        new_number[done] < originals.size and originals[new_number[done]] == done
      }
    }

    new_number.push(u32(atoms.size))
    if is_kept[at] {
      atoms.push(atom)
      originals.push(u32(at))
    }
  }

  bonds = @bonds
    .filter(bond => is_kept[bond.first] and is_kept[bond.second])
    .map(bond => Bond { first: new_number[bond.first], second: new_number[bond.second] })
  Subset { topology: Topology { atoms, bonds }, originals }
}
