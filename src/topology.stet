// The atoms of a recording and the bonds between them, which are the same in every frame.

// One word of printable ASCII, short enough for its size to fit in a byte.
pub type Name = Text where 1 <= it.size <= 255, it.bytes.all(byte => byte is '!'..='~')

// The group says what the atom is part of, such as "heavy", "antigen" or "SOL".
pub data Atom { group: Name, name: Name }

// Atoms are numbered from 0, in the order of the atom list.
pub data Bond { first: u32, second: u32 } where first != second

pub data Topology { atoms: List<Atom>, bonds: List<Bond> }
  where atoms.size <= u32.max_value(),
    bonds.size <= u32.max_value(),
    every bond in bonds { bond.first < atoms.size and bond.second < atoms.size }
