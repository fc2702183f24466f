// Chooses the molecules to keep. A molecule is kept or removed as a whole.
import ./molecules
import ./refusal { Refusal }
import ./topology { Subset, Topology }

const usual_water: List<Text> = [
  "SOL", "WAT", "HOH", "H2O", "TIP3", "TIP4", "TIP5", "SPC", "SPCE", "OPC", "water",
]

// If `groups` is empty, everything but water is selected.
pub data Request { groups: List<Text> = [], other_water: List<Text> = [] }

pub type Fate = kept | water | unselected

// `fates` has one for each molecule of the original topology.
pub data Selection { subset: Subset, fates: List<Fate> }

// Water that's bonded to something else, such as a metal ion, is part of that molecule.
table fate(is_all_water: Bool, has_selected_atom: Bool) -> Fate {
  true  | _     => :water
  false | true  => :kept
  false | false => :unselected
}

pub fn select(topology: Topology, request: Request) -> Selection {
  found = molecules.find(topology)
  water = Set.of(usual_water + request.other_water)
  selected = Set.of(request.groups)
  var is_all_water = List.filled(found.count(), true)
  var has_selected_atom = List.filled(found.count(), selected.is_empty())
  for at, atom in topology.atoms {
    molecule = found.molecule_of[at]
    if not water.has(atom.group) { is_all_water[molecule] = false }
    if selected.has(atom.group) { has_selected_atom[molecule] = true }
  }

  fates = List.filled_by(found.count(), i => fate(is_all_water[i], has_selected_atom[i]))
  subset = topology.subset(found.molecule_of.map(molecule => fates[molecule] == :kept))

  // A misspelled group would otherwise give a recording that quietly lacks a molecule.
  for group in request.groups {
    if not subset.topology.atoms.any(atom => atom.group == group) {
      fail Refusal { message: "no molecule but water has an atom in the group {group}" }
    }
  }

  if subset.originals.is_empty() {
    fail Refusal { message: "there's nothing but water to keep" }
  }

  Selection { subset, fates }
}
