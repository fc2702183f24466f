// Chooses the atoms to keep. Each molecule is selected or removed as a whole, and then the atoms
// with some names may be omitted.
import ./molecules { Molecules, are_connected }
import ./refusal { Refusal }
import ./topology { Subset, Topology }

part proofs/selection

const usual_water: List<Text> = [
  "SOL", "WAT", "HOH", "H2O", "TIP3", "TIP4", "TIP5", "SPC", "SPCE", "OPC", "water",
]

// If `groups` is empty, everything but water is selected. `omit` has patterns for atoms' names.
pub data Request { groups: List<Text> = [], other_water: List<Text> = [], omit: List<Text> = [] }

// What water and the groups make of a molecule, before any of its atoms is omitted.
pub type Fate = selected | water | unselected

pub data Selection {
  subset: Subset,
  fates: List<Fate>,    // There's one for each molecule of the original topology.
  molecule_count: Int,  // The selected molecules that have an atom left.

  // It counts those of the selected molecules, and is none if nothing was to be omitted.
  omitted_atoms: Int?,
}

// Water that's bonded to something else, such as a metal ion, is part of that molecule.
table fate(is_all_water: Bool, has_selected_atom: Bool) -> Fate {
  true  | _     => :water
  false | true  => :selected
  false | false => :unselected
}

// A `*` at the end of the pattern stands for any ending, or none.
spec fn is_match(pattern: [u8], name: [u8]) -> Bool {
  opaque
  if pattern.last() == '*' {
    name.starts_with(pattern[..pattern.size - 1])
  } else {
    name == pattern
  }
}

fn matches(pattern: Str, name: Str) -> Bool {
  claim result == is_match(pattern.bytes, name.bytes)

  if pattern.strip_suffix("*") is some(start) { name.starts_with(start) } else { name == pattern }
}

// Whether every atom of this one's molecule is in a group that stands for water.
spec fn Request.is_water(self, topology: Topology, atom: Int) -> Bool {
  opaque
  every other, mate in topology.atoms {
    if are_connected(topology.bonds, atom, other) {
      usual_water.has(mate.group) or @other_water.has(mate.group)
    }
  }
}

// Whether some atom of this one's molecule is in a selected group, or no groups were named.
spec fn Request.is_selected(self, topology: Topology, atom: Int) -> Bool {
  opaque
  @groups.is_empty() or any other, mate in topology.atoms {
    are_connected(topology.bonds, atom, other) and @groups.has(mate.group)
  }
}

// No water is kept, and every other molecule that was selected is.
spec fn Request.selects(self, topology: Topology, kept: Subset) -> Bool {
  kept.is_part_of(topology) and every atom in 0..topology.atoms.size {
    kept.originals.has(u32(atom))
      == (@is_selected(topology, atom) and not @is_water(topology, atom))
  }
}

// For each atom, whether it's in a selected molecule that isn't water, and its name isn't omitted.
spec fn Request.wanted(self, topology: Topology) -> [Bool] {
  range_list(0, topology.atoms.size).map(atom => {
    @is_selected(topology, atom) and not @is_water(topology, atom) and not @omits(topology, atom)
  })
}

spec fn Request.omits(self, topology: Topology, atom: Int) -> Bool {
  topology.atoms.get(atom) is some(its)
    and any pattern in @omit { is_match(pattern.bytes, its.name.bytes) }
}

// Just the wanted atoms are kept, and no molecule is cut in two.
pub spec fn Request.is_met_by(self, topology: Topology, kept: Subset) -> Bool {
  molecules.is_subset_for(kept, topology, @wanted(topology))
    and molecules.has_same_molecules(kept, topology)
}

// Whether each name matches an atom, some atom is left, and no molecule would be cut in two.
spec fn Request.can_omit(self, topology: Topology) -> Bool {
  opaque
  (every pattern in @omit {
    any atom in topology.atoms { is_match(pattern.bytes, atom.name.bytes) }
  })
    and @wanted(topology).has(true)
    and not molecules.is_cut(topology.bonds, @wanted(topology))
}

// Whether there's something but water, each selected group has some of it, and each group that was
// named as water has an atom.
spec fn Request.can_select(self, topology: Topology) -> Bool {
  opaque
  (any atom in 0..topology.atoms.size { not @is_water(topology, atom) })
    and (every group in @groups {
      any at, atom in topology.atoms { atom.group == group and not @is_water(topology, at) }
    })
    and @has_its_water(topology)
}

spec fn Request.has_its_water(self, topology: Topology) -> Bool {
  every group in @other_water {
    any atom in topology.atoms { atom.group == group }
  }
}

pub fn select(topology: Topology, request: Request) -> Selection {
  claim succeeds
    == (request.can_select(topology) and (request.omit.is_empty() or request.can_omit(topology)))
  claim if succeeds { request.is_met_by(topology, result.subset) }

  // Water and the groups are settled first, in the input, and so are their refusals.
  check_water_groups(topology, request)
  found = molecules.find(topology)
  fates = find_fates(topology, found, request)
  selected = topology.subset(found.molecule_of.map(molecule => fates[molecule] == :selected))
  check_selected(topology, request, selected)

  // Only then is any atom omitted.
  proof selection_is_uncut(topology, found, request, selected)
  selected_atoms = selected.originals.size
  is_omitting = not request.omit.is_empty()
  subset = if is_omitting { omit_atoms(topology, found, request, selected) } else { selected }

  Selection {
    fates,
    molecule_count: count_molecules(found, subset),
    omitted_atoms: if is_omitting { selected_atoms - subset.originals.size } else { none },
    subset,
  }
}

// A misspelled group would otherwise give a recording that quietly keeps its water.
fn check_water_groups(topology: Topology, request: Request) {
  claim succeeds == request.has_its_water(topology)

  for group in request.other_water {
    if not topology.atoms.any(atom => atom.group == group) {
      fail Refusal { message: "no atom is in the --water group {group}" }
    }
  }
}

fn find_fates(topology: Topology, found: Molecules, request: Request) -> List<Fate> {
  proved require found.is_numbered() and found.are_those_of(topology)
  claim result.size == found.count() and every atom, molecule in found.molecule_of {
    (result[molecule] == :selected)
      == (request.is_selected(topology, atom) and not request.is_water(topology, atom))
  }

  water = Set.of(usual_water + request.other_water)
  selected = Set.of(request.groups)
  var is_all_water = List.filled(found.count(), true)
  var has_selected_atom = List.filled(found.count(), selected.is_empty())
  for at, atom in topology.atoms {
    invariant every molecule, is_water in is_all_water {
      is_water == every done in 0..at {
        if found.molecule_of[done] == molecule { water.has(topology.atoms[done].group) }
      }
    }

    invariant every molecule, is_selected in has_selected_atom {
      is_selected
        == (selected.is_empty() or any done in 0..at {
          found.molecule_of[done] == molecule and selected.has(topology.atoms[done].group)
        })
    }

    molecule = found.molecule_of[at]
    if not water.has(atom.group) { is_all_water[molecule] = false }
    if selected.has(atom.group) { has_selected_atom[molecule] = true }
  }

  prove every atom, molecule in found.molecule_of {
    is_all_water[molecule] == request.is_water(topology, atom)
  }

  prove every atom, molecule in found.molecule_of {
    has_selected_atom[molecule] == request.is_selected(topology, atom)
  }

  List.filled_by(found.count(), i => fate(is_all_water[i], has_selected_atom[i]))
}

fn check_selected(topology: Topology, request: Request, selected: Subset) {
  proved require request.has_its_water(topology) and request.selects(topology, selected)
  claim succeeds == request.can_select(topology)

  proof refusals_are_right(topology, request, selected)

  // A misspelled group would otherwise give a recording that quietly lacks a molecule.
  for group in request.groups {
    if not selected.topology.atoms.any(atom => atom.group == group) {
      fail Refusal { message: "no molecule but water has an atom in the group {group}" }
    }
  }

  if selected.originals.is_empty() {
    fail Refusal { message: "there's nothing but water to keep" }
  }
}

// Returns what's left of the selected atoms.
fn omit_atoms(topology: Topology, found: Molecules, request: Request, selected: Subset) -> Subset {
  proved require found.are_those_of(topology) and request.selects(topology, selected)
  claim succeeds == request.can_omit(topology)
  claim if succeeds { request.is_met_by(topology, result) }

  // A misspelled name would otherwise give a recording that quietly keeps those atoms.
  for pattern in request.omit {
    if not topology.atoms.any(atom => matches(pattern, atom.name)) {
      fail Refusal { message: "no atom matches the --omit name {pattern}" }
    }
  }

  var is_kept = List.filled(topology.atoms.size, false)
  for at, atom in selected.originals {
    invariant every its in 0..is_kept.size {
      is_kept[its] == (selected.originals[..at].has(u32(its)) and not request.omits(topology, its))
    }

    is_kept[atom] = not request.omit.any(pattern => matches(pattern, topology.atoms[atom].name))
  }

  subset = topology.subset(is_kept)
  prove is_kept == request.wanted(topology)
  if subset.originals.is_empty() {
    fail Refusal { message: "no atom is left, since --omit matches all that were selected" }
  }

  pieces = molecules.find(subset.topology)
  proof molecules.only_cuts_change_molecules(subset, topology, request.wanted(topology))
  proof molecules.pieces_show_cuts(found, pieces, subset, topology, request.wanted(topology))

  // The pieces would be placed as separate molecules, and could end up a box length apart.
  if found.find_cut(subset, pieces) is some((one, other)) {
    fail Refusal { message: "--omit would cut a molecule in two, between atoms {one} and {other}" }
  }

  subset
}

// Counts the molecules that have an atom in the subset.
fn count_molecules(found: Molecules, subset: Subset) -> Int {
  var has_atom = List.filled(found.count(), false)
  for atom in subset.originals { has_atom[found.molecule_of[atom]] = true }

  has_atom.count(its => its)
}
