// Why the subset shows whether a request can be met.
part of selection

proof fn kept_atom_is_listed(topology: Topology, request: Request, kept: Subset, at: Int) {
  require request.selects(topology, kept), 0 <= at < topology.atoms.size
  require request.groups.is_empty() or request.groups.has(topology.atoms[at].group)
  require not request.is_water(topology, at)
  claim any atom in kept.topology.atoms { atom == topology.atoms[at] }

  molecules.connects_to_itself(topology.bonds, at)
}

proof fn group_is_listed(topology: Topology, request: Request, kept: Subset, group: Text) {
  require request.selects(topology, kept), request.groups.has(group)
  claim (any atom in kept.topology.atoms { atom.group == group })
    == any at, atom in topology.atoms { atom.group == group and not request.is_water(topology, at) }

  prove every at, atom in topology.atoms {
    if atom.group == group and not request.is_water(topology, at) {
      any its in kept.topology.atoms { its.group == group }
    }
  } by {
    kept_atom_is_listed(topology, request, kept, at)
  }
}

proof fn refusals_are_right(topology: Topology, request: Request, kept: Subset) {
  require request.selects(topology, kept)
  claim request.can_select(topology)
    == (kept.originals.size > 0
      and request.has_its_water(topology)
      and every group in request.groups {
        any atom in kept.topology.atoms { atom.group == group }
      })

  prove every group in request.groups {
    (any atom in kept.topology.atoms { atom.group == group }) == any at, atom in topology.atoms {
      atom.group == group and not request.is_water(topology, at)
    }
  } by {
    group_is_listed(topology, request, kept, group)
  }

  if kept.originals.size > 0 {
    prove kept.originals.has(kept.originals[0])
      and not request.is_water(topology, kept.originals[0])
  }
}

// With nothing to omit, the molecules are kept or removed whole, so none is cut.
proof fn selection_is_uncut(topology: Topology, found: Molecules, request: Request, kept: Subset) {
  require found.follow(topology.bonds),
    found.are_those_of(topology),
    request.selects(topology, kept)
  claim if request.omit.is_empty() { request.is_met_by(topology, kept) }

  if request.omit.is_empty() {
    molecules.whole_molecules_are_not_cut(found, topology, request.wanted(topology))
    molecules.only_cuts_change_molecules(kept, topology, request.wanted(topology))
  }
}
