// Makes molecules whole along one axis, by following their bonds.
import ./frame { Axis, BoxLength }
import ./molecules { Molecules }
import ./periodic { is_same_scene }
import ./topology { Bond }

part proofs/reassembly

// The bond is part of a ring that goes right around the box, so no moves can close it.
pub data StillBroken { bond: Bond }

// Whether no bond reaches more than halfway across the box.
pub spec fn is_whole(axis: Axis, bonds: [Bond]) -> Bool {
  every bond in bonds {
    axis.coordinates.get(bond.first) is some(first)
      and axis.coordinates.get(bond.second) is some(second)
      and 2 * (Int(first) - second).abs() <= axis.box_length
  }
}

// Whether whole box lengths can move the atoms so that each bond reaches less than halfway across.
pub spec fn can_be_made_whole(axis: Axis, bonds: [Bond]) -> Bool {
  opaque
  any truth: Axis { is_same_scene(truth, axis) and has_short_bonds(truth, bonds) }
}

spec fn has_short_bonds(axis: Axis, bonds: [Bond]) -> Bool {
  every bond in bonds {
    2 * (axis.at(bond.first) - axis.at(bond.second)).abs() < axis.box_length
  }
}

// Leaves each molecule in the lowest image that 32 bits can hold, which has the most room above it.
// So it only fails for one that fits in no image. Gathering then chooses the image that's written.
pub fn make_whole(edit axis: Axis, molecules: Molecules) {
  proved require molecules.is_numbered() and axis.coordinates.size == molecules.molecule_of.size
  claim is_same_scene(axis, old axis)
  claim every bonds: List<Bond> {
    if succeeds and molecules.follow(bonds) and can_be_made_whole(old axis, bonds) {
      is_whole(axis, bonds)
    }
  }

  length = axis.box_length
  places = follow_bonds(axis, molecules)
  var lows = molecules.first_atoms.map(atom => places[atom])
  for atom, molecule in molecules.molecule_of { lows[molecule] = min(lows[molecule], places[atom]) }

  moves = lows.map(low => (i32.min_value() - low).ceil_div(length))
  for atom, molecule in molecules.molecule_of {
    axis.coordinates[atom] = periodic.moved(places[atom], moves[molecule], length)
  }

  prove every bonds: List<Bond> {
    every truth: Axis {
      if is_truth(truth, old axis, molecules, bonds) { is_whole(axis, bonds) }
    }
  } by {
    true_shape_is_whole(old axis, places, moves, axis, truth, molecules, bonds)
  }
}

// Returns a place for each atom, beside one that it's bonded to. It may not fit in 32 bits.
fn follow_bonds(axis: Axis, molecules: Molecules) -> List<Int> {
  proved require molecules.is_numbered() and axis.coordinates.size == molecules.molecule_of.size
  claim are_images(result, axis)
  claim every bonds: List<Bond> {
    every truth: Axis {
      if is_truth(truth, axis, molecules, bonds) {
        has_shape(result, truth, molecules, molecules.links.size)
      }
    }
  }

  var places = axis.coordinates.map(coordinate => Int(coordinate))
  for at, link in molecules.links {
    invariant every bonds: List<Bond> {
      every truth: Axis {
        if is_truth(truth, axis, molecules, bonds) { has_shape(places, truth, molecules, at) }
      }
    }

    spec before = places
    places[link.to] = periodic.nearest_image(places[link.to], places[link.from], axis.box_length)
    prove every bonds: List<Bond> {
      every truth: Axis {
        if is_truth(truth, axis, molecules, bonds) { has_shape(places, truth, molecules, at + 1) }
      }
    } by {
      link_keeps_shape(axis, before, places, truth, molecules, bonds, at)
    }
  }

  places
}

// The links leave out one bond of each ring, so those have to be checked.
pub fn check_whole(axis: Axis, bonds: [Bond]) {
  claim succeeds == is_whole(axis, bonds)

  for bond in bonds {
    distance = Int(axis.coordinates[bond.first]) - axis.coordinates[bond.second]
    if 2 * distance.abs() > axis.box_length { fail StillBroken { bond } }
  }
}
