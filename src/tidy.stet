// Makes the molecules of each frame whole.
import ./frame { Axis, Frame }
import ./molecules { Molecules }
import ./periodic { is_same_scene }
import ./topology { Bond, Topology }

// The bond is part of a ring that goes right around the box, so no moves can close it.
pub data StillBroken { bond: Bond }

pub type Tidier { bonds: List<Bond>, molecules: Molecules }

pub fn Tidier.new(topology: Topology) -> Tidier {
  Tidier { bonds: topology.bonds, molecules: molecules.find(topology) }
}

// Whether no bond reaches more than halfway across the box.
spec fn is_whole(axis: Axis, bonds: [Bond]) -> Bool {
  every bond in bonds {
    axis.coordinates.get(bond.first) is some(first)
      and axis.coordinates.get(bond.second) is some(second)
      and 2 * (Int(first) - second).abs() <= axis.box_length
  }
}

pub fn Tidier.tidy(self, take frame: Frame) -> Frame {
  claim if succeeds { result.step == (old frame).step }
  claim if succeeds {
    every i in 0..3 { is_same_scene(result.axes[i], (old frame).axes[i]) }
  }

  claim if succeeds {
    every axis in result.axes { is_whole(axis, @bonds) }
  }

  for edit axis in frame.axes {
    follow_bonds(edit axis, @molecules)
    check_whole(axis, @bonds)
  }

  frame
}

// Puts each molecule's first atom in the box, and each other atom beside one that it's bonded to.
fn follow_bonds(edit axis: Axis, molecules: Molecules) {
  claim is_same_scene(axis, old axis)

  length = axis.box_length
  for atom in molecules.first_atoms {
    axis.coordinates[atom] = periodic.nearest_image(axis.coordinates[atom], length / 2, length)
  }

  for link in molecules.links {
    beside = axis.coordinates[link.from]
    axis.coordinates[link.to] = periodic.nearest_image(axis.coordinates[link.to], beside, length)
  }
}

// The links leave out one bond of each ring, so those have to be checked.
fn check_whole(axis: Axis, bonds: [Bond]) {
  claim succeeds == is_whole(axis, bonds)

  for bond in bonds {
    distance = Int(axis.coordinates[bond.first]) - axis.coordinates[bond.second]
    if 2 * distance.abs() > axis.box_length { fail StillBroken { bond } }
  }
}
