// Makes the molecules of each frame whole, and keeps them together from frame to frame.
import ./complexes
import ./frame { Axis, Frame }
import ./gathering { AxisTie, Gatherer, Mode, Span }
import ./molecules { Molecules }
import ./periodic { is_same_scene }
import ./topology { Bond, Topology }

// The bond is part of a ring that goes right around the box, so no moves can close it.
pub data StillBroken { bond: Bond }

pub type Tidier { bonds: List<Bond>, molecules: Molecules, gatherers: [Gatherer; 3] }
  claim @molecules.is_numbered()

pub fn Tidier.new(topology: Topology, mode: Mode = :together) -> Tidier {
  found = molecules.find(topology)
  gatherer = Gatherer.new(found.sizes(), mode)
  Tidier { bonds: topology.bonds, molecules: found, gatherers: [gatherer, gatherer, gatherer] }
}

// Whether no bond reaches more than halfway across the box.
spec fn is_whole(axis: Axis, bonds: [Bond]) -> Bool {
  every bond in bonds {
    axis.coordinates.get(bond.first) is some(first)
      and axis.coordinates.get(bond.second) is some(second)
      and 2 * (Int(first) - second).abs() <= axis.box_length
  }
}

// Call it for each frame in turn.
pub fn Tidier.tidy(edit self, take frame: Frame) -> Frame {
  claim if succeeds { result.step == (old frame).step }
  claim if succeeds {
    every i in 0..3 { is_same_scene(result.axes[i], (old frame).axes[i]) }
  }

  claim if succeeds {
    every axis in result.axes { is_whole(axis, @bonds) }
  }

  for edit axis in frame.axes { follow_bonds(edit axis, @molecules) }

  ties = if @gatherers[0].is_following_paths() {
    []
  } else {
    complexes.find_ties(frame, @molecules)
  }

  for i, edit axis in frame.axes {
    axis_ties =
      ties.map(tie => AxisTie { molecule: tie.molecule, leader: tie.leader, boxes: tie.boxes[i] })
    moves = @gatherers[i].next_moves(find_spans(axis, @molecules), axis.box_length, axis_ties)
    move_molecules(edit axis, @molecules, moves)
    check_whole(axis, @bonds)
  }

  frame
}

// Puts each molecule's first atom in the box, and each other atom beside one that it's bonded to.
fn follow_bonds(edit axis: Axis, molecules: Molecules) {
  claim is_same_scene(axis, old axis)

  length = axis.box_length
  for atom in molecules.first_atoms {
    axis.coordinates[atom] = periodic.nearest_image(axis.coordinates[atom], length / 2, length)
  }

  for link in molecules.links {
    beside = axis.coordinates[link.from]
    axis.coordinates[link.to] = periodic.nearest_image(axis.coordinates[link.to], beside, length)
  }
}

fn find_spans(axis: Axis, molecules: Molecules) -> List<Span> {
  var spans = molecules.first_atoms.map(atom => {
    Span { low: axis.coordinates[atom], high: axis.coordinates[atom] }
  })

  for atom, coordinate in axis.coordinates {
    edit span = spans[molecules.molecule_of[atom]]
    span = Span { low: min(span.low, coordinate), high: max(span.high, coordinate) }
  }

  spans
}

// `moves` has a number of box lengths for each molecule.
fn move_molecules(edit axis: Axis, molecules: Molecules, moves: [Int]) {
  claim is_same_scene(axis, old axis)

  for atom in 0..axis.coordinates.size {
    boxes = moves[molecules.molecule_of[atom]]
    axis.coordinates[atom] = periodic.moved(axis.coordinates[atom], boxes, axis.box_length)
  }
}

// The links leave out one bond of each ring, so those have to be checked.
fn check_whole(axis: Axis, bonds: [Bond]) {
  claim succeeds == is_whole(axis, bonds)

  for bond in bonds {
    distance = Int(axis.coordinates[bond.first]) - axis.coordinates[bond.second]
    if 2 * distance.abs() > axis.box_length { fail StillBroken { bond } }
  }
}
