// Writes FORMAT.md's text form for the tests. It doesn't use text_form.stet, since what `dump`
// prints is compared with it.
import ../frame { Frame }
import ../topology { Topology }

pub type Position = [Int; 3]

// Each atom is its group and its name, as in "antibody CA".
pub fn header_text(restart: Int, atoms: [Text], bonds: [(Int, Int)]) -> Text {
  var text = "restart {restart}\n"
  for atom in atoms { text.add("atom {atom}\n") }
  for (first, second) in bonds { text.add("bond {first} {second}\n") }
  text
}

pub fn frame_text(step: Int, box: [Int; 3], positions: [Position]) -> Text {
  var text = "frame {step} box {box[0]} {box[1]} {box[2]}\n"
  for [x, y, z] in positions { text.add("{x} {y} {z}\n") }
  text
}

// A header with just these atoms of a topology, and the bonds between them.
pub fn partial_header_text(restart: Int, whole: Topology, atoms: [Int]) -> Text {
  var bonds = List<(Int, Int)>()
  for bond in whole.bonds {
    if atoms.find(bond.first) is some(first) and atoms.find(bond.second) is some(second) {
      bonds.push((first, second))
    }
  }

  names = atoms.map(atom => "{whole.atoms[atom].group} {whole.atoms[atom].name}")
  header_text(restart, names, bonds)
}

// A frame with just these atoms.
pub fn partial_frame_text(frame: Frame, atoms: [Int]) -> Text {
  [x, y, z] = frame.axes
  positions: List<Position> =
    atoms.map(atom => [x.coordinates[atom], y.coordinates[atom], z.coordinates[atom]])
  frame_text(frame.step, [x.box_length, y.box_length, z.box_length], positions)
}
