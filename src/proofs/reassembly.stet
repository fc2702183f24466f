// Why following the bonds gives each molecule its true shape.
part of reassembly

// Whether `truth` shows how the molecules on an axis can be made whole.
spec fn is_truth(truth: Axis, axis: Axis, found: Molecules, bonds: [Bond]) -> Bool {
  found.is_numbered()
    and found.follow(bonds)
    and axis.coordinates.size == found.molecule_of.size
    and is_same_scene(truth, axis)
    and has_short_bonds(truth, bonds)
}

// Whether there's a place for each atom, which is whole box lengths from where it is.
spec fn are_images(places: [Int], axis: Axis) -> Bool {
  places.size == axis.coordinates.size
    and every atom, place in places { periodic.is_image(place, axis.at(atom), axis.box_length) }
}

// How far an atom's place is from its true one.
spec fn shift(places: [Int], truth: Axis, atom: Int) -> Int {
  (places.get(atom) else 0) - truth.at(atom)
}

// Whether each atom that the first `count` links lead to has its true place in its molecule.
spec fn has_shape(places: [Int], truth: Axis, found: Molecules, count: Int) -> Bool {
  opaque
  every atom, molecule in found.molecule_of {
    if molecules.is_linked(found.first_atoms, found.links, count, atom) {
      shift(places, truth, atom) == shift(places, truth, found.first_atoms.get(molecule) else 0)
    }
  }
}

// Only one image can be less than half a box away.
proof fn short_bond_is_found(from: Int, to: Int, true_from: Int, true_to: Int, length: BoxLength) {
  require periodic.is_image(from, true_from, length), periodic.is_image(to, true_to, length)
  require 2 * (to - from).abs() <= length, 2 * (true_to - true_from).abs() < length
  claim to - from == true_to - true_from
}

proof fn link_keeps_shape(
  given: Axis,
  before: [Int],
  after: [Int],
  truth: Axis,
  found: Molecules,
  bonds: [Bond],
  at: Int,
) {
  require is_truth(truth, given, found, bonds), has_shape(before, truth, found, at)
  require are_images(before, given), are_images(after, given), 0 <= at < found.links.size
  require every atom, place in after { atom == found.links[at].to or place == before[atom] }
  require 2 * (after[found.links[at].to] - before[found.links[at].from]).abs() <= given.box_length
  claim has_shape(after, truth, found, at + 1)

  link = found.links[at]
  prove molecules.are_bonded(bonds, link.from, link.to)
  short_bond_is_found(
    before[link.from],
    after[link.to],
    truth.at(link.from),
    truth.at(link.to),
    given.box_length,
  )

  // So the atom that's placed is just as far from its true place as the one that it's put beside.
  prove shift(after, truth, link.to) == shift(before, truth, link.from)
}

proof fn true_shape_is_whole(
  given: Axis,
  places: [Int],
  moves: [Int],
  axis: Axis,
  truth: Axis,
  found: Molecules,
  bonds: [Bond],
) {
  require is_truth(truth, given, found, bonds), is_same_scene(axis, given)
  require has_shape(places, truth, found, found.links.size)
  require every atom, molecule in found.molecule_of {
    axis.at(atom) == (places.get(atom) else 0) + (moves.get(molecule) else 0) * given.box_length
  }

  claim is_whole(axis, bonds)
}
