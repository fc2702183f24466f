// Why what the gatherers and the ties ask for is true of the frame that's returned.
part of tidy

// Whether each atom is moved by its molecule's number of box lengths.
spec fn is_moved(before: Axis, after: Axis, molecule_of: [u32], moves: [Int]) -> Bool {
  after.box_length == before.box_length and every atom, coordinate in before.coordinates {
    molecule_of.get(atom) is some(molecule)
      and moves.get(molecule) is some(boxes)
      and after.at(atom) == coordinate + boxes * before.box_length
  }
}

// Whether a molecule has an atom at each end, and none outside them among the first `count`.
spec fn is_span(
  low: Int,
  high: Int,
  axis: Axis,
  molecule_of: [u32],
  molecule: Int,
  count: Int,
) -> Bool {
  low <= high
    and (any atom, its in molecule_of { its == molecule and axis.at(atom) == low })
    and (any atom, its in molecule_of { its == molecule and axis.at(atom) == high })
    and every atom, its in molecule_of {
      if atom < count and its == molecule { low <= axis.at(atom) <= high }
    }
}

proof fn span_gives_middle(low: Int, high: Int, axis: Axis, molecule_of: [u32], molecule: Int) {
  require is_span(low, high, axis, molecule_of, molecule, molecule_of.size)
  claim middle(axis, molecule_of, molecule) == gathering.halfway(low, high)

  atoms = range_list(0, molecule_of.size)
    .filter(atom => molecule_of.get(atom) is some(its) and its == molecule)
  own = atoms.map(atom => axis.at(atom))
  prove every atom, its in molecule_of {
    if its == molecule { atoms.has(atom) and own.has(axis.at(atom)) }
  }

  prove every each in own { low <= each <= high }
  prove own.min() == low and own.max() == high
}

proof fn middle_moves(
  before: Axis,
  after: Axis,
  molecule_of: [u32],
  moves: [Int],
  molecule: Int,
  span: Span,
) {
  require is_moved(before, after, molecule_of, moves), before.coordinates.size == molecule_of.size
  require is_span(span.low, span.high, before, molecule_of, molecule, molecule_of.size)
  require 0 <= molecule < moves.size

  spec shift = moves[molecule] * before.box_length
  claim middle(after, molecule_of, molecule) == gathering.halfway(span.low, span.high) + shift

  prove every atom, its in molecule_of {
    if its == molecule { after.at(atom) == before.at(atom) + shift }
  }

  span_gives_middle(span.low + shift, span.high + shift, after, molecule_of, molecule)
}

spec fn has_middles(placed: gathering.Placed, axis: Axis, molecules: Molecules) -> Bool {
  placed.box_length == axis.box_length
    and placed.middles.size == molecules.count()
    and every molecule, its in placed.middles {
      its == middle(axis, molecules.molecule_of, molecule)
    }
}

spec fn remembers(previous: gathering.Placed?, last: Frame?, i: Int, molecules: Molecules) -> Bool {
  require 0 <= i < 3

  some(frame) = last else return previous is none
  previous is some(placed) and has_middles(placed, frame.axes[i], molecules)
}

// Whether a gatherer has gone from `before` to `after` by placing the molecules on this axis.
spec fn has_placed(before: Gatherer, after: Gatherer, axis: Axis, molecules: Molecules) -> Bool {
  after.mode == before.mode
    and after.previous is some(placed)
    and has_middles(placed, axis, molecules)
    and every molecule, its in placed.middles {
      if molecule == before.anchor or before.is_following_paths() {
        gathering.is_on_path(before.previous, molecule, its, axis.box_length)
      }
    }
}
