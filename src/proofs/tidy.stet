// Why what the gatherers and the ties ask for is true of the frame that's returned.
part of tidy

// Whether each atom is moved by its molecule's number of box lengths.
spec fn is_moved(before: Axis, after: Axis, molecule_of: [u32], moves: [Int]) -> Bool {
  after.box_length == before.box_length and every atom, coordinate in before.coordinates {
    molecule_of.get(atom) is some(molecule)
      and moves.get(molecule) is some(boxes)
      and after.at(atom) == coordinate + boxes * before.box_length
  }
}

// Whether a molecule has an atom at each end, and none outside them among the first `count`.
spec fn is_span(
  low: Int,
  high: Int,
  axis: Axis,
  molecule_of: [u32],
  molecule: Int,
  count: Int,
) -> Bool {
  low <= high
    and (any atom, its in molecule_of { its == molecule and axis.at(atom) == low })
    and (any atom, its in molecule_of { its == molecule and axis.at(atom) == high })
    and every atom, its in molecule_of {
      if atom < count and its == molecule { low <= axis.at(atom) <= high }
    }
}

proof fn span_gives_middle(low: Int, high: Int, axis: Axis, molecule_of: [u32], molecule: Int) {
  require is_span(low, high, axis, molecule_of, molecule, molecule_of.size)
  claim middle(axis, molecule_of, molecule) == gathering.halfway(low, high)

  atoms = range_list(0, molecule_of.size)
    .filter(atom => molecule_of.get(atom) is some(its) and its == molecule)
  own = atoms.map(atom => axis.at(atom))
  prove every each in own { low <= each <= high }
}

proof fn middle_moves(
  before: Axis,
  after: Axis,
  molecule_of: [u32],
  moves: [Int],
  molecule: Int,
  span: Span,
) {
  require is_moved(before, after, molecule_of, moves), before.coordinates.size == molecule_of.size
  require is_span(span.low, span.high, before, molecule_of, molecule, molecule_of.size)
  require 0 <= molecule < moves.size

  spec shift = moves[molecule] * before.box_length
  claim middle(after, molecule_of, molecule) == gathering.halfway(span.low, span.high) + shift

  span_gives_middle(span.low + shift, span.high + shift, after, molecule_of, molecule)
}

spec fn has_middles(waypoints: gathering.Waypoints, axis: Axis, molecules: Molecules) -> Bool {
  waypoints.box_length == axis.box_length
    and waypoints.middles.size == molecules.count()
    and every molecule, its in waypoints.middles {
      its == middle(axis, molecules.molecule_of, molecule)
    }
}

spec fn remembers(
  previous: gathering.Waypoints?,
  last: Frame?,
  i: Int,
  molecules: Molecules,
) -> Bool {
  require 0 <= i < 3

  some(frame) = last else return previous is none
  previous is some(waypoints) and has_middles(waypoints, frame.axes[i], molecules)
}

// Whether a gatherer has gone from `before` to `after` by placing the molecules on this axis.
spec fn has_placed(
  before: Gatherer,
  after: Gatherer,
  kind: FrameKind,
  axis: Axis,
  molecules: Molecules,
) -> Bool {
  after.previous is some(waypoints)
    and has_middles(waypoints, axis, molecules)
    and every molecule, its in waypoints.middles {
      if molecule == before.anchor or kind.follows_every_path {
        gathering.is_on_path(before.previous, molecule, its, axis.box_length)
      }
    }
}

// Whether `axis` is axis `i` of a frame of whole molecules, moved so as to keep their touches.
spec fn is_rebuilt(whole: Frame, i: Int, axis: Axis, molecules: Molecules) -> Bool {
  0 <= i < 3 and any moves: List<Int> { rebuilds(moves, whole, i, axis, molecules) }
}

spec fn rebuilds(moves: [Int], whole: Frame, i: Int, axis: Axis, molecules: Molecules) -> Bool {
  0 <= i < 3
    and moves.size == molecules.count()
    and is_moved(whole.axes[i], axis, molecules.molecule_of, moves)
    and complexes.align_required_touches(moves, whole, molecules, i)
}

// The moves that were made along each axis.
spec data Moves { axes: [List<Int>; 3] }

spec fn Moves.of(self, molecule: Int, i: Int) -> Int {
  require 0 <= i < 3

  @axes[i].get(molecule) else 0
}

spec fn Moves.lead(self, before: Frame, after: Frame, molecules: Molecules) -> Bool {
  molecules.is_numbered()
    and before.has_atoms(molecules.molecule_of.size)
    and every i in 0..3 { rebuilds(@axes[i], before, i, after.axes[i], molecules) }
}

// The same two images of a pair's atoms, after their molecules have been moved, or with a `sign` of
// -1, before.
spec fn Moves.carry(self, pair: Pair, molecule_of: [u32], sign: Int) -> Pair {
  one = molecule_of.get(pair.one) else 0
  other = molecule_of.get(pair.other) else 0
  boxes = [
    pair.boxes[0] + sign * (@of(one, 0) - @of(other, 0)),
    pair.boxes[1] + sign * (@of(one, 1) - @of(other, 1)),
    pair.boxes[2] + sign * (@of(one, 2) - @of(other, 2)),
  ]
  Pair { one: pair.one, other: pair.other, boxes }
}

proof fn moves_keep_separations(
  moves: Moves,
  before: Frame,
  after: Frame,
  molecules: Molecules,
  pair: Pair,
) {
  require moves.lead(before, after, molecules)

  spec carried = moves.carry(pair, molecules.molecule_of, 1)
  claim pair.touches(before, molecules.molecule_of) == carried.touches(after, molecules.molecule_of)
}

// Makes these moves, and then those of the placement.
spec fn Moves.then(self, placement: Placement) -> Placement {
  claim every molecule in 0..placement.moves.size {
    result.has(molecule) == placement.has(molecule)
  }

  claim result.moves.size == placement.moves.size
  claim every molecule in 0..placement.moves.size {
    every i in 0..3 {
      if placement.has(molecule) {
        result.boxes(molecule, i) == @of(molecule, i) + placement.boxes(molecule, i)
      }
    }
  }

  Placement {
    moves: range_list(0, placement.moves.size).map(molecule => @then_one(placement, molecule)),
  }
}

spec fn Moves.then_one(self, placement: Placement, molecule: Int) -> complexes.Move? {
  if not placement.has(molecule) { return none }
  complexes.Move {
    x: @of(molecule, 0) + placement.boxes(molecule, 0),
    y: @of(molecule, 1) + placement.boxes(molecule, 1),
    z: @of(molecule, 2) + placement.boxes(molecule, 2),
  }
}

// No moves can make a complex stop going around the box.
proof fn moves_cannot_unwind(
  moves: Moves,
  before: Frame,
  after: Frame,
  molecules: Molecules,
  among: Among,
  molecule: Int,
) {
  require moves.lead(before, after, molecules), not goes_around(after, molecules, among, molecule)
  claim not goes_around(before, molecules, among, molecule)

  molecule_of = molecules.molecule_of
  prove every placement: Placement {
    if placement.has(molecule) and placement.keeps_every_touch(after, molecules, among) {
      not goes_around(before, molecules, among, molecule)
    }
  } by {
    both = moves.then(placement)
    prove every pair: Pair {
      if among.counts(pair, before, molecules) {
        both.keeps(molecule_of[pair.one], molecule_of[pair.other], pair.boxes)
      }
    } by {
      moves_keep_separations(moves, before, after, molecules, pair)
    }
  }
}

// Nor can they give a small molecule a host.
proof fn moves_keep_hosts(
  moves: Moves,
  before: Frame,
  after: Frame,
  molecules: Molecules,
  pair: Pair,
) {
  require moves.lead(before, after, molecules), is_with_host(pair, after, molecules)

  spec earlier = moves.carry(pair, molecules.molecule_of, -1)
  claim is_with_host(earlier, before, molecules)

  molecule_of = molecules.molecule_of
  moves_keep_separations(moves, before, after, molecules, earlier)

  // Each rival that it had before is still one afterward.
  prove every rival: Pair {
    if rival.touches(before, molecule_of) {
      moves.carry(rival, molecule_of, 1).touches(after, molecule_of)
    }
  }
}

proof fn moved_frame_is_touching(moves: Moves, before: Frame, after: Frame, molecules: Molecules) {
  require moves.lead(before, after, molecules)
  claim is_written_touching(after, molecules)

  molecule_of = molecules.molecule_of
  prove every pair: Pair {
    if must_keep(pair, after, molecules) {
      every i in 0..3 { pair.boxes[i] == 0 }
    }
  } by {
    earlier = moves.carry(pair, molecule_of, -1)
    moves_keep_separations(moves, before, after, molecules, earlier)
    if is_with_host(pair, after, molecules) {
      moves_keep_hosts(moves, before, after, molecules, pair)
    }

    prove every among: Among {
      if not goes_around(after, molecules, among, molecule_of[pair.one]) {
        not goes_around(before, molecules, among, molecule_of[pair.one])
      }
    } by {
      moves_cannot_unwind(moves, before, after, molecules, among, molecule_of[pair.one])
    }

    prove must_keep(earlier, before, molecules)
  }
}

// So a touch is given up exactly when a complex goes around the box.
proof fn only_loops_lose_touches(moves: Moves, before: Frame, after: Frame, molecules: Molecules) {
  require moves.lead(before, after, molecules)
  claim has_around_box_loss(after, molecules.molecule_of) == any_goes_around(before, molecules)

  molecule_of = molecules.molecule_of
  if any_goes_around(before, molecules) {
    prove every molecule in molecule_of {
      if not has_around_box_loss(after, molecule_of) {
        not goes_around(before, molecules, :any_size, molecule)
      }
    } by {
      complexes.touching_frame_does_not_go_around(after, molecules, :any_size, molecule)
      moves_cannot_unwind(moves, before, after, molecules, :any_size, molecule)
    }
  } else {
    prove every pair: Pair {
      if pair.touches(after, molecule_of) { pair.boxes == [0, 0, 0] }
    } by {
      earlier = moves.carry(pair, molecule_of, -1)
      moves_keep_separations(moves, before, after, molecules, earlier)
      prove must_keep(earlier, before, molecules)
    }
  }
}

spec fn is_rebuilt_well(whole: Frame, frame: Frame, molecules: Molecules) -> Bool {
  is_written_touching(frame, molecules)
    and has_around_box_loss(frame, molecules.molecule_of) == any_goes_around(whole, molecules)
}

proof fn rebuilt_frame_is_touching(whole: Frame, frame: Frame, molecules: Molecules) {
  require molecules.is_numbered(), whole.has_atoms(molecules.molecule_of.size)
  require every i in 0..3 { is_rebuilt(whole, i, frame.axes[i], molecules) }
  claim is_rebuilt_well(whole, frame, molecules)

  prove every x: List<Int> {
    every y: List<Int> {
      every z: List<Int> {
        if rebuilds(x, whole, 0, frame.axes[0], molecules)
            and rebuilds(y, whole, 1, frame.axes[1], molecules)
            and rebuilds(z, whole, 2, frame.axes[2], molecules) {
          is_rebuilt_well(whole, frame, molecules)
        }
      }
    }
  } by {
    moves = Moves { axes: [x, y, z] }
    moved_frame_is_touching(moves, whole, frame, molecules)
    only_loops_lose_touches(moves, whole, frame, molecules)
  }
}
