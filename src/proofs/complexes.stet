// Why the forest's ties keep every touch that can be kept. Each tree holds the molecules that have
// been heard to touch, and rules out no placement that keeps those touches.
part of complexes

spec fn Forest.is_valid(self) -> Bool {
  @nodes.size == @sizes.size == @goes_around.size == @leaders.size
    and (every molecule, node in @nodes {
      node.parent < @nodes.size
        and @leaders[node.parent] == @leaders[molecule]
        and (node.parent == molecule) == (@leaders[molecule] == molecule)
        and @ranks_with(node.parent, molecule)
    })
    and every molecule, leader in @leaders {
      0 <= leader < @nodes.size and @leaders[leader] == leader and @ranks_with(leader, molecule)
    }
}

// Whether `one` is `other`, or outranks it.
spec fn Forest.ranks_with(self, one: Int, other: Int) -> Bool {
  @sizes.get(one) is some(size)
    and @sizes.get(other) is some(its_size)
    and (size > its_size or (size == its_size and one <= other))
}

spec fn Forest.are_joined(self, one: Int, other: Int) -> Bool {
  0 <= one < @leaders.size and 0 <= other < @leaders.size and @leaders[one] == @leaders[other]
}

spec fn Forest.allows(self, placement: Placement) -> Bool {
  (every molecule, node in @nodes { placement.keeps(node.parent, molecule, node.boxes) })
    and every molecule, is_around in @goes_around {
      if is_around { not placement.has(molecule) }
    }
}

// Whether it's the forest `before`, with perhaps some shorter paths.
spec fn Forest.is_shortened(self, before: Forest) -> Bool {
  @sizes == before.sizes
    and @leaders == before.leaders
    and @goes_around == before.goes_around
    and every placement: Placement {
      if before.allows(placement) { @allows(placement) }
    }
}

// Whether it's the forest `before`, with one more touch.
spec fn Forest.has_joined(self, before: Forest, one: Int, other: Int, boxes: [Int; 3]) -> Bool {
  @sizes == before.sizes
    and @are_joined(one, other)
    and (every a in 0..@sizes.size {
      every b in 0..@sizes.size {
        if before.are_joined(a, b) { @are_joined(a, b) }
      }
    })
    and every placement: Placement {
      if before.allows(placement) and placement.keeps(one, other, boxes) { @allows(placement) }
    }
}

spec fn Forest.has_tie(self, tie: Tie) -> Bool {
  @leaders.get(tie.molecule) == tie.leader and every placement: Placement {
    if @allows(placement) { placement.keeps(tie.leader, tie.molecule, tie.boxes) }
  }
}

// Whether these are the ties of the first `count` molecules.
spec fn Forest.has_ties(self, ties: [Tie], count: Int) -> Bool {
  (every j in 0..ties.size {
    every i in 0..j { ties[i].molecule < ties[j].molecule }
  })
    and (every tie in ties {
      tie.molecule < count and tie.molecule != tie.leader and @has_tie(tie)
    })
    and every molecule, leader in @leaders {
      if molecule < count and leader != molecule {
        (any tie in ties { tie.molecule == molecule }) or every placement: Placement {
          if @allows(placement) { not placement.has(molecule) }
        }
      }
    }
}

spec fn Forest.is_of(self, frame: Frame, molecules: Molecules) -> Bool {
  molecule_of = molecules.molecule_of
  (every pair: Pair {
    if pair.touches(frame, molecule_of) {
      @are_joined(molecule_of[pair.one], molecule_of[pair.other])
    }
  })
    and every placement: Placement {
      if placement.keeps_touches(frame, molecules, :any_size) { @allows(placement) }
    }
}

proof fn heard_touches_suffice(joiner: Joiner, frame: Frame, molecules: Molecules) {
  spec molecule_of = molecules.molecule_of

  require every touch in joiner.touches { touch.is_real(frame, molecule_of) }
  require every pair: Pair {
    if pair.touches(frame, molecule_of) and molecule_of[pair.other] < molecule_of[pair.one] {
      any touch in joiner.touches { touch.joins(pair, molecule_of) }
    }
  }

  claim joiner.forest.is_of(frame, molecules)

  prove every pair: Pair {
    if pair.touches(frame, molecule_of) {
      joiner.forest.are_joined(molecule_of[pair.one], molecule_of[pair.other])
    }
  } by {
    touches.touching_is_mutual(pair, frame, molecule_of)
  }
}

// Moves that keep to the ties agree with any placement that the forest allows.
proof fn moves_agree(
  forest: Forest,
  ties: [Tie],
  moves: [Int],
  i: Int,
  placement: Placement,
  molecule: Int,
) {
  require forest.has_ties(ties, forest.leaders.size), keep_ties(moves, ties, i)
  require forest.allows(placement),
    placement.has(molecule),
    0 <= molecule < moves.size == forest.leaders.size

  spec leader = forest.leaders[molecule]
  claim moves[molecule] - moves[leader] == placement.boxes(molecule, i) - placement.boxes(leader, i)
}

proof fn ties_keep_touches(
  forest: Forest,
  ties: [Tie],
  frame: Frame,
  molecules: Molecules,
  moves: [Int],
  i: Int,
) {
  require forest.is_of(frame, molecules), forest.has_ties(ties, forest.leaders.size)
  require moves.size == forest.leaders.size, keep_ties(moves, ties, i)
  claim keep_touches(moves, frame, molecules, i)

  molecule_of = molecules.molecule_of
  prove every pair: Pair {
    every placement: Placement {
      if pair.touches(frame, molecule_of)
          and placement.has(molecule_of[pair.one])
          and placement.keeps_touches(frame, molecules, :any_size) {
        moves.get(molecule_of[pair.one]) is some(one)
          and moves.get(molecule_of[pair.other]) == one + pair.boxes[i]
      }
    }
  } by {
    // The two have the same leader, and this one is where the placement puts it from there.
    moves_agree(forest, ties, moves, i, placement, molecule_of[pair.one])

    // The same goes for the other one.
    moves_agree(forest, ties, moves, i, placement, molecule_of[pair.other])
  }
}
