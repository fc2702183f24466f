// Why the ties keep every touch that has to be kept. A tree that doesn't go around the box keeps
// all of the touches that it has heard, and one that does has no placement that keeps them.
part of complexes

// ## The forest

// A molecule's leader, and how much more than that it's moved.
spec data Offset { leader: Int, boxes: [Int; 3] }

spec fn Offset.alone(molecule: Int) -> Offset { Offset { leader: molecule, boxes: [0, 0, 0] } }

spec fn Offset.plus(self, leader: Int, boxes: [Int; 3]) -> Offset {
  Offset { leader, boxes: [@boxes[0] + boxes[0], @boxes[1] + boxes[1], @boxes[2] + boxes[2]] }
}

// Whether it has the same leader as `one`, and is moved by `boxes` more.
spec fn Offset.is_at(self, one: Offset, boxes: [Int]) -> Bool {
  @leader == one.leader and every i in 0..3 { boxes.get(i) == @boxes[i] - one.boxes[i] }
}

spec fn Tie.is_at(self, offset: Offset) -> Bool {
  @leader == offset.leader and every i in 0..3 { @boxes[i] == offset.boxes[i] }
}

spec fn Forest.is_valid(self) -> Bool {
  @nodes.size == @sizes.size == @goes_around.size == @offsets.size
    and (every molecule, node in @nodes {
      node.parent < @nodes.size
        and @offsets[molecule].is_at(@offsets[node.parent], node.boxes)
        and (node.parent == molecule) == (@offsets[molecule].leader == molecule)
        and @ranks_with(node.parent, molecule)
    })
    and every molecule, offset in @offsets {
      0 <= offset.leader < @nodes.size
        and @offsets[offset.leader] == Offset.alone(offset.leader)
        and @ranks_with(offset.leader, molecule)
    }
}

// Whether `one` is `other`, or outranks it.
spec fn Forest.ranks_with(self, one: Int, other: Int) -> Bool {
  @sizes.get(one) is some(size)
    and @sizes.get(other) is some(its_size)
    and (size > its_size or (size == its_size and one <= other))
}

spec fn Forest.leader(self, molecule: Int) -> Int { @offsets.get(molecule)?.leader else -1 }

spec fn Forest.is_around(self, molecule: Int) -> Bool {
  @goes_around.get(@leader(molecule)) == true
}

// Whether the two are in one tree, which goes around the box or moves `other` by `boxes` more.
spec fn Forest.keeps(self, one: Int, other: Int, boxes: [Int]) -> Bool {
  0 <= one < @offsets.size
    and 0 <= other < @offsets.size
    and @leader(one) == @leader(other)
    and (@is_around(one) or @offsets[other].is_at(@offsets[one], boxes))
}

spec fn Forest.allows(self, placement: Placement) -> Bool {
  (every molecule, offset in @offsets { placement.keeps(offset.leader, molecule, offset.boxes) })
    and every molecule, is_around in @goes_around {
      if is_around { not placement.has(molecule) }
    }
}

// Whether it's the forest `before`, with perhaps some shorter paths.
spec fn Forest.is_shortened(self, before: Forest) -> Bool {
  @sizes == before.sizes and @offsets == before.offsets and @goes_around == before.goes_around
}

// Whether it's the forest `before`, with one more touch.
spec fn Forest.has_joined(self, before: Forest, one: Int, other: Int, boxes: [Int; 3]) -> Bool {
  @sizes == before.sizes
    and @keeps(one, other, boxes)
    and (every touch: Touch {
      if before.keeps(touch.one, touch.other, touch.boxes) {
        @keeps(touch.one, touch.other, touch.boxes)
      }
    })
    and (every molecule in 0..@sizes.size {
      was = before.leader(molecule)
      @leader(molecule) == was
        or (was == before.leader(one) and @leader(molecule) == before.leader(other))
        or (was == before.leader(other) and @leader(molecule) == before.leader(one))
    })
    and every placement: Placement {
      if before.allows(placement) and placement.keeps(one, other, boxes) { @allows(placement) }
    }
}

// Where a molecule is tied, which is nowhere if its tree goes around the box.
spec fn Forest.tied_offset(self, molecule: Int) -> Offset {
  if @is_around(molecule) {
    Offset.alone(molecule)
  } else {
    @offsets.get(molecule) else Offset.alone(molecule)
  }
}

// ## The guests

spec fn links(touch: Touch, a: Int, b: Int) -> Bool {
  (touch.one == a and touch.other == b) or (touch.one == b and touch.other == a)
}

// How much more a touch moves one of its two molecules than the other.
spec fn boxes_for(touch: Touch, molecule: Int, i: Int) -> Int {
  require 0 <= i < 3

  if molecule == touch.other { touch.boxes[i] } else { -touch.boxes[i] }
}

spec fn Joiner.is_member(self, molecule: Int) -> Bool { @is_guest.get(molecule) == false }

spec fn Joiner.is_between_members(self, touch: Touch) -> Bool {
  @is_member(touch.one) and @is_member(touch.other)
}

// Whether the guest has a host that's at least as good as this molecule.
spec fn Joiner.has_considered(self, guest: u32, molecule: u32) -> Bool {
  if not @is_member(guest) and @is_member(molecule) {
    @hosts.get(guest) is some(host) and @forest.ranks_with(host.molecule, molecule)
  }
}

// Whether the touches show the guest on its host as `boxes` says, or if that's none, in two images.
spec fn Host.is_shown_by(self, guest: u32, touches: [Touch]) -> Bool {
  any touch in touches {
    links(touch, guest, @molecule)
      and if @boxes is some(boxes) {
        every i in 0..3 { boxes[i] == boxes_for(touch, guest, i) }
      } else {
        any second in touches {
          links(second, guest, @molecule)
            and any i in 0..3 { boxes_for(second, guest, i) != boxes_for(touch, guest, i) }
        }
      }
  }
}

spec fn Joiner.offset(self, molecule: u32) -> Offset {
  if @hosts.get(molecule) is some(Host { molecule: host, boxes: some(boxes) }) {
    beside = @forest.tied_offset(host)
    beside.plus(beside.leader, boxes)
  } else {
    @forest.tied_offset(molecule)
  }
}

// ## What a search of the frame shows

spec fn Joiner.has_heard(self, frame: Frame, molecules: Molecules) -> Bool {
  molecule_of = molecules.molecule_of
  molecules.is_numbered()
    and @forest.sizes.size == molecules.count()
    and (every molecule, size in @forest.sizes { size == molecules.size_of(molecule) })
    and (every touch in @touches { touch.is_real(frame, molecule_of) })
    and every pair: Pair {
      if pair.touches(frame, molecule_of) and molecule_of[pair.other] < molecule_of[pair.one] {
        pair.is_shown_by(@touches, molecule_of)
      }
    }
}

spec fn Joiner.counts(self, pair: Pair, frame: Frame, molecule_of: [u32]) -> Bool {
  pair.touches(frame, molecule_of)
    and @is_member(molecule_of[pair.one])
    and @is_member(molecule_of[pair.other])
}

proof fn members_touch_is_kept(joiner: Joiner, frame: Frame, molecules: Molecules, pair: Pair) {
  spec molecule_of = molecules.molecule_of

  require joiner.has_heard(frame, molecules), joiner.counts(pair, frame, molecule_of)

  claim joiner.forest.keeps(molecule_of[pair.one], molecule_of[pair.other], pair.boxes)

  touches.touching_is_mutual(pair, frame, molecule_of)
}

proof fn placement_is_allowed(
  joiner: Joiner,
  frame: Frame,
  molecules: Molecules,
  placement: Placement,
) {
  spec molecule_of = molecules.molecule_of

  require joiner.has_heard(frame, molecules)
  require every pair: Pair {
    if joiner.counts(pair, frame, molecule_of) {
      placement.keeps(molecule_of[pair.one], molecule_of[pair.other], pair.boxes)
    }
  }

  claim joiner.forest.allows(placement)
}

proof fn host_is_found(joiner: Joiner, frame: Frame, molecules: Molecules, pair: Pair) {
  spec molecule_of = molecules.molecule_of

  require joiner.has_heard(frame, molecules),
    pair.touches(frame, molecule_of),
    is_with_host(pair, frame, molecules)
  require not joiner.is_member(molecule_of[pair.one]), joiner.is_member(molecule_of[pair.other])

  claim joiner.hosts.get(molecule_of[pair.one]) is some(host)
    and host.molecule == molecule_of[pair.other]
    and host.boxes is some(boxes)
    and every i in 0..3 { boxes[i] == -pair.boxes[i] }

  guest = molecule_of[pair.one]
  wanted = molecule_of[pair.other]
  touches.touching_is_mutual(pair, frame, molecule_of)
  prove any touch in joiner.touches { links(touch, guest, wanted) }
  host = joiner.hosts[guest]

  // Any touch of the guest with the host that was found is a rival to this pair.
  prove every touch in joiner.touches {
    every rival: Pair {
      if links(touch, guest, host.molecule)
          and rival.touches(frame, molecule_of)
          and touch.is_made_by(rival, molecule_of) {
        host.molecule == wanted and every i in 0..3 { boxes_for(touch, guest, i) == -pair.boxes[i] }
      }
    }
  } by {
    touches.touching_is_mutual(rival, frame, molecule_of)
  }
}

// ## The two searches

// Whether its guests are just the small molecules that the `first` search found going around.
spec fn Joiner.follows(self, first: Joiner, frame: Frame, molecules: Molecules) -> Bool {
  first.has_heard(frame, molecules)
    and @has_heard(frame, molecules)
    and every molecule in 0..molecules.count() {
      first.is_member(molecule)
        and @is_guest[molecule]
          == (first.forest.is_around(molecule) and not molecules.is_large(molecule))
    }
}

// Places the trees that don't go around the box, and leaves the other molecules to `rest`.
spec fn Forest.placement(self, rest: Placement) -> Placement {
  claim every molecule, offset in @offsets {
    if @is_around(molecule) {
      result.has(molecule) == rest.has(molecule)
        and every i in 0..3 { result.boxes(molecule, i) == rest.boxes(molecule, i) }
    } else {
      result.has(molecule) and every i in 0..3 { result.boxes(molecule, i) == offset.boxes[i] }
    }
  }

  Placement { moves: range_list(0, @offsets.size).map(molecule => @move_of(molecule, rest)) }
}

spec fn Forest.move_of(self, molecule: Int, rest: Placement) -> Move? {
  if @is_around(molecule) { return rest.moves.get(molecule) else none }
  offset = @offsets.get(molecule) else return none
  Move { x: offset.boxes[0], y: offset.boxes[1], z: offset.boxes[2] }
}

// The second search only goes around the box where the first did, and the large molecules alone do.
proof fn large_placement_suffices(
  first: Joiner,
  last: Joiner,
  frame: Frame,
  molecules: Molecules,
  large: Placement,
  molecule: Int,
) {
  require last.follows(first, frame, molecules), large.keeps_every_touch(frame, molecules, :large)
  require 0 <= molecule < molecules.count(),
    large.has(molecule) or not first.forest.is_around(molecule)
  claim not last.forest.is_around(molecule)

  molecule_of = molecules.molecule_of
  both = first.forest.placement(large)
  prove every pair: Pair {
    if last.counts(pair, frame, molecule_of) {
      both.keeps(molecule_of[pair.one], molecule_of[pair.other], pair.boxes)
    }
  } by {
    members_touch_is_kept(first, frame, molecules, pair)
  }

  placement_is_allowed(last, frame, molecules, both)
}

// The first search finds a loop only if there is one.
proof fn loop_is_real(first: Joiner, frame: Frame, molecules: Molecules, molecule: Int) {
  require first.has_heard(frame, molecules)
  require first.forest.is_around(molecule) or first.forest.goes_around.get(molecule) == true
  claim goes_around(frame, molecules, :any_size, molecule)

  // No placement that the forest allows has a molecule that's in a loop.
  prove every placement: Placement {
    if placement.keeps_every_touch(frame, molecules, :any_size) { not placement.has(molecule) }
  } by {
    // It allows any that keeps the touches.
    placement_is_allowed(first, frame, molecules, placement)
  }
}

proof fn every_loop_is_found(first: Joiner, frame: Frame, molecules: Molecules) {
  require first.has_heard(frame, molecules)
  require every molecule in 0..molecules.count() { first.is_member(molecule) }
  claim first.forest.goes_around.has(true) == any_goes_around(frame, molecules)

  molecule_of = molecules.molecule_of
  if first.forest.goes_around.find(true) is some(molecule) {
    loop_is_real(first, frame, molecules, molecule)
  } else {
    placement = first.forest.placement(Placement { moves: [] })
    prove every pair: Pair {
      if pair.touches(frame, molecule_of) {
        placement.keeps(molecule_of[pair.one], molecule_of[pair.other], pair.boxes)
      }
    } by {
      members_touch_is_kept(first, frame, molecules, pair)
    }
  }
}

proof fn offsets_keep_touch(
  first: Joiner,
  last: Joiner,
  frame: Frame,
  molecules: Molecules,
  pair: Pair,
) {
  spec molecule_of = molecules.molecule_of

  require last.follows(first, frame, molecules), pair.touches(frame, molecule_of)
  require must_keep(pair, frame, molecules) or not first.forest.is_around(molecule_of[pair.one])

  claim last.offset(molecule_of[pair.other]).is_at(last.offset(molecule_of[pair.one]), pair.boxes)

  one = molecule_of[pair.one]
  members_touch_is_kept(first, frame, molecules, pair)
  if not first.forest.is_around(one) {
    large_placement_suffices(first, last, frame, molecules, Placement { moves: [] }, one)
    members_touch_is_kept(last, frame, molecules, pair)
  } else if is_with_host(pair, frame, molecules) {
    host_is_found(last, frame, molecules, pair)
  } else {
    loop_is_real(first, frame, molecules, one)
    members_touch_is_kept(last, frame, molecules, pair)
    prove every large: Placement {
      if large.has(one) and large.keeps_every_touch(frame, molecules, :large) {
        not last.forest.is_around(one)
      }
    } by {
      large_placement_suffices(first, last, frame, molecules, large, one)
    }
  }
}

// ## The ties

spec fn Joiner.is_shortened(self, before: Joiner) -> Bool {
  @forest.is_shortened(before.forest) and identical(@hosts, before.hosts)
}

// Whether these are the ties of the first `count` molecules.
spec fn Joiner.has_ties(self, ties: [Tie], count: Int) -> Bool {
  (every j in 0..ties.size {
    every i in 0..j { ties[i].molecule < ties[j].molecule }
  })
    and (every tie in ties {
      tie.molecule < count and tie.molecule != tie.leader and tie.is_at(@offset(tie.molecule))
    })
    and every molecule: u32 {
      if molecule < count and @offset(molecule).leader != molecule {
        any tie in ties { tie.molecule == molecule }
      }
    }
}

proof fn leader_is_free(joiner: Joiner, molecule: u32, leader: u32) {
  require molecule < joiner.is_guest.size, joiner.offset(molecule).leader == leader
  claim joiner.offset(leader) == Offset.alone(leader)
}

proof fn ties_align_touches(
  first: Joiner,
  last: Joiner,
  ties: [Tie],
  frame: Frame,
  molecules: Molecules,
  moves: [Int],
  i: Int,
) {
  require last.follows(first, frame, molecules), last.has_ties(ties, molecules.count())
  require moves.size == molecules.count(), keep_ties(moves, ties, i)
  claim align_required_touches(moves, frame, molecules, i)

  molecule_of = molecules.molecule_of
  prove every molecule in molecule_of {
    offset = last.offset(molecule)
    0 <= offset.leader < moves.size and moves[molecule] == moves[offset.leader] + offset.boxes[i]
  }

  prove every pair: Pair {
    if pair.touches(frame, molecule_of) and must_keep(pair, frame, molecules) {
      moves[molecule_of[pair.other]] == moves[molecule_of[pair.one]] + pair.boxes[i]
    }
  } by {
    offsets_keep_touch(first, last, frame, molecules, pair)
  }
}
