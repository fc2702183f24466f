// Finds the complexes in a frame, and how their molecules fit together. A complex is a set of
// molecules that touch, directly or through others. Its *leader* is its largest molecule, or the
// first of those that are equally large.
//
// If a complex goes right around the box, no moves can keep all of its touches, so those of its
// small molecules give way. Each of them becomes a *guest*, which joins nothing together, and just
// follows its *host*: the largest of the large molecules that it touches.
import ./frame { Frame }
import ./molecules { Molecules, counts_as_large }
import ./touches { Listener, Pair, Touch }

part proofs/complexes

// To keep its touches, a molecule has to be moved by `boxes` more box lengths than its leader is.
pub data Tie { molecule: u32, leader: u32, boxes: [Int; 3] }

// A tie for each molecule that isn't just to be gathered, and whether any complex goes around the
// box.
pub data Fit { ties: List<Tie> = [], is_any_around: Bool = false }

// A move, in box lengths, for each of some of the molecules.
pub spec data Placement { moves: List<Move?> }
pub spec data Move { x: Int, y: Int, z: Int }

pub spec fn Placement.has(self, molecule: Int) -> Bool { @moves.get(molecule) is some(some(_)) }

pub spec fn Placement.boxes(self, molecule: Int, i: Int) -> Int {
  some(some(move)) = @moves.get(molecule) else return 0
  if i == 0 { move.x } else if i == 1 { move.y } else { move.z }
}

// Whether it has neither molecule, or else has both and moves `other` by `boxes` more than `one`.
pub spec fn Placement.keeps(self, one: Int, other: Int, boxes: [Int]) -> Bool {
  @has(one) == @has(other)
    and if @has(one) {
      every i in 0..3 { boxes.get(i) == @boxes(other, i) - @boxes(one, i) }
    }
}

// Which molecules' touches with each other are counted.
pub spec type Among = any_size | large

pub spec fn Among.counts(self, pair: Pair, frame: Frame, molecules: Molecules) -> Bool {
  pair.touches(frame, molecules.molecule_of)
    and if self == :large {
      molecules.is_large(molecules.molecule_of[pair.one])
        and molecules.is_large(molecules.molecule_of[pair.other])
    }
}

pub spec fn Placement.keeps_every_touch(
  self,
  frame: Frame,
  molecules: Molecules,
  among: Among,
) -> Bool {
  every pair: Pair {
    if among.counts(pair, frame, molecules) {
      @keeps(molecules.molecule_of[pair.one], molecules.molecule_of[pair.other], pair.boxes)
    }
  }
}

// A molecule's complex goes right around the box if there's no way to place it with all its
// touches.
pub spec fn goes_around(frame: Frame, molecules: Molecules, among: Among, molecule: Int) -> Bool {
  opaque
  not any placement: Placement {
    placement.has(molecule) and placement.keeps_every_touch(frame, molecules, among)
  }
}

pub spec fn any_goes_around(frame: Frame, molecules: Molecules) -> Bool {
  any molecule in molecules.molecule_of { goes_around(frame, molecules, :any_size, molecule) }
}

// If every touch in a frame is between the molecules just where they are, no complex goes around
// the box, since leaving them all unmoved keeps every touch.
pub proof fn touching_frame_does_not_go_around(
  frame: Frame,
  molecules: Molecules,
  among: Among,
  molecule: u32,
) {
  require every pair: Pair {
    if among.counts(pair, frame, molecules) { pair.boxes == [0, 0, 0] }
  }

  claim not goes_around(frame, molecules, among, molecule)

  unmoved = Placement { moves: range_list(0, 1 << 32).map(_ => some(Move { x: 0, y: 0, z: 0 })) }
  prove unmoved.has(molecule) and unmoved.keeps_every_touch(frame, molecules, among)
}

// Whether it's a touch of a small molecule with a large one, which is the largest that it touches,
// or the first of equals, and it touches no other image of that one.
pub spec fn is_with_host(pair: Pair, frame: Frame, molecules: Molecules) -> Bool {
  opaque
  molecule_of = molecules.molecule_of
  if not pair.touches(frame, molecule_of) { return false }
  small = molecule_of[pair.one]
  host = molecule_of[pair.other]
  not molecules.is_large(small) and molecules.is_large(host) and every rival: Pair {
    if rival.touches(frame, molecule_of) and molecule_of[rival.one] == small {
      other = molecule_of[rival.other]
      if other == host {
        every i in 0..3 { rival.boxes[i] == pair.boxes[i] }
      } else {
        molecules.size_of(other) < molecules.size_of(host)
          or (molecules.size_of(other) == molecules.size_of(host) and host < other)
      }
    }
  }
}

// Whether it's a touch that has to be there in the frame that's written.
pub spec fn must_keep(pair: Pair, frame: Frame, molecules: Molecules) -> Bool {
  is_with_host(pair, frame, molecules) or any among: Among {
    among.counts(pair, frame, molecules)
      and not goes_around(frame, molecules, among, molecules.molecule_of[pair.one])
  }
}

// Whether some moves along axis `i`, one for each molecule, keep to the ties.
pub spec fn keep_ties(moves: [Int], ties: [Tie], i: Int) -> Bool {
  0 <= i < 3 and every tie in ties {
    max(tie.molecule, tie.leader) < moves.size
      and moves[tie.molecule] == moves[tie.leader] + tie.boxes[i]
  }
}

// Whether they line up, along that axis, every touch that has to be kept.
pub spec fn align_required_touches(
  moves: [Int],
  frame: Frame,
  molecules: Molecules,
  i: Int,
) -> Bool {
  opaque
  0 <= i < 3 and every pair: Pair {
    if pair.touches(frame, molecules.molecule_of) and must_keep(pair, frame, molecules) {
      moves.get(molecules.molecule_of[pair.one]) is some(one)
        and moves.get(molecules.molecule_of[pair.other]) == one + pair.boxes[i]
    }
  }
}

// The molecules have to be whole.
pub fn find_ties(frame: Frame, molecules: Molecules) -> Fit {
  proved require molecules.is_numbered()

  // The ties can all be kept at once, and leave the largest molecule free.
  claim every j in 0..result.ties.size {
    every i in 0..j { result.ties[i].molecule < result.ties[j].molecule }
  }

  claim every tie in result.ties {
    every other in result.ties { other.molecule != tie.leader }
  }

  claim every tie in result.ties { not molecules.is_largest(tie.molecule) }

  claim every i in 0..3 {
    every moves: List<Int> {
      if moves.size == molecules.count() and keep_ties(moves, result.ties, i) {
        align_required_touches(moves, frame, molecules, i)
      }
    }
  }

  claim result.is_any_around == any_goes_around(frame, molecules)

  // This saves a search that can't find anything.
  if molecules.count() == 1 {
    proof touching_frame_does_not_go_around(frame, molecules, :any_size, 0)
    return Fit {}
  }

  var joiner = join(frame, molecules, List.filled(molecules.count(), false))
  spec first = joiner
  is_any_around = joiner.forest.goes_around.has(true)
  proof every_loop_is_found(first, frame, molecules)
  if is_any_around { joiner = join(frame, molecules, find_guests(joiner.forest)) }

  spec last = joiner
  prove last.follows(first, frame, molecules)

  var ties = List<Tie>()
  for molecule in 0..molecules.count() {
    invariant joiner.is_shortened(last) and last.has_ties(ties, molecule)

    tie = joiner.tie_of(u32(molecule))
    if tie.leader != molecule { ties.push(tie) }
  }

  prove every tie in ties { last.offset(tie.leader).leader == tie.leader } by {
    leader_is_free(last, tie.molecule, tie.leader)
  }

  prove every i in 0..3 {
    every moves: List<Int> {
      if moves.size == molecules.count() and keep_ties(moves, ties, i) {
        align_required_touches(moves, frame, molecules, i)
      }
    }
  } by {
    ties_align_touches(first, last, ties, frame, molecules, moves, i)
  }

  Fit { ties, is_any_around }
}

fn join(frame: Frame, molecules: Molecules, take is_guest: List<Bool>) -> Joiner {
  proved require molecules.is_numbered() and is_guest.size == molecules.count()
  claim result.has_heard(frame, molecules) and result.is_guest == old is_guest

  var joiner = Joiner { forest: Forest.new(molecules.sizes()), is_guest }
  touches.report_touches(frame, molecules.molecule_of, edit joiner)
  joiner
}

// Marks the small molecules of each complex that goes around the box.
fn find_guests(take forest: Forest) -> List<Bool> {
  claim result.size == (old forest).sizes.size
  claim every molecule, is_guest in result {
    sizes = (old forest).sizes
    is_guest
      == ((old forest).is_around(molecule) and any size in sizes { size > 10 * sizes[molecule] })
  }

  largest_size = forest.sizes.max() else panic("a complex has molecules")
  var is_guest = List<Bool>()
  for molecule in 0..forest.sizes.size {
    leader = forest.tie_to_leader(u32(molecule)).leader
    is_guest.push(
      forest.goes_around[leader] and not counts_as_large(forest.sizes[molecule], largest_size)
    )
  }

  is_guest
}

// Finds each guest's host, and adds the touches between the other molecules to a forest.
type Joiner {
  forest: Forest,
  is_guest: List<Bool>,
  hosts: Map<u32, Host> = Map(),
  touches: ProofOnly<List<Touch>> = proof_only([]),
}
  claim @is_guest.size == @forest.sizes.size

  // The forest has just the touches between members, which are the molecules that aren't guests.
  claim every touch in @touches {
    if @is_between_members(touch) { @forest.keeps(touch.one, touch.other, touch.boxes) }
  }
  claim every placement: Placement {
    if every touch in @touches {
      if @is_between_members(touch) { placement.keeps(touch.one, touch.other, touch.boxes) }
    } {
      @forest.allows(placement)
    }
  }
  claim every molecule in 0..@is_guest.size {
    if @is_member(molecule) {
      @is_member(@forest.leader(molecule))
    } else {
      @forest.leader(molecule) == molecule
    }
  }

  // A guest's host is the best of the members that it has touched.
  claim every touch in @touches {
    @has_considered(touch.one, touch.other) and @has_considered(touch.other, touch.one)
  }
  claim every guest, host in @hosts {
    not @is_member(guest) and @is_member(host.molecule) and host.is_shown_by(guest, @touches)
  }

// The guest has to be moved by `boxes` more than its host, which is none if it touches two images.
data Host { molecule: u32, boxes: [Int; 3]? }

Joiner is Listener {
  spec fn heard(self) -> [Touch] { @touches }

  fn hear(edit self, touch: Touch) {
    Touch { one, other, boxes } = touch
    match (@is_guest[one], @is_guest[other]) {
      (false, false) => @forest.add(touch)
      (false, true) => offer_host(edit @hosts, other, one, boxes, @forest)
      (true, false) => offer_host(edit @hosts, one, other, minus([0; 3], boxes), @forest)
      (true, true) => {}
    }

    @touches = proof_only(@touches + [touch])
  }
}

fn offer_host(
  edit hosts: Map<u32, Host>,
  guest: u32,
  molecule: u32,
  boxes: [Int; 3],
  forest: Forest,
) {
  edit host = hosts.get_or_insert(guest, Host { molecule, boxes })
  if forest.outranks(molecule, host.molecule) {
    host = Host { molecule, boxes }
  } else if molecule == host.molecule and host.boxes != boxes {
    host.boxes = none
  }
}

// A molecule that's just to be gathered is its own leader.
fn Joiner.tie_of(edit self, molecule: u32) -> Tie {
  claim @is_shortened(old self)
    and result.molecule == molecule
    and result.is_at((old self).offset(molecule))

  if @hosts.get(molecule) is some(Host { molecule: host, boxes: some(boxes) }) {
    tie = @forest.tie_of(host)
    Tie { molecule, leader: tie.leader, boxes: plus(tie.boxes, boxes) }
  } else {
    @forest.tie_of(molecule)
  }
}

// A union-find forest, with a tree for each complex so far and its leader at the root.
type Forest {
  nodes: List<Node>,
  sizes: List<Int>,

  // For a leader, whether its complex's touches go right around the box.
  goes_around: List<Bool>,

  // Each molecule's offset from its leader.
  offsets: ProofOnly<List<Offset>>,
}
  claim @is_valid()

// A molecule is moved by `boxes` more than its parent. A root is its own parent.
data Node { parent: u32, boxes: [Int; 3] = [0; 3] }

fn plus(a: [Int; 3], b: [Int; 3]) -> [Int; 3] { [a[0] + b[0], a[1] + b[1], a[2] + b[2]] }
fn minus(a: [Int; 3], b: [Int; 3]) -> [Int; 3] { [a[0] - b[0], a[1] - b[1], a[2] - b[2]] }

fn Forest.new(take sizes: List<Int>) -> Forest {
  claim result.sizes == old sizes and every placement: Placement { result.allows(placement) }
  claim every molecule in 0..result.sizes.size { result.leader(molecule) == molecule }

  nodes = List.filled_by(sizes.size, molecule => Node { parent: u32(molecule) })
  spec offsets = range_list(0, sizes.size).map(molecule => Offset.alone(molecule))
  Forest { nodes, goes_around: List.filled(sizes.size, false), sizes, offsets: proof_only(offsets) }
}

// It halves the path as it climbs, so that a long chain of molecules stays quick.
fn Forest.tie_to_leader(edit self, molecule: u32) -> Tie {
  require molecule < @nodes.size
  claim @is_shortened(old self) and result.is_at(@offsets[molecule]) and result.molecule == molecule

  var at = molecule, boxes = [0; 3]
  while @nodes[at].parent != at {
    invariant at < @nodes.size and @offsets[molecule].is_at(@offsets[at], boxes)

    above = @nodes[@nodes[at].parent]
    shortcut = Node { parent: above.parent, boxes: plus(@nodes[at].boxes, above.boxes) }
    @nodes[at] = shortcut
    boxes = plus(boxes, shortcut.boxes)
    at = shortcut.parent
  }

  Tie { molecule, leader: at, boxes }
}

// If its complex goes around the box, a molecule is its own leader.
fn Forest.tie_of(edit self, molecule: u32) -> Tie {
  tie = @tie_to_leader(molecule)
  if @goes_around[tie.leader] { Tie { molecule, leader: molecule, boxes: [0; 3] } } else { tie }
}

fn Forest.add(edit self, touch: Touch) {
  claim @has_joined(old self, touch.one, touch.other, touch.boxes)

  one = @tie_to_leader(touch.one)
  other = @tie_to_leader(touch.other)

  // How much more this touch needs the other's leader to be moved than the one's.
  boxes = minus(plus(one.boxes, touch.boxes), other.boxes)
  if one.leader == other.leader {
    if boxes != [0; 3] { @goes_around[one.leader] = true }
  } else if @outranks(one.leader, other.leader) {
    @attach(other.leader, one.leader, boxes)
  } else {
    @attach(one.leader, other.leader, minus([0; 3], boxes))
  }
}

fn Forest.outranks(self, one: u32, other: u32) -> Bool {
  @sizes[one] > @sizes[other] or (@sizes[one] == @sizes[other] and one < other)
}

fn Forest.attach(edit self, root: u32, parent: u32, boxes: [Int; 3]) {
  proved require @leader(root) == root and @leader(parent) == parent
  proved require @outranks(parent, root)
  claim @has_joined(old self, parent, root, boxes)

  @nodes[root] = Node { parent, boxes }
  @offsets = proof_only(
    @offsets.map(offset => if offset.leader == root { offset.plus(parent, boxes) } else { offset })
  )
  if @goes_around[root] { @goes_around[parent] = true }
}
