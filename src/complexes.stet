// Finds the complexes in a frame, and how their molecules fit together. A complex is a set of
// molecules that touch, directly or through others. Its *leader* is its largest molecule, or the
// first of those that are equally large.
import ./frame { Frame }
import ./molecules { Molecules }
import ./touches { Listener, Touch }

// To keep its touches, a molecule has to be moved by `boxes` more box lengths than its leader is.
pub data Tie { molecule: u32, leader: u32, boxes: [Int; 3] }

// Returns a tie for each molecule of a complex but its leader. A complex whose touches go right
// around the box gets none, since no moves can keep them all. The molecules have to be whole.
pub fn find_ties(frame: Frame, molecules: Molecules) -> List<Tie> {
  if molecules.count() == 1 { return [] }  // This saves a search that can't find anything.

  var forest = Forest.new(molecules.sizes())
  touches.report_touches(frame, molecules.molecule_of, edit forest)

  var ties = List<Tie>()
  for molecule in 0..molecules.count() {
    tie = forest.tie_to_leader(u32(molecule))
    if tie.leader != molecule and not forest.goes_around[tie.leader] { ties.push(tie) }
  }

  ties
}

// A union-find forest, with a tree for each complex so far and its leader at the root.
type Forest {
  nodes: List<Node>,
  sizes: List<Int>,

  // For a leader, whether its complex's touches go right around the box.
  goes_around: List<Bool>,
  touches: ProofOnly<List<Touch>> = proof_only([]),
}

Forest is Listener {
  spec fn heard(self) -> [Touch] { @touches }

  fn hear(edit self, touch: Touch) {
    @add(touch)
    @touches = proof_only(@touches + [touch])
  }
}

// A molecule is moved by `boxes` more than its parent. A root is its own parent.
data Node { parent: u32, boxes: [Int; 3] = [0; 3] }

fn plus(a: [Int; 3], b: [Int; 3]) -> [Int; 3] { [a[0] + b[0], a[1] + b[1], a[2] + b[2]] }
fn minus(a: [Int; 3], b: [Int; 3]) -> [Int; 3] { [a[0] - b[0], a[1] - b[1], a[2] - b[2]] }

fn Forest.new(take sizes: List<Int>) -> Forest {
  nodes = List.filled_by(sizes.size, molecule => Node { parent: u32(molecule) })
  Forest { nodes, goes_around: List.filled(sizes.size, false), sizes }
}

// It halves the path as it climbs, so that a long chain of molecules stays quick.
fn Forest.tie_to_leader(edit self, molecule: u32) -> Tie {
  var at = molecule, boxes = [0; 3]
  while @nodes[at].parent != at {
    above = @nodes[@nodes[at].parent]
    shortcut = Node { parent: above.parent, boxes: plus(@nodes[at].boxes, above.boxes) }
    @nodes[at] = shortcut
    boxes = plus(boxes, shortcut.boxes)
    at = shortcut.parent
  }

  Tie { molecule, leader: at, boxes }
}

fn Forest.add(edit self, touch: Touch) {
  one = @tie_to_leader(touch.one)
  other = @tie_to_leader(touch.other)

  // How much more this touch needs the other's leader to be moved than the one's.
  boxes = minus(plus(one.boxes, touch.boxes), other.boxes)
  if one.leader == other.leader {
    if boxes != [0; 3] { @goes_around[one.leader] = true }
  } else if @outranks(one.leader, other.leader) {
    @attach(other.leader, one.leader, boxes)
  } else {
    @attach(one.leader, other.leader, minus([0; 3], boxes))
  }
}

fn Forest.outranks(self, one: u32, other: u32) -> Bool {
  @sizes[one] > @sizes[other] or (@sizes[one] == @sizes[other] and one < other)
}

fn Forest.attach(edit self, root: u32, parent: u32, boxes: [Int; 3]) {
  @nodes[root] = Node { parent, boxes }
  if @goes_around[root] { @goes_around[parent] = true }
}
