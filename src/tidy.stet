// Takes each frame through its stages: the molecules are made whole, their touches are found, and
// they're moved so as to stay together from frame to frame.
import ./complexes {
  Among, Fit, Placement, Tie, any_goes_around, goes_around, is_with_host, must_keep,
}
import ./drift
import ./frame { Axis, Frame }
import ./gathering { AxisTie, FrameKind, Gatherer, Mode, Span }
import ./molecules { Molecules }
import ./periodic { is_same_scene }
import ./reassembly { StillBroken, can_be_made_whole, is_whole }
import ./topology { Bond, Topology }
import ./touches { Pair }

part proofs/tidy

// Why a frame is written with two molecules apart, though they touch in some image. Either their
// complex goes around the box, or `--drift` has kept them to their paths. Each has its own warning.
pub type Loss = around_box | drift

pub data Tidied { frame: Frame, loss: Loss? }

pub type Tidier {
  pub readonly bonds: List<Bond>,
  pub readonly molecules: Molecules,
  pub readonly mode: Mode,
  gatherers: [Gatherer; 3],
  has_begun: Bool = false,
}
  claim @molecules.is_numbered() and @molecules.follow(@bonds)
  claim every i in 0..3 { @molecules.is_largest(@gatherers[i].anchor) }

pub fn Tidier.new(topology: Topology, mode: Mode = :together) -> Tidier {
  claim result.bonds == topology.bonds and result.molecules == molecules.find(topology)
  claim result.mode == mode and result.is_after(none)

  found = molecules.find(topology)
  gatherer = Gatherer.new(found.sizes())
  Tidier {
    bonds: topology.bonds,
    molecules: found,
    mode,
    gatherers: [gatherer, gatherer, gatherer],
  }
}

// Whether `last` is the last frame that it returned, if any.
pub spec fn Tidier.is_after(self, last: Frame?) -> Bool {
  @has_begun == (last is not none)
    and every i in 0..3 { remembers(@gatherers[i].previous, last, i, @molecules) }
}

// Halfway between a molecule's two ends.
spec fn middle(axis: Axis, molecule_of: [u32], molecule: Int) -> Int {
  opaque
  own = range_list(0, molecule_of.size)
    .filter(atom => molecule_of.get(atom) is some(its) and its == molecule)
    .map(atom => axis.at(atom))
  gathering.halfway(own.min() else 0, own.max() else 0)
}

// Whether a molecule hasn't jumped since the `last` frame, or if there was none, is in the box.
spec fn keeps_to_path(last: Frame?, frame: Frame, molecule_of: [u32], molecule: Int) -> Bool {
  every i in 0..3 {
    now = middle(frame.axes[i], molecule_of, molecule)
    length = frame.axes[i].box_length
    if last is some(earlier) {
      was = middle(earlier.axes[i], molecule_of, molecule)
      gathering.is_no_jump(was, earlier.axes[i].box_length, now, length)
    } else {
      0 <= now < length
    }
  }
}

// Whether each touch that has to be kept is between the molecules just where they are, and not
// between other images of them.
spec fn is_written_touching(frame: Frame, molecules: Molecules) -> Bool {
  opaque
  every pair: Pair {
    if must_keep(pair, frame, molecules) {
      every i in 0..3 { pair.boxes[i] == 0 }
    }
  }
}

// Whether two molecules touch in some image, but not where they are. In a frame that has been
// gathered, that means that their complex goes around the box.
spec fn has_around_box_loss(frame: Frame, molecule_of: [u32]) -> Bool {
  opaque
  any pair: Pair { pair.touches(frame, molecule_of) and pair.boxes != [0, 0, 0] }
}

// What the user has to be warned of, if this frame is written.
pub spec fn loss_in(is_first: Bool, frame: Frame, molecules: Molecules, mode: Mode) -> Loss? {
  if mode == :drift and not is_first {
    if drift.has_drift_loss(frame, molecules) { :drift } else { none }
  } else {
    if has_around_box_loss(frame, molecules.molecule_of) { :around_box } else { none }
  }
}

// Whether a written frame has the touches that it needs. One that's drifting needs none.
pub spec fn is_touching_if_gathered(
  is_first: Bool,
  frame: Frame,
  molecules: Molecules,
  mode: Mode,
) -> Bool {
  opaque
  (mode == :drift and not is_first) or is_written_touching(frame, molecules)
}

// Whether each path that's followed leads from `last` to `frame` without a jump.
pub spec fn keeps_paths(last: Frame?, frame: Frame, molecules: Molecules, mode: Mode) -> Bool {
  opaque
  is_drifting = mode == :drift and last is not none
  every molecule in 0..molecules.count() {
    if is_drifting or molecules.is_largest(molecule) {
      keeps_to_path(last, frame, molecules.molecule_of, molecule)
    }
  }
}

// Call it for each frame in turn. One that isn't written is only needed for the paths, so it's
// spared the search for touches, which is most of the work.
pub fn Tidier.tidy(edit self, take frame: Frame, is_written: Bool = true) -> Tidied {
  require frame.axes.all(axis => axis.coordinates.size == @molecules.molecule_of.size)
  claim @bonds == old @bonds and @molecules == old @molecules and @mode == old @mode
  claim if succeeds { result.frame.step == (old frame).step }
  claim if succeeds {
    every i in 0..3 { is_same_scene(result.frame.axes[i], (old frame).axes[i]) }
  }

  claim if succeeds {
    every axis in result.frame.axes { is_whole(axis, @bonds) }
  }

  claim if every i in 0..3 { can_be_made_whole((old frame).axes[i], @bonds) } {
    never fails StillBroken
  }

  claim every last: Frame? {
    if succeeds and (old self).is_after(last) {
      @is_after(result.frame)
        and keeps_paths(last, result.frame, @molecules, @mode)
        and if is_written {
          is_touching_if_gathered(last is none, result.frame, @molecules, @mode)
            and result.loss == loss_in(last is none, result.frame, @molecules, @mode)
        } else {
          result.loss is none
        }
    }
  }

  kind = gathering.frame_kind(@mode, is_first: not @has_begun, is_written: is_written)
  @has_begun = true
  for edit axis in frame.axes { reassembly.make_whole(edit axis, @molecules) }

  // Following the bonds is all that it takes.
  prove every i in 0..3 {
    if can_be_made_whole((old frame).axes[i], @bonds) { is_whole(frame.axes[i], @bonds) }
  }

  fit = if kind == :gathered { complexes.find_ties(frame, @molecules) } else { Fit {} }

  spec whole = frame
  for i, edit axis in frame.axes {
    invariant every done in 0..i {
      is_same_scene(frame.axes[done], whole.axes[done])
        and is_whole(frame.axes[done], @bonds)
        and has_placed(old @gatherers[done], @gatherers[done], kind, frame.axes[done], @molecules)
    }

    // Each axis so far has been moved so as to keep the touches.
    invariant every done in 0..i {
      if kind == :gathered { is_rebuilt(whole, done, frame.axes[done], @molecules) }
    }

    gather(edit axis, i, edit @gatherers[i], @molecules, kind, fit.ties)

    // Both ends of a bond have had the same move.
    prove if is_whole(whole.axes[i], @bonds) { is_whole(axis, @bonds) }
    reassembly.check_whole(axis, @bonds)
  }

  prove if kind == :gathered { is_rebuilt_well(whole, frame, @molecules) } by {
    rebuilt_frame_is_touching(whole, frame, @molecules)
  }

  loss: Loss? = match kind {
    :gathered if fit.is_any_around => :around_box
    :drifting if drift.finds_drift_loss(frame, @molecules) => :drift
    else => none
  }

  Tidied { frame, loss }
}

// Moves whole molecules along axis number `i`.
fn gather(
  edit axis: Axis,
  i: Int,
  edit gatherer: Gatherer,
  molecules: Molecules,
  kind: FrameKind,
  ties: [Tie],
) {
  proved require molecules.is_numbered() and axis.coordinates.size == molecules.molecule_of.size
  proved require every j in 0..ties.size {
    every k in 0..j { ties[k].molecule < ties[j].molecule }
  }

  proved require every tie in ties {
    every other in ties { other.molecule != tie.leader }
  }

  proved require every tie in ties { tie.molecule != gatherer.anchor }
  claim is_same_scene(axis, old axis) and gatherer.anchor == old gatherer.anchor
  claim every bonds: List<Bond> {
    if succeeds and molecules.follow(bonds) and is_whole(old axis, bonds) { is_whole(axis, bonds) }
  }

  claim if succeeds { has_placed(old gatherer, gatherer, kind, axis, molecules) }
  claim if succeeds and kind == :gathered and 0 <= i < 3 {
    any moves: List<Int> {
      moves.size == molecules.count()
        and is_moved(old axis, axis, molecules.molecule_of, moves)
        and complexes.keep_ties(moves, ties, i)
    }
  }

  axis_ties =
    ties.map(tie => AxisTie { molecule: tie.molecule, leader: tie.leader, boxes: tie.boxes[i] })
  spans = find_spans(axis, molecules)
  moves = gatherer.next_moves(kind, spans, axis.box_length, axis_ties)
  move_molecules(edit axis, molecules, moves)
  prove every molecule, span in spans {
    middle(axis, molecules.molecule_of, molecule)
      == gathering.halfway(span.low, span.high) + moves[molecule] * axis.box_length
  } by {
    middle_moves(old axis, axis, molecules.molecule_of, moves, molecule, span)
  }
}

fn find_spans(axis: Axis, molecules: Molecules) -> List<Span> {
  proved require molecules.is_numbered() and axis.coordinates.size == molecules.molecule_of.size
  claim result.size == molecules.count()
  claim every molecule, span in result {
    is_span(span.low, span.high, axis, molecules.molecule_of, molecule, axis.coordinates.size)
  }

  var spans = molecules.first_atoms.map(atom => {
    Span { low: axis.coordinates[atom], high: axis.coordinates[atom] }
  })

  for atom, coordinate in axis.coordinates {
    invariant every molecule, each in spans {
      is_span(each.low, each.high, axis, molecules.molecule_of, molecule, atom)
    }

    edit span = spans[molecules.molecule_of[atom]]
    span = Span { low: min(span.low, coordinate), high: max(span.high, coordinate) }
  }

  spans
}

// `moves` has a number of box lengths for each molecule.
fn move_molecules(edit axis: Axis, molecules: Molecules, moves: [Int]) {
  claim is_same_scene(axis, old axis)
  claim if succeeds { is_moved(old axis, axis, molecules.molecule_of, moves) }

  for atom in 0..axis.coordinates.size {
    boxes = moves[molecules.molecule_of[atom]]
    axis.coordinates[atom] = periodic.moved(axis.coordinates[atom], boxes, axis.box_length)
  }
}
