// Chooses an image for each whole molecule, along one axis, so that they stay together.
//
// The largest molecule is the anchor. It starts in the box, and then follows its own path without
// jumping. The others are gathered around it. Taking each one's nearest image to the anchor would
// tear a long complex, such as two antibodies on opposite sides of an antigen. So the box is cut at
// the widest gap between the large molecules, which is where the solvent is.
//
// One axis can't show which molecules touch, so those that do come with ties, which have the last
// word.
import ./frame { BoxLength }
import ./molecules { counts_as_large }
import ./periodic { boxes_toward, is_nearest }

part proofs/gathering

// How far a molecule reaches along the axis.
pub data Span { low: Int, high: Int }

pub spec fn halfway(low: Int, high: Int) -> Int { (low + high).ceil_div(2) }

fn Span.middle(self) -> Int { (@low + @high).ceil_div(2) }

// A molecule has to be moved by `boxes` more box lengths than its leader, which has no tie itself.
pub data AxisTie { molecule: u32, leader: u32, boxes: Int }

// With `drift`, the molecules are only gathered in the first frame, and then each follows its own
// path.
pub type Mode = together | drift

// A frame that's thinned out isn't written, and is only read for the paths that lead through it.
// The anchor's path is followed through every kind.
pub table FrameKind | follows_every_path: Bool {
  gathered          | false  // The others are gathered around the anchor, and keep their touches.
  drifting          | true
  thinned           | false  // The others are left wherever they are.
  thinned_drifting  | true
}

pub table frame_kind(mode: Mode, is_first: Bool, is_written: Bool) -> FrameKind {
  :drift | false | true  => :drifting
  :drift | false | false => :thinned_drifting
  _      | _     | true  => :gathered
  _      | _     | false => :thinned
}

pub type Gatherer {
  pub readonly anchor: Size,
  large: List<Size>,
  pub readonly previous: Waypoints? = none,
}

// Where each molecule's middle was put in a frame.
pub data Waypoints { middles: List<Int>, box_length: BoxLength }

// Whether a middle is within half a box of where it was, once that's scaled with the box.
pub spec fn is_no_jump(was: Int, old_length: BoxLength, middle: Int, length: BoxLength) -> Bool {
  opaque
  is_nearest(middle, (was * length).floor_div(old_length), length)
}

// Whether a molecule with this middle hasn't jumped, or in the first frame, is in the box.
pub spec fn is_on_path(
  previous: Waypoints?,
  molecule: Int,
  middle: Int,
  length: BoxLength,
) -> Bool {
  some(waypoints) = previous else return 0 <= middle < length
  waypoints.middles.get(molecule) is some(was)
    and is_no_jump(was, waypoints.box_length, middle, length)
}

// Whether no molecule has two ties, and no leader has one.
pub spec fn are_compatible(ties: [AxisTie]) -> Bool {
  (every j in 0..ties.size {
    every i in 0..j { ties[i].molecule != ties[j].molecule }
  })
    and every tie in ties {
      every other in ties { other.molecule != tie.leader }
    }
}

pub spec fn AxisTie.is_kept_by(self, moves: [Int]) -> Bool {
  max(@molecule, @leader) < moves.size and moves[@molecule] == moves[@leader] + @boxes
}

// `sizes` has the number of atoms in each molecule.
pub fn Gatherer.new(sizes: [Int]) -> Gatherer {
  claim result.previous is none and result.anchor < sizes.size
  claim every size in sizes { size <= sizes[result.anchor] }
  claim every earlier in 0..result.anchor { sizes[earlier] < sizes[result.anchor] }

  anchor = sizes.find_max_by(size => size) else panic("an empty selection is refused")

  // Ions and other small molecules are scattered through the solvent, and would hide its gap.
  numbers = List.filled_by(sizes.size, molecule => Size(molecule))
  large = numbers.filter(molecule => counts_as_large(sizes[molecule], sizes[anchor]))
  Gatherer { anchor, large }
}

// Returns how many box lengths to move each molecule by. Call it for each frame in turn.
pub fn Gatherer.next_moves(
  edit self,
  kind: FrameKind,
  spans: [Span],
  box_length: BoxLength,
  ties: [AxisTie] = [],
) -> List<Int> {
  proved require every span in spans { span.low <= span.high }
  proved require are_compatible(ties) and every tie in ties { tie.molecule != @anchor }
  claim result.size == spans.size and @anchor == old @anchor
  claim @previous is some(waypoints)
    and waypoints.box_length == box_length
    and waypoints.middles.size == spans.size
    and every molecule, span in spans {
      waypoints.middles[molecule] == halfway(span.low, span.high) + result[molecule] * box_length
    }

  claim every molecule, span in spans {
    if molecule == @anchor or kind.follows_every_path {
      middle = halfway(span.low, span.high) + result[molecule] * box_length
      is_on_path(old @previous, molecule, middle, box_length)
    }
  }

  // These are all that its moves depend on.
  claim @large == old @large
  claim every molecule, span in spans {
    if molecule == @anchor or kind.follows_every_path {
      result[molecule] == (old self).move_along_path(molecule, span, box_length)
    }
  }

  claim @anchor < spans.size
    and if kind == :gathered {
      result == moves_to_gather(spans, box_length, ties, @large, @anchor, result[@anchor])
    }

  claim if kind == :gathered {
    every tie in ties { tie.is_kept_by(result) }
  }

  anchor_move = @move_along_path(@anchor, spans[@anchor], box_length)
  moves = match kind {
    :gathered => moves_to_gather(spans, box_length, ties, @large, @anchor, anchor_move)
    :drifting | :thinned_drifting => {
      List.filled_by(
        spans.size,
        molecule => @move_along_path(molecule, spans[molecule], box_length),
      )
    }
    :thinned => {
      var anchor_only = List.filled(spans.size, 0)
      anchor_only[@anchor] = anchor_move
      anchor_only
    }
  }

  middles = List.filled_by(spans.size, i => spans[i].middle() + moves[i] * box_length)
  @previous = Waypoints { middles, box_length }
  moves
}

// Returns the move that puts a molecule nearest to where it last was, or at first in the box.
fn Gatherer.move_along_path(self, molecule: Size, span: Span, box_length: BoxLength) -> Int {
  claim is_on_path(
    @previous,
    molecule,
    halfway(span.low, span.high) + result * box_length,
    box_length,
  )

  expected = if @previous is some(previous) {
    stretched(previous.middles[molecule], previous.box_length, box_length)
  } else {
    box_length / 2
  }

  boxes_toward(span.middle(), expected, box_length)
}

// All that it knows of the earlier frames is the anchor's move, so thinning them can't affect it.
fn moves_to_gather(
  spans: [Span],
  box_length: BoxLength,
  ties: [AxisTie],
  large: [Size],
  anchor: Size,
  anchor_move: Int,
) -> List<Int> {
  proved require every span in spans { span.low <= span.high }
  proved require are_compatible(ties) and every tie in ties { tie.molecule != anchor }
  claim result.size == spans.size and every tie in ties { tie.is_kept_by(result) }

  // The others are gathered around the anchor, and never pull it off its path.
  claim anchor < spans.size and result[anchor] == anchor_move

  cluster = cluster_span(spans[anchor], large.map(molecule => spans[molecule]), box_length)
  target = cluster.middle() + anchor_move * box_length
  var moves = spans.map(span => boxes_toward(span.middle(), target, box_length))
  for tie in ties { moves[tie.molecule] = moves[tie.leader] + tie.boxes }

  moves
}

// Returns where a point goes when the box is resized. For a molecule that has drifted many boxes
// away, a slight change of size is a long way, and would otherwise be taken for a jump.
fn stretched(coordinate: Int, from: BoxLength, to: BoxLength) -> Int {
  (coordinate * to).floor_div(from)
}

// Returns the shortest span that holds the anchor, where it is, and an image of each of the large
// molecules. If they leave no gap in the box, it returns the anchor's own span.
fn cluster_span(anchor: Span, large: [Span], box_length: BoxLength) -> Span {
  claim result == anchor
    or (result.low <= anchor.low and anchor.high <= result.high < result.low + box_length)

  // These all start in the one box length that begins at the anchor's low end.
  var images = large.map(span => {
    low = anchor.low + (span.low - anchor.low).floor_mod(box_length)
    Span { low, high: low + span.high - span.low }
  })

  images.sort_by(image => image.low)

  // One that reaches past the end of that length covers its beginning too.
  var covered_to = anchor.high
  for image in images { covered_to = max(covered_to, image.high - box_length) }

  // The last gap ends at the anchor's next image.
  images.push(Span { low: anchor.low + box_length, high: anchor.high + box_length })
  var cluster = anchor, widest_gap = 0
  for image in images {
    if image.low - covered_to > widest_gap {
      widest_gap = image.low - covered_to
      cluster = Span { low: image.low - box_length, high: covered_to }
    }

    covered_to = max(covered_to, image.high)
  }

  cluster
}
