// Chooses an image for each whole molecule, along one axis, so that they stay together.
//
// The largest molecule is the anchor. It starts in the box, and then follows its own path without
// jumping. The others are gathered around it. Taking each one's nearest image to the anchor would
// tear a long complex, such as two antibodies on opposite sides of an antigen. So the box is cut at
// the widest gap between the large molecules, which is where the solvent is.
//
// One axis can't show which molecules touch, so those that do come with ties, which have the last
// word.
import ./frame { BoxLength }
import ./periodic { boxes_toward }

// Ions and other small molecules are scattered through the solvent, and would hide its gap. So a
// molecule only counts as large if the anchor has at most this many times its atoms.
const max_size_ratio = 10

// How far a molecule reaches along the axis.
pub data Span { low: Int, high: Int }

fn Span.middle(self) -> Int { (@low + @high).ceil_div(2) }

// A molecule has to be moved by `boxes` more box lengths than its leader, which has no tie itself.
pub data AxisTie { molecule: u32, leader: u32, boxes: Int }

// With `drift`, the molecules are only gathered in the first frame, and then each follows its own
// path.
pub type Mode = together | drift

pub type Gatherer { mode: Mode, anchor: Size, large: List<Size>, previous: Placed? = none }

// Where each molecule's middle was put in a frame.
type Placed { middles: List<Int>, box_length: BoxLength }

// `sizes` has the number of atoms in each molecule.
pub fn Gatherer.new(sizes: [Int], mode: Mode = :together) -> Gatherer {
  anchor = sizes.find_max_by(size => size) else panic("an empty selection is refused")
  molecules = List.filled_by(sizes.size, molecule => Size(molecule))
  large = molecules.filter(molecule => sizes[molecule] * max_size_ratio >= sizes[anchor])
  Gatherer { mode, anchor, large }
}

// Whether the next frame's molecules will just follow their paths, so that ties play no part.
pub fn Gatherer.is_following_paths(self) -> Bool { @mode == :drift and @previous is not none }

// Returns how many box lengths to move each molecule by. Call it for each frame in turn.
pub fn Gatherer.next_moves(
  edit self,
  spans: [Span],
  box_length: BoxLength,
  ties: [AxisTie] = [],
) -> List<Int> {
  moves = if @is_following_paths() {
    List.filled_by(spans.size, molecule => @move_along_path(molecule, spans[molecule], box_length))
  } else {
    @moves_to_gather(spans, box_length, ties)
  }

  middles = List.filled_by(spans.size, i => spans[i].middle() + moves[i] * box_length)
  @previous = Placed { middles, box_length }
  moves
}

// Returns the move that puts a molecule nearest to where it last was, or at first in the box.
fn Gatherer.move_along_path(self, molecule: Size, span: Span, box_length: BoxLength) -> Int {
  expected = if @previous is some(previous) {
    stretched(previous.middles[molecule], previous.box_length, box_length)
  } else {
    box_length / 2
  }

  boxes_toward(span.middle(), expected, box_length)
}

fn Gatherer.moves_to_gather(
  self,
  spans: [Span],
  box_length: BoxLength,
  ties: [AxisTie],
) -> List<Int> {
  anchor = spans[@anchor]
  cluster = cluster_span(anchor, @large.map(molecule => spans[molecule]), box_length)
  target = cluster.middle() + @move_along_path(@anchor, anchor, box_length) * box_length
  var moves = spans.map(span => boxes_toward(span.middle(), target, box_length))
  for tie in ties { moves[tie.molecule] = moves[tie.leader] + tie.boxes }

  moves
}

// Returns where a point goes when the box is resized. For a molecule that has drifted many boxes
// away, a slight change of size is a long way, and would otherwise be taken for a jump.
fn stretched(coordinate: Int, from: BoxLength, to: BoxLength) -> Int {
  (coordinate * to).floor_div(from)
}

// Returns the shortest span that holds the anchor, where it is, and an image of each of the large
// molecules. If they leave no gap in the box, it returns the anchor's own span.
fn cluster_span(anchor: Span, large: [Span], box_length: BoxLength) -> Span {
  // These all start in the one box length that begins at the anchor's low end.
  var images = large.map(span => {
    low = anchor.low + (span.low - anchor.low).floor_mod(box_length)
    Span { low, high: low + span.high - span.low }
  })

  images.sort_by(image => image.low)

  // One that reaches past the end of that length covers its beginning too.
  var covered_to = anchor.high
  for image in images { covered_to = max(covered_to, image.high - box_length) }

  // The last gap ends at the anchor's next image.
  images.push(Span { low: anchor.low + box_length, high: anchor.high + box_length })
  var cluster = anchor, widest_gap = 0
  for image in images {
    if image.low - covered_to > widest_gap {
      widest_gap = image.low - covered_to
      cluster = Span { low: image.low - box_length, high: covered_to }
    }

    covered_to = max(covered_to, image.high)
  }

  cluster
}
