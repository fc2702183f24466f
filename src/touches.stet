// Finds the molecules that touch in a frame. The box is divided into cells that are at least as
// wide as a touch is long, so an atom is only compared with those in its own cell and the 26 around
// it.
import ./frame { BoxLength, Frame }

part proofs/touches

// Two molecules touch if an atom of one is at most this many picometers from an atom of any image
// of the other.
const reach = 500

// The molecule `one` would touch `other` if that were moved by `boxes` box lengths on each axis.
pub data Touch { one: u32, other: u32, boxes: [Int; 3] }

// Two atoms, and a move of the `other` by some box lengths on each axis.
pub spec data Pair { one: Int, other: Int, boxes: [Int; 3] }

// Whether they're in different molecules, and the move leaves them at most 500 pm apart.
pub spec fn Pair.touches(self, frame: Frame, molecule_of: [u32]) -> Bool {
  0 <= @one < molecule_of.size
    and 0 <= @other < molecule_of.size
    and molecule_of[@one] != molecule_of[@other]
    and is_within_reach(@separation(frame, 0), @separation(frame, 1), @separation(frame, 2))
}

// How far the other atom is above the one along axis `i`, once it has been moved.
pub spec fn Pair.separation(self, frame: Frame, i: Int) -> Int {
  require 0 <= i < 3

  axis = frame.axes[i]
  axis.at(@other) + @boxes[i] * axis.box_length - axis.at(@one)
}

pub spec fn is_within_reach(x: Int, y: Int, z: Int) -> Bool {
  opaque
  x * x + y * y + z * z <= 500 * 500
}

pub proof fn touching_is_mutual(pair: Pair, frame: Frame, molecule_of: [u32]) {
  require pair.touches(frame, molecule_of)

  spec boxes = [-pair.boxes[0], -pair.boxes[1], -pair.boxes[2]]
  claim Pair { one: pair.other, other: pair.one, boxes }.touches(frame, molecule_of)
}

pub spec fn Touch.joins(self, pair: Pair, molecule_of: [u32]) -> Bool {
  molecule_of.get(pair.one) == @one and molecule_of.get(pair.other) == @other
}

pub spec fn Touch.is_made_by(self, pair: Pair, molecule_of: [u32]) -> Bool {
  @joins(pair, molecule_of) and every i in 0..3 { @boxes[i] == pair.boxes[i] }
}

// Whether they have this pair's touch, or show that its molecules touch in two different images.
pub spec fn Pair.is_shown_by(self, touches: [Touch], molecule_of: [u32]) -> Bool {
  any touch in touches {
    touch.is_made_by(self, molecule_of)
      or (touch.joins(self, molecule_of) and any second in touches {
        second.joins(self, molecule_of) and second.boxes != touch.boxes
      })
  }
}

pub spec fn Touch.is_real(self, frame: Frame, molecule_of: [u32]) -> Bool {
  opaque
  any pair: Pair {
    pair.touches(frame, molecule_of) and @is_made_by(pair, molecule_of)
  }
}

// What the touches are reported to, since there may be too many to keep in a list. A closure would
// do, but a claim couldn't say what it had been given.
pub trait Listener {
  spec heard(self) -> [Touch]
  hear(edit self, touch: Touch)
    claim @heard() == (old self).heard() + [touch]
}

// An atom's image in the box. The atom itself is `boxes` box lengths from there.
data Point { molecule: u32, place: [i32; 3], boxes: [i32; 3] }

// Only the cells that have atoms are stored, since a box may be huge and nearly empty. A cell's
// points are in the order of their molecules.
type Grid { box_lengths: [BoxLength; 3], cells: Map<[Int; 3], List<Point>> }

// A box that's shorter than a touch is one cell. An atom then meets three images of another on that
// axis, and they include the nearest two, which are enough to show a touch going around the box.
fn cell_count(box_length: BoxLength) -> Int { max(box_length / reach, 1) }

// The numbering carries on outside the box.
fn cell_of(coordinate: Int, box_length: BoxLength) -> Int {
  (coordinate * cell_count(box_length)).floor_div(box_length)
}

fn Grid.new(frame: Frame, molecule_of: [u32]) -> Grid {
  claim result.is_of(frame, molecule_of)

  [x, y, z] = frame.axes
  box_lengths = [x.box_length, y.box_length, z.box_length]
  var cells = Map<[Int; 3], List<Point>>()
  for atom, molecule in molecule_of {
    invariant every _, points in cells { are_atoms(points, frame, molecule_of) }
    invariant every done in 0..atom { is_filed(cells, frame, molecule_of, done) }

    (point, cell) = locate(frame, atom, molecule)
    prove point.is_atom(frame, molecule_of, atom) and cell == home_cell(frame, atom)
    cells.get_or_insert(cell, []).push(point)
  }

  spec unsorted = cells
  for _, edit points in cells { points.sort_by(point => point.molecule) }

  prove every cell, points in cells {
    unsorted.get(cell) is some(before) and is_permutation(points, before)
  }

  prove every cell, _ in unsorted { cells.has(cell) }
  Grid { box_lengths, cells }
}

// Returns an atom's point, and the cell that it's in.
inline fn locate(frame: Frame, atom: Int, molecule: u32) -> (Point, [Int; 3]) {
  claim result.0.molecule == molecule
  claim every i in 0..3 { result.0.is_atom_on(frame, atom, i) }
  claim result.1 == home_cell(frame, atom)

  var point = Point { molecule, place: [0; 3], boxes: [0; 3] }, cell = [0; 3]
  for i, axis in frame.axes {
    point.place[i] = i32(Int(axis.coordinates[atom]).floor_mod(axis.box_length))
    point.boxes[i] = i32(Int(axis.coordinates[atom]).floor_div(axis.box_length))
    cell[i] = cell_of(point.place[i], axis.box_length)
  }

  (point, cell)
}

// Reports each touch, once for each pair of atoms that makes it, with `other` below `one`. The
// molecules have to be whole. One that's near its own image doesn't touch it.
pub fn report_touches<L: Listener>(frame: Frame, molecule_of: [u32], edit listener: L) {
  proved require listener.heard().is_empty()
  claim every touch in listener.heard() { touch.is_real(frame, molecule_of) }

  // No touch is missed. In a box that's shorter than a touch, two nearer images may stand for it.
  claim every pair: Pair {
    if pair.touches(frame, molecule_of) and molecule_of[pair.other] < molecule_of[pair.one] {
      pair.is_shown_by(listener.heard(), molecule_of)
    }
  }

  claim every pair: Pair {
    if pair.touches(frame, molecule_of)
        and molecule_of[pair.other] < molecule_of[pair.one]
        and every i in 0..3 { frame.axes[i].box_length >= 500 } {
      any touch in listener.heard() { touch.is_made_by(pair, molecule_of) }
    }
  }

  grid = Grid.new(frame, molecule_of)
  for cell, points in grid.cells {
    invariant every touch in listener.heard() { touch.is_real(frame, molecule_of) }
    invariant every done, its_points in grid.cells {
      if not _rest.has(done) { grid.is_searched(its_points, done, 27, listener.heard()) }
    }

    spec before = listener.heard()
    for neighbor in 0..27 {
      invariant before.is_prefix_of(listener.heard())
      invariant grid.is_searched(points, cell, neighbor, listener.heard())

      grid.compare(points, neighbor_of(cell, neighbor), edit listener)
    }
  }

  proof none_is_missed(grid, frame, molecule_of, listener.heard())
}

// Returns one of the 27 cells that are at most one away on each axis.
inline fn neighbor_of(cell: [Int; 3], number: Int) -> [Int; 3] {
  claim every neighbor: [Int; 3] {
    if is_neighbor(cell, neighbor, number) { result == neighbor }
  }

  [cell[0] + number / 9 - 1, cell[1] + number / 3 % 3 - 1, cell[2] + number % 3 - 1]
}

// Reports the touches between `points` and a cell, which may be in the next image of the box.
fn Grid.compare<L: Listener>(self, points: [Point], cell: [Int; 3], edit listener: L) {
  proved require @is_sorted()
  claim (old listener).heard().is_prefix_of(listener.heard())
  claim every i in (old listener).heard().size..listener.heard().size {
    @has_touch(points, cell, listener.heard()[i])
  }

  claim @is_compared(points, cell, listener.heard())

  var cell_in_box = [0; 3], image = [0; 3]
  for i, length in @box_lengths {
    cell_in_box[i] = cell[i].floor_mod(cell_count(length))
    image[i] = cell[i].floor_div(cell_count(length))
  }

  prove cell_in_box == @wrapped(cell) and image == @image_of(cell)
  others = @cells.get(cell_in_box) else return
  for done, one in points {
    invariant every i in (old listener).heard().size..listener.heard().size {
      @has_touch(points, cell, listener.heard()[i])
    }

    invariant every i in 0..done {
      every other in others { @is_heard(points[i], other, image, listener.heard()) }
    }

    spec before = listener.heard()
    for at, other in others {
      invariant before.is_prefix_of(listener.heard())
      invariant every i in 0..at { @is_heard(one, others[i], image, listener.heard()) }

      if other.molecule >= one.molecule { break }
      if @touch_between(one, other, image) is some(touch) { listener.hear(touch) }
    }
  }
}

// `other` is taken to be in the given image of the box.
inline fn Grid.touch_between(self, one: Point, other: Point, image: [Int; 3]) -> Touch? {
  claim (result is not none) == @are_near(one, other, image)
  claim if result is some(touch) { touch.is_between(one, other, image) }

  var squared_distance = 0, boxes = [0; 3]
  for i, length in @box_lengths {
    separation = other.place[i] + image[i] * length - one.place[i]
    squared_distance += separation * separation
    boxes[i] = image[i] + one.boxes[i] - other.boxes[i]
  }

  if squared_distance > reach * reach { return none }
  Touch { one: one.molecule, other: other.molecule, boxes }
}
