// Finds the molecules that touch in a frame. The box is divided into cells that are at least as
// wide as a touch is long, so an atom is only compared with those in its own cell and the 26 around
// it.
import ./frame { BoxLength, Frame }

// Two molecules touch if an atom of one is at most this many picometers from an atom of any image
// of the other.
const reach = 500

// The molecule `one` would touch `other` if that were moved by `boxes` box lengths on each axis.
pub data Touch { one: u32, other: u32, boxes: [Int; 3] }

// An atom's image in the box. The atom itself is `boxes` box lengths from there.
data Point { molecule: u32, place: [i32; 3], boxes: [i32; 3] }

// Only the cells that have atoms are stored, since a box may be huge and nearly empty. A cell's
// points are in the order of their molecules.
type Grid { box_lengths: [BoxLength; 3], cells: Map<[Int; 3], List<Point>> }

// A box that's shorter than a touch is one cell. An atom then meets three images of another on that
// axis, and they include the nearest two, which are enough to show a touch going around the box.
fn cell_count(box_length: BoxLength) -> Int { max(box_length / reach, 1) }

// The numbering carries on outside the box.
fn cell_of(coordinate: Int, box_length: BoxLength) -> Int {
  (coordinate * cell_count(box_length)).floor_div(box_length)
}

// No touch is long enough to skip a cell.
pub proof fn near_atoms_are_in_near_cells(one: i32, other: i32, box_length: BoxLength) {
  require box_length >= 500, one <= other <= one + 500
  claim 0 <= cell_of(other, box_length) - cell_of(one, box_length) <= 1
}

fn Grid.new(frame: Frame, molecule_of: [u32]) -> Grid {
  [x, y, z] = frame.axes
  var cells = Map<[Int; 3], List<Point>>()
  for atom, molecule in molecule_of {
    var point = Point { molecule, place: [0; 3], boxes: [0; 3] }, cell = [0; 3]
    for i, axis in frame.axes {
      point.place[i] = i32(Int(axis.coordinates[atom]).floor_mod(axis.box_length))
      point.boxes[i] = i32(Int(axis.coordinates[atom]).floor_div(axis.box_length))
      cell[i] = cell_of(point.place[i], axis.box_length)
    }

    cells.get_or_insert(cell, []).push(point)
  }

  for _, edit points in cells { points.sort_by(point => point.molecule) }

  Grid { box_lengths: [x.box_length, y.box_length, z.box_length], cells }
}

// Reports each touch, once for each pair of atoms that makes it, with `other` below `one`. The
// molecules have to be whole. One that's near its own image doesn't touch it.
pub fn each_touch(frame: Frame, molecule_of: [u32], report: fn(Touch)) {
  grid = Grid.new(frame, molecule_of)
  for [x, y, z], points in grid.cells {
    for i in -1..=1 {
      for j in -1..=1 {
        for k in -1..=1 { grid.compare(points, [x + i, y + j, z + k], report) }
      }
    }
  }
}

// Reports the touches between `points` and a cell, which may be in the next image of the box.
fn Grid.compare(self, points: [Point], cell: [Int; 3], report: fn(Touch)) {
  var cell_in_box = [0; 3], image = [0; 3]
  for i, length in @box_lengths {
    cell_in_box[i] = cell[i].floor_mod(cell_count(length))
    image[i] = cell[i].floor_div(cell_count(length))
  }

  others = @cells.get(cell_in_box) else return
  for one in points {
    for other in others {
      if other.molecule >= one.molecule { break }
      var squared_distance = 0, boxes = [0; 3]
      for i, length in @box_lengths {
        gap = other.place[i] + image[i] * length - one.place[i]
        squared_distance += gap * gap
        boxes[i] = image[i] + one.boxes[i] - other.boxes[i]
      }

      if squared_distance <= reach * reach {
        report(Touch { one: one.molecule, other: other.molecule, boxes })
      }
    }
  }
}
