// Why the grid reports every touch, and nothing else.
part of touches

spec fn cells_across(box_length: BoxLength) -> Int {
  claim result >= 1

  max(box_length / 500, 1)
}

spec fn cell_number(coordinate: Int, box_length: BoxLength) -> Int {
  opaque
  (coordinate * cells_across(box_length)).floor_div(box_length)
}

// ## What the grid holds

spec fn home_on(frame: Frame, atom: Int, i: Int) -> Int {
  require 0 <= i < 3
  claim 0 <= result < cells_across(frame.axes[i].box_length)

  length = frame.axes[i].box_length
  cell_number(frame.axes[i].at(atom).floor_mod(length), length)
}

spec fn home_cell(frame: Frame, atom: Int) -> [Int; 3] {
  [home_on(frame, atom, 0), home_on(frame, atom, 1), home_on(frame, atom, 2)]
}

spec fn Point.is_atom_on(self, frame: Frame, atom: Int, i: Int) -> Bool {
  require 0 <= i < 3

  axis = frame.axes[i]
  @place[i] == axis.at(atom).floor_mod(axis.box_length)
    and @boxes[i] == axis.at(atom).floor_div(axis.box_length)
}

spec fn Point.is_atom(self, frame: Frame, molecule_of: [u32], atom: Int) -> Bool {
  opaque
  molecule_of.get(atom) == @molecule and every i in 0..3 { @is_atom_on(frame, atom, i) }
}

spec fn are_atoms(points: [Point], frame: Frame, molecule_of: [u32]) -> Bool {
  every point in points {
    any atom in 0..molecule_of.size { point.is_atom(frame, molecule_of, atom) }
  }
}

spec fn is_filed(
  cells: Map<[Int; 3], List<Point>>,
  frame: Frame,
  molecule_of: [u32],
  atom: Int,
) -> Bool {
  cells.get(home_cell(frame, atom)) is some(points)
    and any point in points { point.is_atom(frame, molecule_of, atom) }
}

spec fn Grid.is_sorted(self) -> Bool {
  every _, points in @cells {
    every j in 0..points.size {
      every i in 0..j { points[i].molecule <= points[j].molecule }
    }
  }
}

spec fn Grid.is_of(self, frame: Frame, molecule_of: [u32]) -> Bool {
  (every i in 0..3 { @box_lengths[i] == frame.axes[i].box_length })
    and @is_sorted()
    and (every _, points in @cells { are_atoms(points, frame, molecule_of) })
    and every atom in 0..molecule_of.size { is_filed(@cells, frame, molecule_of, atom) }
}

// ## What the search does

spec fn Grid.wrapped(self, cell: [Int; 3]) -> [Int; 3] {
  [
    cell[0].floor_mod(cells_across(@box_lengths[0])),
    cell[1].floor_mod(cells_across(@box_lengths[1])),
    cell[2].floor_mod(cells_across(@box_lengths[2])),
  ]
}

spec fn Grid.image_of(self, cell: [Int; 3]) -> [Int; 3] {
  [
    cell[0].floor_div(cells_across(@box_lengths[0])),
    cell[1].floor_div(cells_across(@box_lengths[1])),
    cell[2].floor_div(cells_across(@box_lengths[2])),
  ]
}

spec fn Grid.separation(self, one: Point, other: Point, image: [Int; 3], i: Int) -> Int {
  require 0 <= i < 3

  other.place[i] + image[i] * @box_lengths[i] - one.place[i]
}

spec fn Grid.are_near(self, one: Point, other: Point, image: [Int; 3]) -> Bool {
  opaque
  is_within_reach(
    @separation(one, other, image, 0),
    @separation(one, other, image, 1),
    @separation(one, other, image, 2),
  )
}

spec fn Touch.is_between(self, one: Point, other: Point, image: [Int; 3]) -> Bool {
  opaque
  @one == one.molecule
    and @other == other.molecule
    and every i in 0..3 { @boxes[i] == image[i] + one.boxes[i] - other.boxes[i] }
}

spec fn Grid.has_touch(self, points: [Point], cell: [Int; 3], touch: Touch) -> Bool {
  opaque
  image = @image_of(cell)
  @cells.get(@wrapped(cell)) is some(others) and any one in points {
    any other in others {
      other.molecule < one.molecule
        and @are_near(one, other, image)
        and touch.is_between(one, other, image)
    }
  }
}

spec fn Grid.is_heard(self, one: Point, other: Point, image: [Int; 3], heard: [Touch]) -> Bool {
  if other.molecule < one.molecule and @are_near(one, other, image) {
    any touch in heard { touch.is_between(one, other, image) }
  }
}

spec fn Grid.is_compared(self, points: [Point], cell: [Int; 3], heard: [Touch]) -> Bool {
  opaque
  if @cells.get(@wrapped(cell)) is some(others) {
    every one in points {
      every other in others { @is_heard(one, other, @image_of(cell), heard) }
    }
  }
}

spec fn is_neighbor(cell: [Int; 3], neighbor: [Int; 3], number: Int) -> Bool {
  (every i in 0..3 { -1 <= neighbor[i] - cell[i] <= 1 })
    and number
      == 9 * (neighbor[0] - cell[0]) + 3 * (neighbor[1] - cell[1]) + neighbor[2] - cell[2] + 13
}

// Whether a cell's points have been compared with its first `count` neighbors.
spec fn Grid.is_searched(
  self,
  points: [Point],
  cell: [Int; 3],
  count: Int,
  heard: [Touch],
) -> Bool {
  every number in 0..count {
    every neighbor: [Int; 3] {
      if is_neighbor(cell, neighbor, number) { @is_compared(points, neighbor, heard) }
    }
  }
}

proof fn stays_compared(
  grid: Grid,
  points: [Point],
  cell: [Int; 3],
  heard: [Touch],
  later: [Touch],
) {
  require grid.is_compared(points, cell, heard), heard.is_prefix_of(later)

  about grid.is_compared(points, cell, heard), heard.is_prefix_of(later)
  claim grid.is_compared(points, cell, later)
}

// ## Points and atoms

proof fn separations_agree(
  grid: Grid,
  frame: Frame,
  molecule_of: [u32],
  one: Point,
  other: Point,
  image: [Int; 3],
  pair: Pair,
) {
  require every i in 0..3 { grid.box_lengths[i] == frame.axes[i].box_length }
  require one.is_atom(frame, molecule_of, pair.one), other.is_atom(frame, molecule_of, pair.other)
  require every i in 0..3 { pair.boxes[i] == image[i] + one.boxes[i] - other.boxes[i] }
  claim pair.touches(frame, molecule_of)
    == (one.molecule != other.molecule and grid.are_near(one, other, image))

  prove every i in 0..3 {
    pair.separation(frame, i) == grid.separation(one, other, image, i)
  }
}

proof fn found_touch_is_real(
  grid: Grid,
  frame: Frame,
  molecule_of: [u32],
  points: [Point],
  cell: [Int; 3],
  touch: Touch,
) {
  require grid.is_of(frame, molecule_of), are_atoms(points, frame, molecule_of)
  require grid.has_touch(points, cell, touch)

  about grid.is_of(frame, molecule_of), grid.has_touch(points, cell, touch)
  claim touch.is_real(frame, molecule_of)

  image = grid.image_of(cell)
  prove every one: Point {
    every other: Point {
      every a in 0..molecule_of.size {
        every b in 0..molecule_of.size {
          if one.is_atom(frame, molecule_of, a)
              and other.is_atom(frame, molecule_of, b)
              and other.molecule < one.molecule
              and grid.are_near(one, other, image)
              and touch.is_between(one, other, image) {
            touch.is_real(frame, molecule_of)
          }
        }
      }
    }
  } by {
    pair = Pair { one: a, other: b, boxes: touch.boxes }
    separations_agree(grid, frame, molecule_of, one, other, image, pair)
  }
}

// ## No touch is missed

proof fn reach_limits_each_separation(x: Int, y: Int, z: Int) {
  require is_within_reach(x, y, z)
  claim x.abs() <= 500 and y.abs() <= 500 and z.abs() <= 500
}

proof fn quotients_are_near(one: Int, other: Int, divisor: Int) {
  require divisor > 0, (other - one).abs() <= divisor
  claim -1 <= other.floor_div(divisor) - one.floor_div(divisor) <= 1
}

// On one axis, an image that's near enough is in one of the cells that are searched.
proof fn image_is_in_near_cell(one: Int, other: Int, image: Int, length: BoxLength) {
  require 0 <= one < length, 0 <= other < length
  require (other + image * length - one).abs() <= min(500, length)

  spec count = cells_across(length)
  spec cell = cell_number(other, length) + image * count
  claim -1 <= cell - cell_number(one, length) <= 1
  claim cell.floor_mod(count) == cell_number(other, length) and cell.floor_div(count) == image

  prove 0 <= cell_number(other, length) < count
  quotients_are_near(one * count, (other + image * length) * count, length)
}

spec fn Pair.image_on(self, frame: Frame, i: Int) -> Int {
  require 0 <= i < 3

  axis = frame.axes[i]
  @boxes[i] - axis.at(@one).floor_div(axis.box_length) + axis.at(@other).floor_div(axis.box_length)
}

spec fn Pair.cell_on(self, frame: Frame, i: Int) -> Int {
  require 0 <= i < 3

  home_on(frame, @other, i) + @image_on(frame, i) * cells_across(frame.axes[i].box_length)
}

proof fn pair_is_in_near_cell(frame: Frame, pair: Pair, i: Int) {
  require 0 <= i < 3, pair.separation(frame, i).abs() <= min(500, frame.axes[i].box_length)

  spec count = cells_across(frame.axes[i].box_length)
  claim -1 <= pair.cell_on(frame, i) - home_on(frame, pair.one, i) <= 1
  claim pair.cell_on(frame, i).floor_mod(count) == home_on(frame, pair.other, i)
  claim pair.cell_on(frame, i).floor_div(count) == pair.image_on(frame, i)

  axis = frame.axes[i]
  length = axis.box_length
  image_is_in_near_cell(
    axis.at(pair.one).floor_mod(length),
    axis.at(pair.other).floor_mod(length),
    pair.image_on(frame, i),
    length,
  )
}

spec fn Grid.is_all_searched(self, heard: [Touch]) -> Bool {
  every cell, points in @cells { @is_searched(points, cell, 27, heard) }
}

proof fn near_pair_is_heard(
  grid: Grid,
  frame: Frame,
  molecule_of: [u32],
  heard: [Touch],
  pair: Pair,
) {
  require grid.is_of(frame, molecule_of), grid.is_all_searched(heard)
  require pair.touches(frame, molecule_of), molecule_of[pair.other] < molecule_of[pair.one]
  require every i in 0..3 { pair.separation(frame, i).abs() <= frame.axes[i].box_length }
  claim any touch in heard { touch.is_made_by(pair, molecule_of) }

  reach_limits_each_separation(
    pair.separation(frame, 0),
    pair.separation(frame, 1),
    pair.separation(frame, 2),
  )
  pair_is_in_near_cell(frame, pair, 0)
  pair_is_in_near_cell(frame, pair, 1)
  pair_is_in_near_cell(frame, pair, 2)
  home = home_cell(frame, pair.one)
  cell = [pair.cell_on(frame, 0), pair.cell_on(frame, 1), pair.cell_on(frame, 2)]
  image = [pair.image_on(frame, 0), pair.image_on(frame, 1), pair.image_on(frame, 2)]
  number = 9 * (cell[0] - home[0] + 1) + 3 * (cell[1] - home[1] + 1) + cell[2] - home[2] + 1
  prove 0 <= number < 27 and is_neighbor(home, cell, number)
  prove grid.wrapped(cell) == home_cell(frame, pair.other) and grid.image_of(cell) == image
  points = grid.cells[home]
  others = grid.cells[home_cell(frame, pair.other)]
  prove grid.is_compared(points, cell, heard)
  prove every one in points {
    every other in others {
      if one.is_atom(frame, molecule_of, pair.one)
          and other.is_atom(frame, molecule_of, pair.other) {
        any touch in heard { touch.is_made_by(pair, molecule_of) }
      }
    }
  } by {
    separations_agree(grid, frame, molecule_of, one, other, image, pair)
    prove grid.is_heard(one, other, image, heard)
  }
}

// The move that leaves two atoms no farther apart than `boxes` does, and within a box length.
spec fn Pair.nearer_on(self, frame: Frame, i: Int) -> Int {
  require 0 <= i < 3

  @boxes[i] - @separation(frame, i) / frame.axes[i].box_length
}

// If that isn't `boxes`, the move that leaves them within a box length on the other side.
spec fn Pair.second_on(self, frame: Frame, i: Int) -> Int {
  require 0 <= i < 3

  nearer = @nearer_on(frame, i)
  if nearer < @boxes[i] { nearer - 1 } else if nearer > @boxes[i] { nearer + 1 } else { nearer }
}

spec fn Pair.is_nearer_on(self, far: Pair, frame: Frame, i: Int) -> Bool {
  require 0 <= i < 3

  @separation(frame, i).abs() <= min(far.separation(frame, i).abs(), frame.axes[i].box_length)
}

proof fn images_are_nearer(frame: Frame, pair: Pair, i: Int) {
  require 0 <= i < 3

  spec length = frame.axes[i].box_length
  spec separation = pair.separation(frame, i)
  claim (separation + (pair.nearer_on(frame, i) - pair.boxes[i]) * length).abs()
    <= min(separation.abs(), length)
  claim (separation + (pair.second_on(frame, i) - pair.boxes[i]) * length).abs()
    <= min(separation.abs(), length)
}

proof fn shorter_separations_are_within_reach(x: Int, y: Int, z: Int, a: Int, b: Int, c: Int) {
  require is_within_reach(x, y, z), a.abs() <= x.abs(), b.abs() <= y.abs(), c.abs() <= z.abs()
  claim is_within_reach(a, b, c)

  prove a * a <= x * x and b * b <= y * y and c * c <= z * z
}

proof fn nearer_pair_is_heard(
  grid: Grid,
  frame: Frame,
  molecule_of: [u32],
  heard: [Touch],
  pair: Pair,
  near: Pair,
) {
  require grid.is_of(frame, molecule_of), grid.is_all_searched(heard)
  require pair.touches(frame, molecule_of), molecule_of[pair.other] < molecule_of[pair.one]
  require near.one == pair.one, near.other == pair.other
  require every i in 0..3 { near.is_nearer_on(pair, frame, i) }
  claim any touch in heard { touch.is_made_by(near, molecule_of) }

  shorter_separations_are_within_reach(
    pair.separation(frame, 0),
    pair.separation(frame, 1),
    pair.separation(frame, 2),
    near.separation(frame, 0),
    near.separation(frame, 1),
    near.separation(frame, 2),
  )
  near_pair_is_heard(grid, frame, molecule_of, heard, near)
}

proof fn far_pair_is_heard(
  grid: Grid,
  frame: Frame,
  molecule_of: [u32],
  heard: [Touch],
  pair: Pair,
) {
  require grid.is_of(frame, molecule_of), grid.is_all_searched(heard)
  require pair.touches(frame, molecule_of), molecule_of[pair.other] < molecule_of[pair.one]
  claim pair.is_shown_by(heard, molecule_of)

  near = Pair {
    ..pair,
    boxes: [pair.nearer_on(frame, 0), pair.nearer_on(frame, 1), pair.nearer_on(frame, 2)],
  }

  second = Pair {
    ..pair,
    boxes: [pair.second_on(frame, 0), pair.second_on(frame, 1), pair.second_on(frame, 2)],
  }

  prove every i in 0..3 {
    near.is_nearer_on(pair, frame, i) and second.is_nearer_on(pair, frame, i)
  } by {
    images_are_nearer(frame, pair, i)
  }

  nearer_pair_is_heard(grid, frame, molecule_of, heard, pair, near)
  nearer_pair_is_heard(grid, frame, molecule_of, heard, pair, second)
}

proof fn none_is_missed(grid: Grid, frame: Frame, molecule_of: [u32], heard: [Touch]) {
  require grid.is_of(frame, molecule_of), grid.is_all_searched(heard)
  claim every pair: Pair {
    if pair.touches(frame, molecule_of) and molecule_of[pair.other] < molecule_of[pair.one] {
      pair.is_shown_by(heard, molecule_of)
    }
  } by {
    far_pair_is_heard(grid, frame, molecule_of, heard, pair)
  }

  claim every pair: Pair {
    if pair.touches(frame, molecule_of)
        and molecule_of[pair.other] < molecule_of[pair.one]
        and every i in 0..3 { frame.axes[i].box_length >= 500 } {
      any touch in heard { touch.is_made_by(pair, molecule_of) }
    }
  } by {
    reach_limits_each_separation(
      pair.separation(frame, 0),
      pair.separation(frame, 1),
      pair.separation(frame, 2),
    )
    near_pair_is_heard(grid, frame, molecule_of, heard, pair)
  }
}
