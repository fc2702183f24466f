import ./frame { Axis, BoxLength }
import ./samples { topology_of }

// Puts the atoms on a line along x, and returns each tie's molecule, leader and boxes on that axis.
fn ties_on_line(box_length: BoxLength, xs: [i32], bonds: [(u8, u8)]) -> List<(u32, u32, Int)> {
  wide = Axis { box_length: 5000, coordinates: xs.map(_ => i32(0)) }
  frame = Frame { step: 0, axes: [Axis { box_length, coordinates: xs }, wide, wide] }
  found = molecules.find(topology_of(List.filled(xs.size, "ab"), bonds))
  find_ties(frame, found).ties.map(tie => (tie.molecule, tie.leader, tie.boxes[0]))
}

test "the largest molecule leads, or the first of equals" {
  expect ties_on_line(4000, [100, 3700, 3800], [(1, 2)]) == [(0, 1, 1)]
  expect ties_on_line(4000, [100, 3700, 3800], []) == [(1, 0, -1), (2, 0, -1)]
}

test "molecules are tied through others, and a free one isn't tied" {
  expect ties_on_line(4000, [3900, 700, 2000, 8300], []) == [(1, 0, 1), (3, 0, -1)]
}

test "each complex has its own leader" {
  expect ties_on_line(4000, [0, 2000, 3900, 2100], []) == [(2, 0, -1), (3, 1, 0)]
}

test "a complex that goes right around the box isn't tied" {
  expect ties_on_line(1500, [0, 500, 1000], []) == []
  expect ties_on_line(1501, [0, 500, 1000], []) == [(1, 0, 0), (2, 0, 0)]
}

test "a molecule that's near its own image still leads" {
  expect ties_on_line(3000, [0, 1400, 2800, 4500], [(0, 1), (1, 2)]) == [(1, 0, -1)]
}

test "a complex still goes around the box after it joins a larger molecule" {
  var forest = Forest.new([1, 1, 9])
  forest.add(Touch { one: 1, other: 0, boxes: [0, 0, 0] })
  forest.add(Touch { one: 1, other: 0, boxes: [0, 1, 0] })
  forest.add(Touch { one: 2, other: 1, boxes: [0, 0, 0] })
  expect forest.tie_to_leader(0).leader == 2 and forest.goes_around[2]
}

// The bonds of chains of these sizes, whose atoms are numbered one after another.
fn chains(sizes: [Int]) -> List<(u8, u8)> {
  var bonds = List<(u8, u8)>(), first = 0
  for size in sizes {
    for atom in first + 1..first + size { bonds.push((u8(atom - 1), u8(atom))) }
    first += size
  }

  bonds
}

// Returns `count` places, from `low` up to `high`.
fn reaching(count: Size, low: i32, high: i32) -> List<i32> { List.filled(count - 1, low) + [high] }

test "a molecule is small if it has fewer than a tenth of the largest one's atoms" {
  // The ion at 0 touches both ends of the first molecule, and the second only touches one.
  others: List<i32> = [-700, -700, 0]
  expect ties_on_line(4000, reaching(10, 400, 3600) + others, chains([10, 2])) == []
  expect ties_on_line(4000, reaching(11, 400, 3600) + others, chains([11, 2])) == [(1, 0, 1)]
}

test "a small molecule follows the largest that it touches, or the first of equals" {
  // Two ions join the first two molecules in a loop.
  for (size, host, boxes) in [(11, 0, 0), (12, 1, 1)] {
    xs = reaching(11, 400, 1600) + reaching(size, 2400, 3600) + [0, 2000]
    expect ties_on_line(4000, xs, chains([11, size])) == [(2, u32(host), boxes), (3, u32(host), 0)]
  }
}

test "a small molecule that touches two images of the largest doesn't follow another" {
  xs = reaching(20, 400, 3600) + [450, 450, 0]
  expect ties_on_line(4000, xs, chains([20, 2])) == [(1, 0, 0)]
}

test "a small molecule follows a large one whose complex still goes around the box" {
  // The ion at -1300 only touches the other ion, so it has no host.
  xs = reaching(11, 0, 1800) + reaching(11, 2000, 3800) + [-1300, -1600]
  expect ties_on_line(4000, xs, chains([11, 11])) == [(3, 1, 1)]
}
