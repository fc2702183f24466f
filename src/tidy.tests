import random { Rng }
import ./frame { BoxLength }
import ./samples { lowest_connected, topology_of }
import ./scenes { Scene }

fn bonded(atom_count: Size, pairs: [(u8, u8)]) -> Topology {
  topology_of(List.filled(atom_count, "ab"), pairs)
}

// Tidies a frame whose three axes are alike, and returns the coordinates on one of them.
fn Tidier.tidy_line(
  edit self,
  box_length: BoxLength,
  coordinates: [i32],
  is_written: Bool = true,
) -> List<i32> {
  axis = Axis { box_length, coordinates }
  [x, y, z] = @tidy(Frame { step: 0, axes: [axis, axis, axis] }, is_written).frame.axes
  expect x == y and y == z
  x.coordinates
}

// Returns where each atom is, measured from the first.
fn shape(coordinates: [i32]) -> List<Int> { coordinates.map(each => Int(each) - coordinates[0]) }

test "a molecule that's torn across the edge is made whole" {
  var tidier = Tidier.new(bonded(3, [(2, 1), (0, 2)]))
  expect shape(tidier.tidy_line(100, [90, 10, 0])) == [0, 20, 10]
}

test "a chain may be longer than the box" {
  var tidier = Tidier.new(bonded(5, [(0, 1), (1, 2), (2, 3), (3, 4)]))
  expect shape(tidier.tidy_line(100, [0, 40, 80, 20, 60])) == [0, 40, 80, 120, 160]
}

test "a ring is closed, unless it goes right around the box" {
  var tidier = Tidier.new(bonded(3, [(0, 1), (1, 2), (2, 0)]))
  expect shape(tidier.tidy_line(100, [95, 5, 15])) == [0, 10, 20]
  expect tidier.tidy_line(100, [0, 33, 66]) fails StillBroken { bond: Bond { first: 1, second: 2 } }
}

test "a ring with a bond of exactly half the box may count as going around it" {
  var tidier = Tidier.new(bonded(3, [(0, 1), (1, 2), (2, 0)]))
  expect shape(tidier.tidy_line(100, [0, 50, 75])) == [0, -50, -25]
  expect tidier.tidy_line(100, [0, 50, 25]) fails StillBroken { .. }
}

test "a molecule that's too long for 32 bits is refused" {
  var tidier = Tidier.new(bonded(6, [(0, 1), (1, 2), (2, 3), (3, 4), (4, 5)]))
  coordinates = List.filled_by(6, atom => i32(atom * 900_000_000 % 2_000_000_000))
  expect tidier.tidy_line(2_000_000_000, coordinates) fails periodic.OutOfRange {}
}

// Each atom has its true place, which is within half a box of the others, and is then thrown into
// another image.
test "any molecule gets its true shape back" (atoms: List<(u8, i8)>, pairs: List<(u8, u8)>) {
  if atoms.is_empty() { return }
  topology = bonded(atoms.size, pairs)
  var tidier = Tidier.new(topology)
  whole = tidier.tidy_line(511, atoms.map(((place, image)) => i32(place + 511 * Int(image))))
  for atom, lowest in lowest_connected(topology) {
    expect whole[atom] - whole[lowest] == Int(atoms[atom].0) - atoms[lowest].0
  }
}

// Tidies a frame for each of several box lengths, with each atom thrown into the given image first.
fn tidy_all(
  topology: Topology,
  mode: Mode,
  frames: [(BoxLength, List<i32>)],
  images: [i8],
) -> List<(BoxLength, List<i32>)> {
  var tidier = Tidier.new(topology, mode)
  frames.map(((length, places)) => {
    thrown = List.filled_by(places.size, i => i32(places[i] + length * images[i % images.size]))
    (length, tidier.tidy_line(length, thrown))
  })
}

test "the result doesn't depend on the images given, and tidying it again changes nothing" (
  mode: Mode,
  steps: List<(u8, [u8; 5])>,
  images: [i8; 5],
) {
  topology = bonded(5, [(0, 3), (1, 2)])
  frames = steps.map(((extra, places)) => (BoxLength(200 + Int(extra)), places.map(x => i32(x))))
  tidied = tidy_all(topology, mode, frames, [0])
  expect tidy_all(topology, mode, frames, images) == tidied
  expect tidy_all(topology, mode, tidied, [0]) == tidied
}

// The sums behind a move are only guarded, so this looks for an overflow with huge and tiny boxes.
test "any frames that a file can hold are tidied or refused, without a panic" (
  mode: Mode,
  frames: List<(BoxLength, [i32; 4], Bool)>,
  pairs: List<(u8, u8)>,
) {
  var tidier = Tidier.new(bonded(4, pairs), mode)
  for (length, places, is_written) in frames {
    tidied = tidier.tidy_line(length, places, is_written) catch _ { return }
    for atom, place in places { expect (Int(tidied[atom]) - place) % length == 0 }
  }
}

// The chain is drawn where it belongs, with its middle in the box, and is then wrapped into it.
test "a molecule is refused as too large only if it doesn't fit where it belongs" (seed: u64) {
  var rng = random.new(seed)
  for _ in 0..50 {
    length = BoxLength(rng.between(1 << 28, i32.max_value()))
    longest_bond = (length - 1) / 2
    var chain: List<Int> = [0], pairs = List<(u8, u8)>()
    for atom in 1..rng.between(2, 16) {
      chain.push(chain[atom - 1] + rng.between(-longest_bond / 4, longest_bond))
      pairs.push((u8(atom - 1), u8(atom)))
    }

    if rng.chance(0.5) { chain.reverse() }
    ends = chain.sorted()
    shift = rng.below(length) - (ends[0] + ends[ends.size - 1]).ceil_div(2)
    truth = chain.filter_map(place => i32.of(place + shift))
    wrapped = chain.map(place => i32((place + shift).floor_mod(length)))
    var tidier = Tidier.new(bonded(chain.size, pairs))
    if truth.size == chain.size {
      expect tidier.tidy_line(length, wrapped) == truth
    } else {
      expect tidier.tidy_line(length, wrapped) fails periodic.OutOfRange {}
    }
  }
}

// Makes the molecules whole, and gathers them with no regard for which of them touch.
fn Tidier.only_gather(edit self, take frame: Frame) -> Frame {
  for i, edit axis in frame.axes {
    reassembly.make_whole(edit axis, @molecules)
    moves = @gatherers[i].next_moves(:gathered, find_spans(axis, @molecules), axis.box_length)
    move_molecules(edit axis, @molecules, moves)
  }

  frame
}

test "molecules that touch are written touching, and the rest are just gathered" (seed: u64) {
  var rng = random.new(seed)
  for _ in 0..10 {
    scene = Scene.draw(edit rng)
    var tidier = Tidier.new(scene.topology), plain = Tidier.new(scene.topology)
    for _ in 0..3 {
      frame = scene.draw_frame(edit rng)
      expect tidier.tidy(frame).frame == scene.with_touches_kept(plain.only_gather(frame))
    }
  }
}

// Moves each molecule by less than half a box.
fn wander(scene: Scene, take frame: Frame, edit rng: Rng) -> Frame {
  for edit axis in frame.axes {
    limit = (axis.box_length - 1) / 2
    steps = scene.molecule_of.map(_ => rng.between(-limit, limit))
    for atom, edit coordinate in axis.coordinates {
      coordinate = i32(coordinate + steps[scene.molecule_of[atom]])
    }
  }

  frame
}

test "molecules that may drift start out touching, and then just follow their paths" (seed: u64) {
  var rng = random.new(seed)
  for _ in 0..10 {
    scene = Scene.draw(edit rng)
    var tidier = Tidier.new(scene.topology, :drift), plain = Tidier.new(scene.topology)
    var truth = scene.with_touches_kept(plain.only_gather(scene.draw_frame(edit rng)))
    for _ in 0..3 {
      expect tidier.tidy(scenes.scattered(truth, edit rng)).frame == truth
      truth = wander(scene, truth, edit rng)
    }
  }
}

test "frames that aren't written change no coordinate or loss in those that are" (
  seed: u64,
  mode: Mode,
) {
  var rng = random.new(seed)
  for _ in 0..10 {
    scene = Scene.draw(edit rng)
    var full = Tidier.new(scene.topology, mode), thinned = Tidier.new(scene.topology, mode)
    for step in 0..6 {
      frame = Frame { ..scene.draw_frame(edit rng), step }
      expected = full.tidy(frame)
      if step == 0 or rng.chance(0.4) {
        expect thinned.tidy(frame) == expected
      } else {
        expect thinned.tidy(frame, is_written: false).loss is none
      }
    }
  }
}

// The free atom goes around the longest box again and again, so its path leaves 32 bits.
test "a frame that isn't written only needs room for the paths that are followed" (mode: Mode) {
  var tidier = Tidier.new(bonded(3, [(0, 1)]), mode)
  length = BoxLength(i32.max_value())
  frames = [0, 1, 2, 3, 4, 5].map(step => {
    free = i32((1_000_000_000 + step * 900_000_000) % length)
    Frame {
      step,
      axes: [Axis { box_length: length, coordinates: [1_000_000_000, 1_000_000_100, free] }; 3],
    }
  })

  _ = tidier.tidy(frames[0])
  _ = tidier.tidy(frames[1], is_written: false)
  if mode == :drift {
    expect tidier.tidy(frames[2], is_written: false) fails periodic.OutOfRange {}
  } else {
    for frame in frames[2..5] { _ = tidier.tidy(frame, is_written: false) }
    expect tidier.tidy(frames[5]).frame == frames[5]
  }
}
