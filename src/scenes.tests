// Draws molecules that touch in three dimensions, and says in a slow and obvious way where they
// belong.
import random { Rng }
import ./frame { Axis, BoxLength, Frame }
import ./samples { lowest_connected, topology_of }
import ./topology { Topology }

// Each molecule is known by its lowest atom.
pub data Scene { topology: Topology, molecule_of: List<Int> }

// Each atom begins a molecule, or is bonded to an earlier atom, so the molecules are interleaved.
// In half of the scenes, one molecule then grows so that those of one atom, or two, may be small.
pub fn Scene.draw(edit rng: Rng) -> Scene {
  var atom_count = rng.between(2, 14), pairs = List<(u8, u8)>()
  for atom in 1..atom_count {
    if rng.chance(0.6) { pairs.push((u8(rng.below(atom)), u8(atom))) }
  }

  if rng.chance(0.5) {
    stem = rng.below(atom_count)
    for _ in 0..rng.between(8, 20) {
      pairs.push((u8(stem), u8(atom_count)))
      atom_count += 1
    }
  }

  topology = topology_of(List.filled(atom_count, "ab"), pairs)
  Scene { topology, molecule_of: lowest_connected(topology) }
}

// Most molecules begin near an earlier atom. Half of the frames are on a coarse lattice, where
// atoms are often exactly 500 pm apart.
pub fn Scene.draw_frame(self, edit rng: Rng) -> Frame {
  unit = if rng.chance(0.5) { 100 } else { 1 }
  var frame = Frame { step: 0, axes: [Axis { box_length: 1, coordinates: [] }; 3] }
  for edit axis in frame.axes {
    longest = if rng.chance(0.2) { 1500 } else { 6000 }
    axis.box_length = BoxLength(unit * rng.between(200 / unit, longest / unit))
  }

  for atom in 0..@molecule_of.size {
    bond = @topology.bonds.first_where(each => each.second == atom)
    neighbor = if atom > 0 and rng.chance(0.8) { rng.below(atom) } else { none }
    for edit axis in frame.axes {
      (center, spread) = if bond is some(found) {
        (Int(axis.coordinates[found.first]), (axis.box_length - 1) / 2)
      } else if neighbor is some(other) {
        (Int(axis.coordinates[other]), 400)
      } else {
        (0, Int(axis.box_length))
      }

      axis.coordinates.push(i32(center + unit * rng.between(-spread / unit, spread / unit)))
    }
  }

  scattered(frame, edit rng)
}

// Throws each atom into some image.
pub fn scattered(take frame: Frame, edit rng: Rng) -> Frame {
  for edit axis in frame.axes {
    for edit coordinate in axis.coordinates {
      coordinate = i32(coordinate + rng.between(-3, 3) * axis.box_length)
    }
  }

  frame
}

// The atom `one` is within 500 pm of where `other` would be if it were moved by `boxes`.
pub data NearPair { one: Int, other: Int, boxes: [Int; 3] }

// Returns the moves that bring `other` within 500 pm of `one` on this axis, each with the
// separation that it leaves.
fn near_images(axis: Axis, one: Int, other: Int) -> List<(Int, Int)> {
  separation = Int(axis.coordinates[other]) - axis.coordinates[one]
  var images = List<(Int, Int)>()
  for boxes in (-500 - separation).ceil_div(axis.box_length)..=(500 - separation).floor_div(
    axis.box_length
  ) {
    images.push((boxes, separation + boxes * axis.box_length))
  }

  images
}

// Lists every pair of atoms that make two molecules touch, in both directions.
pub fn Scene.near_pairs(self, frame: Frame) -> List<NearPair> {
  var pairs = List<NearPair>()
  for one in 0..@molecule_of.size {
    for other in 0..@molecule_of.size {
      if @molecule_of[one] == @molecule_of[other] { continue }
      for (i, x) in near_images(frame.axes[0], one, other) {
        for (j, y) in near_images(frame.axes[1], one, other) {
          for (k, z) in near_images(frame.axes[2], one, other) {
            if x * x + y * y + z * z <= 500 * 500 {
              pairs.push(NearPair { one, other, boxes: [i, j, k] })
            }
          }
        }
      }
    }
  }

  pairs
}

fn Scene.size_of(self, molecule: Int) -> Int { @molecule_of.count(each => each == molecule) }

// Whether a molecule touches an image of another that isn't the one in the frame, leaving out those
// of one atom.
pub fn Scene.loses_bonded_touch(self, frame: Frame) -> Bool {
  @near_pairs(frame).any(pair => {
    pair.boxes != [0, 0, 0] and [pair.one, pair.other].all(atom => @size_of(@molecule_of[atom]) > 1)
  })
}

fn Scene.largest_first(self) -> List<Int> {
  Set.of(@molecule_of).keys().sorted_by(molecule => (-@size_of(molecule), molecule))
}

fn Scene.is_large(self, molecule: Int) -> Bool {
  10 * @size_of(molecule) >= @size_of(@largest_first()[0])
}

fn Scene.move(self, edit frame: Frame, molecule: Int, boxes: [Int; 3]) {
  for i, edit axis in frame.axes {
    for atom, edit coordinate in axis.coordinates {
      if @molecule_of[atom] == molecule {
        coordinate = i32(coordinate + boxes[i] * axis.box_length)
      }
    }
  }
}

// Rebuilds each complex that these pairs make around its largest molecule, if that keeps all of its
// touches. Returns the molecules of the other complexes, which are left where they are.
fn Scene.rebuild(self, edit frame: Frame, pairs: [NearPair]) -> Set<Int> {
  var done = Set<Int>(), around = Set<Int>()
  for largest in @largest_first() {
    if done.has(largest) { continue }
    var moves = Map.of_pairs([(largest, [0, 0, 0])]), keeps_every_touch = true, known = 0
    while known < moves.size {
      known = moves.size
      for pair in pairs {
        [i, j, k] = moves.get(@molecule_of[pair.one]) else continue
        wanted = [i + pair.boxes[0], j + pair.boxes[1], k + pair.boxes[2]]
        if moves.get_or_insert(@molecule_of[pair.other], wanted) != wanted {
          keeps_every_touch = false
        }
      }
    }

    done.extend(moves.keys())
    if keeps_every_touch {
      for molecule, boxes in moves { @move(edit frame, molecule, boxes) }
    } else {
      around.extend(moves.keys())
    }
  }

  around
}

// Takes a frame of whole molecules that have just been gathered, and moves those that touch as
// README.md says.
pub fn Scene.with_touches_kept(self, take frame: Frame) -> Frame {
  pairs = @near_pairs(frame)
  around = @rebuild(edit frame, pairs)
  large = @largest_first().filter(molecule => around.has(molecule) and @is_large(molecule))
  _ = @rebuild(
    edit frame,
    pairs.filter(pair => large.has(@molecule_of[pair.one]) and large.has(@molecule_of[pair.other])),
  )

  remaining = @near_pairs(frame)
  for small in around {
    if @is_large(small) { continue }
    own = remaining.filter(pair => @molecule_of[pair.other] == small)
    host = large.first_where(molecule => own.any(pair => @molecule_of[pair.one] == molecule))
      else continue
    images = own.filter(pair => @molecule_of[pair.one] == host).map(pair => pair.boxes)
    if Set.of(images).size == 1 { @move(edit frame, small, images[0]) }
  }

  frame
}
