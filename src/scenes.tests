// Draws molecules that touch in three dimensions, and says in a slow and obvious way where they
// belong.
import random { Rng }
import ./frame { Axis, BoxLength, Frame }
import ./samples { lowest_connected, topology_of }
import ./topology { Topology }

// Each molecule is known by its lowest atom.
pub data Scene { topology: Topology, molecule_of: List<Int> }

// Each atom begins a molecule, or is bonded to an earlier atom, so the molecules are interleaved.
pub fn Scene.draw(edit rng: Rng) -> Scene {
  atom_count = rng.between(2, 14)
  var pairs = List<(u8, u8)>()
  for atom in 1..atom_count {
    if rng.chance(0.6) { pairs.push((u8(rng.below(atom)), u8(atom))) }
  }

  topology = topology_of(List.filled(atom_count, "ab"), pairs)
  Scene { topology, molecule_of: lowest_connected(topology) }
}

// Most molecules begin near an earlier atom. Half of the frames are on a coarse lattice, where
// atoms are often exactly 500 pm apart.
pub fn Scene.draw_frame(self, edit rng: Rng) -> Frame {
  unit = if rng.chance(0.5) { 100 } else { 1 }
  var frame = Frame { step: 0, axes: [Axis { box_length: 1, coordinates: [] }; 3] }
  for edit axis in frame.axes {
    longest = if rng.chance(0.2) { 1500 } else { 6000 }
    axis.box_length = BoxLength(unit * rng.between(200 / unit, longest / unit))
  }

  for atom in 0..@molecule_of.size {
    bond = @topology.bonds.first_where(each => each.second == atom)
    neighbor = if atom > 0 and rng.chance(0.8) { rng.below(atom) } else { none }
    for edit axis in frame.axes {
      (center, spread) = if bond is some(found) {
        (Int(axis.coordinates[found.first]), (axis.box_length - 1) / 2)
      } else if neighbor is some(other) {
        (Int(axis.coordinates[other]), 400)
      } else {
        (0, Int(axis.box_length))
      }

      axis.coordinates.push(i32(center + unit * rng.between(-spread / unit, spread / unit)))
    }
  }

  scattered(frame, edit rng)
}

// Throws each atom into some image.
pub fn scattered(take frame: Frame, edit rng: Rng) -> Frame {
  for edit axis in frame.axes {
    for edit coordinate in axis.coordinates {
      coordinate = i32(coordinate + rng.between(-3, 3) * axis.box_length)
    }
  }

  frame
}

// The atom `one` is within 500 pm of where `other` would be if it were moved by `boxes`.
pub data NearPair { one: Int, other: Int, boxes: [Int; 3] }

// Returns the moves that bring `other` within 500 pm of `one` on this axis, with the gaps left.
fn near_images(axis: Axis, one: Int, other: Int) -> List<(Int, Int)> {
  gap = Int(axis.coordinates[other]) - axis.coordinates[one]
  var images = List<(Int, Int)>()
  for boxes in (-500 - gap).ceil_div(axis.box_length)..=(500 - gap).floor_div(axis.box_length) {
    images.push((boxes, gap + boxes * axis.box_length))
  }

  images
}

// Lists every pair of atoms that make two molecules touch, in both directions.
pub fn Scene.near_pairs(self, frame: Frame) -> List<NearPair> {
  var pairs = List<NearPair>()
  for one in 0..@molecule_of.size {
    for other in 0..@molecule_of.size {
      if @molecule_of[one] == @molecule_of[other] { continue }
      for (i, x) in near_images(frame.axes[0], one, other) {
        for (j, y) in near_images(frame.axes[1], one, other) {
          for (k, z) in near_images(frame.axes[2], one, other) {
            if x * x + y * y + z * z <= 500 * 500 {
              pairs.push(NearPair { one, other, boxes: [i, j, k] })
            }
          }
        }
      }
    }
  }

  pairs
}

// Takes a frame of whole molecules. Each complex is rebuilt around its largest molecule, if that
// keeps all of its touches, and all else is left where it is.
pub fn Scene.with_touches_kept(self, take frame: Frame) -> Frame {
  pairs = @near_pairs(frame)
  largest_first = @molecule_of.sorted_by(molecule => {
    (-@molecule_of.count(each => each == molecule), molecule)
  })

  var done = Set<Int>()
  for largest in largest_first {
    if done.has(largest) { continue }
    var moves = Map.of_pairs([(largest, [0, 0, 0])]), keeps_every_touch = true, known = 0
    while known < moves.size {
      known = moves.size
      for pair in pairs {
        [i, j, k] = moves.get(@molecule_of[pair.one]) else continue
        wanted = [i + pair.boxes[0], j + pair.boxes[1], k + pair.boxes[2]]
        if moves.get_or_insert(@molecule_of[pair.other], wanted) != wanted {
          keeps_every_touch = false
        }
      }
    }

    done.extend(moves.keys())
    if not keeps_every_touch { continue }
    for atom, molecule in @molecule_of {
      boxes = moves.get(molecule) else continue
      for i, edit axis in frame.axes {
        axis.coordinates[atom] = i32(axis.coordinates[atom] + boxes[i] * axis.box_length)
      }
    }
  }

  frame
}
