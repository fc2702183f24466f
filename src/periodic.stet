// Moves along one axis of a periodic box. Coordinates that differ by whole box lengths are *images*
// of one another: they stand for the same place.
import ./frame { Axis, BoxLength }

// An atom would have to move to a coordinate that a recording can't hold.
pub data OutOfRange {}

pub spec fn is_image(one: Int, other: Int, box_length: BoxLength) -> Bool {
  one.floor_mod(box_length) == other.floor_mod(box_length)
}

// Whether two axes have the same box and atoms, with each atom moved only by whole box lengths.
pub spec fn is_same_scene(one: Axis, other: Axis) -> Bool {
  one.box_length == other.box_length
    and one.coordinates.size == other.coordinates.size
    and every atom in 0..one.coordinates.size {
      is_image(one.coordinates[atom], other.coordinates[atom], one.box_length)
    }
}

// Whether no image of `coordinate` is nearer to `target`, and no lower one is as near.
pub spec fn is_nearest(coordinate: Int, target: Int, box_length: Int) -> Bool {
  -box_length <= 2 * (coordinate - target) < box_length
}

// Returns how many box lengths to add to `coordinate` to bring it nearest to `target`. If two
// images are equally near, it chooses the lower, so the answer doesn't depend on which image it's
// given.
pub fn boxes_toward(coordinate: Int, target: Int, box_length: BoxLength) -> Int {
  claim is_nearest(coordinate + result * box_length, target, box_length)

  -(coordinate - target + box_length / 2).floor_div(box_length)
}

pub fn moved(coordinate: Int, boxes: Int, box_length: BoxLength) -> i32 {
  claim if succeeds { result == coordinate + boxes * box_length }
  claim if succeeds { is_image(result, coordinate, box_length) }

  i32.of(coordinate + boxes * box_length) else fail OutOfRange {}
}

pub fn nearest_image(coordinate: Int, target: Int, box_length: BoxLength) -> Int {
  claim is_image(result, coordinate, box_length)
  claim 2 * (result - target).abs() <= box_length

  coordinate + boxes_toward(coordinate, target, box_length) * box_length
}
