// One snapshot of a simulation. Lengths are whole picometers, so a move by a box length is exact.

pub type Step = Int where it >= 0
pub type BoxLength = Int where 1 <= it <= i32.max_value()

// The box is rectangular, so x, y and z can each be handled without the other two.
pub data Axis { box_length: BoxLength, coordinates: List<i32> }

pub data Frame { step: Step, axes: [Axis; 3] }
