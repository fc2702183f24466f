// One snapshot of a simulation. Lengths are whole picometers, so a move by a box length is exact.

pub type Step = Int where it >= 0
pub type BoxLength = Int where 1 <= it <= i32.max_value()

// The box is rectangular, so an atom can be moved along one axis without regard to the other two.
pub data Axis { box_length: BoxLength, coordinates: List<i32> }

// An atom's coordinate. Claims need a value for any number, so one that isn't an atom's has 0.
pub spec fn Axis.at(self, atom: Int) -> Int { @coordinates.get(atom) else 0 }

pub data Frame { step: Step, axes: [Axis; 3] }

pub spec fn Frame.has_atoms(self, count: Int) -> Bool {
  every i in 0..3 { @axes[i].coordinates.size == count }
}
