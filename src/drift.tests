import ./frame { Axis, BoxLength }
import ./samples { topology_of }

// Four atoms lie along x, and the first two are bonded. The last two are a molecule, or two ions.
fn loses_touch_along_x(box_length: BoxLength, xs: [i32; 4], has_ions: Bool) -> Bool {
  pairs: List<(u8, u8)> = if has_ions { [(0, 1)] } else { [(0, 1), (2, 3)] }
  flat = Axis { box_length: 9000, coordinates: [0, 0, 0, 0] }
  frame = Frame { step: 0, axes: [Axis { box_length, coordinates: xs }, flat, flat] }
  finds_drift_loss(frame, molecules.find(topology_of(["ab", "ab", "ab", "ab"], pairs)))
}

test loses_touch_along_x {
  3000, [0, 100, 600, 700], false     => false  // They touch where they are.
  3000, [0, 100, 2400, 2500], false   => true
  3000, [0, 100, 2400, 2499], false   => false
  3000, [0, 100, -8400, -8300], false => true
  3000, [0, 100, 2400, 2500], true    => false
  3000, [0, 100, 1500, 4500], true    => false
  1200, [0, 100, 600, 700], false     => true  // They touch in another image too.
  300, [0, 100, 100, 200], false      => true
}
