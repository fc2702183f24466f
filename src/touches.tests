import random
import ./frame { Axis }
import ./scenes { Scene }

type Collector { found: List<Touch> = [] }

Collector is Listener {
  spec fn heard(self) -> [Touch] { @found }
  fn hear(edit self, touch: Touch) { @found.push(touch) }
}

fn all_touches(frame: Frame, molecule_of: [u32]) -> List<Touch> {
  var collector = Collector {}
  report_touches(frame, molecule_of, edit collector)
  collector.found
}

// Returns the moves that make an atom at the origin touch one at `place`, in a cubic box.
fn moves_to_touch(box_length: BoxLength, place: [i32; 3]) -> List<[Int; 3]> {
  var frame = Frame { step: 0, axes: [Axis { box_length, coordinates: [0] }; 3] }
  for i, edit axis in frame.axes { axis.coordinates.push(place[i]) }
  all_touches(frame, [0, 1]).map(touch => touch.boxes).sorted_by(boxes => boxes[0])
}

test moves_to_touch {
  4000, [300, 0, -400]         => [[0, 0, 0]]
  4000, [300, 1, -400]         => []
  4000, [3500, 8000, -4000]    => [[1, 2, -1]]
  4000, [3499, 8000, -4000]    => []
  1000, [500, 0, 0]            => [[0, 0, 0], [1, 0, 0]]
  1001, [500, 0, 0]            => [[0, 0, 0]]
  2147483647, [-2147483648; 3] => [[-1, -1, -1]]
}

test "in a tiny box, a few of the countless touching images are enough" {
  expect moves_to_touch(1, [7, 7, 7]).size == 27
}

test "a molecule doesn't touch itself or its own image" {
  axis = Axis { box_length: 1000, coordinates: [0, 100, 500, 900] }
  expect all_touches(Frame { step: 0, axes: [axis; 3] }, [0, 0, 0, 0]) == []
}

test "the cells find the same touches as trying every pair of atoms" (seed: u64) {
  var rng = random.new(seed)
  for _ in 0..10 {
    scene = Scene.draw(edit rng)
    frame = scene.draw_frame(edit rng)
    molecule_of = scene.molecule_of.map(molecule => u32(molecule))
    expected = Set.of(
      scene.near_pairs(frame)
        .map(pair => {
          Touch { one: molecule_of[pair.one], other: molecule_of[pair.other], boxes: pair.boxes }
        })
        .filter(touch => touch.other < touch.one)
    )

    found = Set.of(all_touches(frame, molecule_of))
    expect expected.has_all(found)

    // In a box that's shorter than a touch, the farther images are left out.
    if frame.axes.all(axis => axis.box_length >= 500) { expect found == expected }
  }
}
