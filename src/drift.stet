// Finds out whether molecules that have followed their own paths have lost a touch. Those of one
// atom don't count, since free ions are always meeting some image of another molecule.
import ./frame { Frame }
import ./molecules { Molecules }
import ./touches { Listener, Pair, Touch }

// Whether two molecules, each of more than one atom, touch in an image that isn't where they are.
pub spec fn has_drift_loss(frame: Frame, molecules: Molecules) -> Bool {
  opaque
  any pair: Pair { is_lost(pair, frame, molecules) }
}

spec fn is_lost(pair: Pair, frame: Frame, molecules: Molecules) -> Bool {
  pair.touches(frame, molecules.molecule_of)
    and pair.boxes != [0, 0, 0]
    and molecules.size_of(molecules.molecule_of[pair.one]) > 1
    and molecules.size_of(molecules.molecule_of[pair.other]) > 1
}

// The molecules have to be whole.
pub fn finds_drift_loss(frame: Frame, molecules: Molecules) -> Bool {
  proved require molecules.is_numbered()
  claim result == has_drift_loss(frame, molecules)

  // This saves a search that can't find anything.
  sizes = molecules.sizes()
  if sizes.count(size => size > 1) < 2 { return false }

  var watcher = Watcher { sizes }
  touches.report_touches(frame, molecules.molecule_of, edit watcher)

  // A touch is only reported from one of its two sides.
  prove every pair: Pair {
    if is_lost(pair, frame, molecules) { watcher.has_found_loss }
  } by {
    touches.touching_is_mutual(pair, frame, molecules.molecule_of)
  }

  watcher.has_found_loss
}

type Watcher {
  sizes: List<Int>,
  has_found_loss: Bool = false,
  touches: ProofOnly<List<Touch>> = proof_only([]),
}
  claim @has_found_loss == any touch in @touches { is_loss(touch, @sizes) }

spec fn is_loss(touch: Touch, sizes: [Int]) -> Bool {
  touch.boxes != [0, 0, 0]
    and (sizes.get(touch.one) else 0) > 1
    and (sizes.get(touch.other) else 0) > 1
}

Watcher is Listener {
  spec fn heard(self) -> [Touch] { @touches }

  fn hear(edit self, touch: Touch) {
    if touch.boxes != [0; 3] and @sizes[touch.one] > 1 and @sizes[touch.other] > 1 {
      @has_found_loss = true
    }

    @touches = proof_only(@touches + [touch])
  }
}
