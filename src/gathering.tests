import random

// Places one frame's molecules, given as their two ends, and returns where their low ends go.
fn Gatherer.place(
  edit self,
  box_length: BoxLength,
  ends: [(Int, Int)],
  mode: Mode = :together,
) -> List<Int> {
  kind = frame_kind(mode, is_first: @previous is none, is_written: true)
  moves = @next_moves(kind, ends.map(((low, high)) => Span { low, high }), box_length)
  List.filled_by(ends.size, i => ends[i].0 + moves[i] * box_length)
}

test "the largest molecule starts in the box, with the others beside it" {
  var gatherer = Gatherer.new([5, 9, 1])
  expect gatherer.place(100, [(2, 12), (380, 399), (-30, -30)]) == [102, 80, 70]
}

test "the first of two equal molecules is the anchor" {
  var gatherer = Gatherer.new([5, 5])
  expect gatherer.place(100, [(1, 2), (98, 99)]) == [1, -2]
}

test "a complex crosses the edge without a jump, and without parting" {
  var gatherer = Gatherer.new([9, 5])
  expect gatherer.place(100, [(70, 80), (80, 90)]) == [70, 80]
  expect gatherer.place(100, [(90, 100), (0, 10)]) == [90, 100]
  expect gatherer.place(100, [(25, 35), (35, 45)]) == [125, 135]
}

test "a molecule that binds to another image of the anchor is shown bound" {
  var gatherer = Gatherer.new([9, 5])
  expect gatherer.place(100, [(40, 60), (70, 80)]) == [40, 70]
  expect gatherer.place(100, [(40, 60), (0, 10)]) == [40, 0]
  expect gatherer.place(100, [(40, 60), (30, 40)]) == [40, 30]
}

test "molecules that may drift are gathered at first, and then never jump" {
  var gatherer = Gatherer.new([9, 5])
  expect gatherer.place(100, [(70, 90), (0, 10)], :drift) == [70, 100]
  expect gatherer.place(100, [(70, 90), (40, 50)], :drift) == [70, 140]
  expect gatherer.place(100, [(70, 90), (80, 90)], :drift) == [70, 180]
}

test "a complex that's longer than half the box isn't torn, even among ions" {
  var gatherer = Gatherer.new([100, 90, 20, 1, 1, 1])
  ends = [(0, 30), (54, 84), (32, 52), (85, 85), (86, 86), (87, 87)]
  expect gatherer.place(88, ends) == [0, 54, 32, 85, -2, -1]
}

test "if there's no gap, the molecules go nearest to the anchor" {
  var gatherer = Gatherer.new([9, 5, 5])
  expect gatherer.place(100, [(0, 120), (5, 6), (15, 16)]) == [0, 105, 15]
}

test "a box that breathes doesn't throw off a molecule that has drifted far" {
  mode = each(Mode.all)
  var gatherer = Gatherer.new([1])
  for tenths in 0..2000 {
    length = 1000 + tenths % 2 * 50
    place = tenths * length / 10
    expect gatherer.place(length, [(place % length, place % length)], mode) == [place]
  }
}

// Each molecule starts where the one before it ends, and is then thrown into another image.
test "a chain of molecules that fits in the box is put back together" (
  molecules: List<(u8, i8, Bool)>,
  spare: u8,
) {
  if molecules.is_empty() { return }
  box_length = molecules.sum(molecule => Int(molecule.0)) + spare + 1
  var true_lows = List<Int>(), ends = List<(Int, Int)>(), low = 0
  for (width, image, _) in molecules {
    true_lows.push(low)
    ends.push((low + image * box_length, low + width + image * box_length))
    low += width
  }

  var gatherer = Gatherer.new(molecules.map(molecule => if molecule.2 { 10 } else { 1 }))
  lows = gatherer.place(box_length, ends)
  expect lows.map(each => each - lows[0]) == true_lows
}

test "a middle that falls between two picometers is rounded up" {
  var at_top = Gatherer.new([2]), at_bottom = Gatherer.new([2])
  expect at_top.place(100, [(99, 100)]) == [-1]
  expect at_bottom.place(100, [(-1, 0)]) == [-1]
}

test "of two equally wide gaps, the first above the anchor is left on the outside" {
  var gatherer = Gatherer.new([9, 5])
  expect gatherer.place(100, [(10, 30), (65, 75)]) == [10, -35]
  expect gatherer.place(100, [(10, 30), (64, 75)]) == [10, 64]
}

test "an earlier place that's scaled with the box is rounded down" {
  // 51 becomes 51.51, and 102 is 51 above 51, which is more than half of the box.
  var gatherer = Gatherer.new([1])
  expect gatherer.place(100, [(51, 51)]) == [51]
  expect gatherer.place(101, [(102, 102)]) == [1]
}

// The rest of this file is a slow model, written from README.md and NOTES.md.

fn model_middle(low: Int, high: Int) -> Int { low + (high - low + 1) / 2 }

// Returns the image of `point` that's nearest to `target`, or the lower of two.
fn model_nearest(point: Int, target: Int, box_length: Int) -> Int {
  below = target - (target - point).floor_mod(box_length)
  if target - below <= below + box_length - target { below } else { below + box_length }
}

// Returns the middle of what's between the widest gap and its next image down. It walks up from the
// anchor, a picometer at a time.
fn model_center(box_length: Int, anchor: (Int, Int), large: [(Int, Int)]) -> Int {
  var center = model_middle(anchor.0, anchor.1), widest = 0, width = 0
  for at in anchor.0..anchor.0 + box_length {
    is_covered = large.any(((low, high)) => (at - low).floor_mod(box_length) < high - low)
    is_met = large.any(((low, _)) => (at - low).floor_mod(box_length) == 0)
    width = if is_covered { 0 } else if is_met { 1 } else { width + 1 }
    if width > widest {
      widest = width
      center = model_middle(at + 1 - box_length, at + 1 - width)
    }
  }

  center
}

// The boxes are tiny, so that gaps are often equal, and images often equally near.
test "every molecule goes where a slow model puts it" (seed: u64, mode: Mode) {
  var rng = random.new(seed)
  for _ in 0..20 {
    sizes = List.filled_by(rng.between(1, 5), _ => [1, 2, 3, 20, 21, 30][rng.below(6)])
    most = sizes.sorted()[sizes.size - 1]
    anchor = sizes.find(most) else panic("it's one of them")
    var gatherer = Gatherer.new(sizes), earlier = List<Int>(), earlier_length = 0
    for _ in 0..4 {
      length = BoxLength(rng.between(1, 24))
      ends = sizes.map(_ => {
        low = rng.between(-50, 50)
        (low, low + rng.below(6))
      })

      middles = ends.map(((low, high)) => model_middle(low, high))
      targets = earlier.map(middle => (middle * length).floor_div(earlier_length))
      wanted = if mode == :drift and not earlier.is_empty() {
        List.filled_by(sizes.size, i => model_nearest(middles[i], targets[i], length))
      } else {
        placed = if earlier.is_empty() {
          middles[anchor].floor_mod(length)
        } else {
          model_nearest(middles[anchor], targets[anchor], length)
        }

        var large = List<(Int, Int)>()
        for i, size in sizes {
          if 10 * size >= most { large.push(ends[i]) }
        }

        center = model_center(length, ends[anchor], large) + placed - middles[anchor]
        middles.map(middle => model_nearest(middle, center, length))
      }

      expect gatherer.place(length, ends, mode)
        == List.filled_by(sizes.size, i => ends[i].0 + wanted[i] - middles[i])
      (earlier, earlier_length) = (wanted, length)
    }
  }
}
