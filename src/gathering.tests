// Places one frame's molecules, given as their two ends, and returns where their low ends go.
fn Gatherer.place(edit self, box_length: BoxLength, ends: [(Int, Int)]) -> List<Int> {
  moves = @next_moves(ends.map(((low, high)) => Span { low, high }), box_length)
  List.filled_by(ends.size, i => ends[i].0 + moves[i] * box_length)
}

test "the largest molecule starts in the box, with the others beside it" {
  var gatherer = Gatherer.new([5, 9, 1])
  expect gatherer.place(100, [(2, 12), (380, 399), (-30, -30)]) == [102, 80, 70]
}

test "the first of two equal molecules is the anchor" {
  var gatherer = Gatherer.new([5, 5])
  expect gatherer.place(100, [(1, 2), (98, 99)]) == [1, -2]
}

test "a complex crosses the edge without a jump, and without parting" {
  var gatherer = Gatherer.new([9, 5])
  expect gatherer.place(100, [(70, 80), (80, 90)]) == [70, 80]
  expect gatherer.place(100, [(90, 100), (0, 10)]) == [90, 100]
  expect gatherer.place(100, [(25, 35), (35, 45)]) == [125, 135]
}

test "a molecule that binds to another image of the anchor is shown bound" {
  var gatherer = Gatherer.new([9, 5])
  expect gatherer.place(100, [(40, 60), (70, 80)]) == [40, 70]
  expect gatherer.place(100, [(40, 60), (0, 10)]) == [40, 0]
  expect gatherer.place(100, [(40, 60), (30, 40)]) == [40, 30]
}

test "molecules that may drift are gathered at first, and then never jump" {
  var gatherer = Gatherer.new([9, 5], :drift)
  expect gatherer.place(100, [(70, 90), (0, 10)]) == [70, 100]
  expect gatherer.place(100, [(70, 90), (40, 50)]) == [70, 140]
  expect gatherer.place(100, [(70, 90), (80, 90)]) == [70, 180]
}

test "a complex that's longer than half the box isn't torn, even among ions" {
  var gatherer = Gatherer.new([100, 90, 20, 1, 1, 1])
  ends = [(0, 30), (54, 84), (32, 52), (85, 85), (86, 86), (87, 87)]
  expect gatherer.place(88, ends) == [0, 54, 32, 85, -2, -1]
}

test "if there's no gap, the molecules go nearest to the anchor" {
  var gatherer = Gatherer.new([9, 5, 5])
  expect gatherer.place(100, [(0, 120), (5, 6), (15, 16)]) == [0, 105, 15]
}

test "a box that breathes doesn't throw off a molecule that has drifted far" {
  var gatherer = Gatherer.new([1], each(Mode.all))
  for tenths in 0..2000 {
    length = 1000 + tenths % 2 * 50
    place = tenths * length / 10
    expect gatherer.place(length, [(place % length, place % length)]) == [place]
  }
}

// Each molecule starts where the one before it ends, and is then thrown into another image.
test "a chain of molecules that fits in the box is put back together" (
  molecules: List<(u8, i8, Bool)>,
  spare: u8,
) {
  if molecules.is_empty() { return }
  box_length = molecules.sum(molecule => Int(molecule.0)) + spare + 1
  var true_lows = List<Int>(), ends = List<(Int, Int)>(), low = 0
  for (width, image, _) in molecules {
    true_lows.push(low)
    ends.push((low + image * box_length, low + width + image * box_length))
    low += width
  }

  var gatherer = Gatherer.new(molecules.map(molecule => if molecule.2 { 10 } else { 1 }))
  lows = gatherer.place(box_length, ends)
  expect lows.map(each => each - lows[0]) == true_lows
}
