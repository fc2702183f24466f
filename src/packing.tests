fn frame_of(step: Step, box_length: BoxLength, points: [(i32, i32, i32)]) -> Frame {
  axes = [
    Axis { box_length, coordinates: points.map(point => point.0) },
    Axis { box_length, coordinates: points.map(point => point.1) },
    Axis { box_length, coordinates: points.map(point => point.2) },
  ]
  Frame { step, axes }
}

fn read_back(bytes: [u8], atom_count: Size, wanted: [u32]) -> Frame {
  decode(decode_summary(bytes[..summary_size]), bytes[summary_size..], u32(atom_count), wanted)
}

fn sample() -> List<u8> {
  encode(frame_of(258, 100, [(3, -1, 7), (9, 0, 7), (7, -1, 7)]))
}

// Changes some bytes of the sample's summary, and gives it a checksum to match.
fn forged(at: Size, replacement: [u8]) -> List<u8> {
  var bytes = sample()
  bytes[at..at + replacement.size].copy_from(replacement)
  checksum = crc.crc32(0, bytes[..39])
  bytes.store_le32(39, checksum)
  bytes
}

test "the layout, worked by hand" {
  // x is 0, 6 and 4 above 3, in three bits each. y is 0, 1 and 0 above -1. z takes no bits.
  positions: List<u8> = [0b00_110_000, 0b1, 0b010]
  var expected: List<u8> = [2, 1, 0, 0, 0, 0, 0, 0]
  expected.extend([100, 0, 0, 0, 3, 0, 0, 0, 3])
  expected.extend([100, 0, 0, 0, 255, 255, 255, 255, 1])
  expected.extend([100, 0, 0, 0, 7, 0, 0, 0, 0])
  expected.put_le32(crc.crc32(0, positions))
  expected.put_le32(crc.crc32(0, expected))
  expect sample() == expected + positions
}

test "any choice of atoms reads back as it was written" (
  step: Step,
  box_length: BoxLength,
  atoms: List<((i32, i32, i32), Bool)>,
) {
  points = atoms.map(atom => atom.0)
  wanted = List.filled_by(atoms.size, atom => u32(atom)).filter(atom => atoms[atom].1)
  expect read_back(encode(frame_of(step, box_length, points)), atoms.size, wanted)
    == frame_of(step, box_length, wanted.map(atom => points[atom]))
}

test "every width reads back" {
  low = i32.min_value()
  for width in 0..=32 {
    high = i32(Int(low) + (1 << width) - 1)
    frame = frame_of(0, 1, [(high, low, 0), (low, high, 0), (high, high, 0)])
    expect decode_summary(encode(frame)[..summary_size]).axes[0].width == width
    expect read_back(encode(frame), 3, [0, 1, 2]) == frame
  }
}

test "a frame with any byte changed is refused, even if no atom is wanted" {
  for at in 0..sample().size {
    var damaged = sample()
    damaged[at] ^= 0x80
    if at < summary_size {
      expect read_back(damaged, 3, []) fails :damaged_summary
    } else {
      expect read_back(damaged, 3, []) fails :damaged_positions
    }
  }
}

test "a right checksum doesn't excuse impossible contents" {
  expect read_back(forged(7, [128]), 3, []) fails :impossible_summary
  expect read_back(forged(8, [0]), 3, []) fails :impossible_summary
  expect read_back(forged(11, [128]), 3, []) fails :impossible_summary
  expect read_back(forged(16, [33]), 3, []) fails :impossible_summary
  expect read_back(forged(12, [255, 255, 255, 127]), 3, [1]) fails :out_of_range
}
