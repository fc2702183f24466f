// A frame as it's stored: a summary of fixed size, and then its packed positions. FORMAT.md has the
// layout. Every coordinate of an axis takes the same number of bits, so the atoms that aren't
// wanted, which are most of them, never have to be unpacked.
import crc
import cursor/low_bits
import ./frame { Axis, BoxLength, Frame, Step }

pub const summary_size = 43

type Width = Int where 0 <= it <= 32

// Each coordinate is stored in `width` bits, as its distance above `origin`.
pub data AxisSummary { box_length: BoxLength, origin: i32, width: Width }

pub data Summary { step: Step, axes: [AxisSummary; 3], positions_checksum: u32 }

pub table Problem    | message: Str {
  damaged_summary    | "its summary is damaged"
  impossible_summary | "its step, box or bit width is impossible"
  damaged_positions  | "its positions are damaged"
  out_of_range       | "a coordinate doesn't fit in 32 bits"
}

fn AxisSummary.packed_size(self, atom_count: u32) -> Size { (Int(atom_count) * @width + 7) / 8 }

// Returns how many bytes of positions follow this summary.
pub fn Summary.positions_size(self, atom_count: u32) -> Size {
  @axes.sum(axis => axis.packed_size(atom_count))
}

pub fn encode(frame: Frame) -> List<u8> {
  var positions = List<u8>()
  x = pack_axis(frame.axes[0], edit positions)
  y = pack_axis(frame.axes[1], edit positions)
  z = pack_axis(frame.axes[2], edit positions)
  var bytes = encode_summary(Summary {
    step: frame.step,
    axes: [x, y, z],
    positions_checksum: crc.crc32(0, positions),
  })

  bytes.extend(positions)
  bytes
}

fn pack_axis(axis: Axis, edit positions: List<u8>) -> AxisSummary {
  // An axis with no atoms has an origin and a width of 0.
  origin = axis.coordinates.min() else 0
  highest = axis.coordinates.max() else 0
  width = u64(Int(highest) - origin).bit_width()

  var writer = low_bits.Writer.new()
  for coordinate in axis.coordinates { writer.put(Int(coordinate) - origin, width) }
  positions.append(writer.finish())
  AxisSummary { box_length: axis.box_length, origin, width }
}

fn encode_summary(summary: Summary) -> List<u8> {
  var bytes = List<u8>()
  bytes.put_le64(u64(summary.step))
  for axis in summary.axes {
    bytes.put_le32(u32(axis.box_length))
    bytes.put_le32(u32.wrap(axis.origin))
    bytes.push(u8(axis.width))
  }

  bytes.put_le32(summary.positions_checksum)
  bytes.put_le32(crc.crc32(0, bytes))
  bytes
}

pub fn decode_summary(bytes: [u8]) -> Summary {
  require bytes.size == summary_size

  if crc.crc32(0, bytes[..39]) != bytes.load_le32(39) { fail Problem.damaged_summary }
  Summary {
    step: Step.of(bytes.load_le64(0)) else fail Problem.impossible_summary,
    axes: [decode_axis(bytes[8..17]), decode_axis(bytes[17..26]), decode_axis(bytes[26..35])],
    positions_checksum: bytes.load_le32(35),
  }
}

fn decode_axis(bytes: [u8]) -> AxisSummary {
  AxisSummary {
    box_length: BoxLength.of(bytes.load_le32(0)) else fail Problem.impossible_summary,
    origin: i32.wrap(bytes.load_le32(4)),
    width: Width.of(bytes[8]) else fail Problem.impossible_summary,
  }
}

// Returns a frame of just the atoms with the `wanted` numbers, out of `atom_count` that are stored.
pub fn decode(summary: Summary, positions: [u8], atom_count: u32, wanted: [u32]) -> Frame {
  require positions.size == summary.positions_size(atom_count)
  require wanted.all(atom => atom < atom_count)

  if crc.crc32(0, positions) != summary.positions_checksum { fail Problem.damaged_positions }
  [x, y, z] = summary.axes
  y_start = x.packed_size(atom_count)
  z_start = y_start + y.packed_size(atom_count)
  axes = [
    unpack_axis(x, positions[..y_start], wanted),
    unpack_axis(y, positions[y_start..z_start], wanted),
    unpack_axis(z, positions[z_start..], wanted),
  ]
  Frame { step: summary.step, axes }
}

fn unpack_axis(axis: AxisSummary, packed: [u8], wanted: [u32]) -> Axis {
  mask = (u64(1) << axis.width) - 1
  var coordinates = List<i32>()
  for atom in wanted {
    distance = low_bits.peek_at(packed, Int(atom) * axis.width) & mask
    coordinates.push(i32.of(Int(distance) + axis.origin) else fail Problem.out_of_range)
  }

  Axis { box_length: axis.box_length, coordinates }
}
