// A frame as it's stored: a summary of fixed size, and then its packed positions. FORMAT.md has the
// layout. Every coordinate of an axis takes the same number of bits, so the atoms that aren't
// wanted, which are most of them, never have to be unpacked.
import crc
import cursor/low_bits
import ./frame { Axis, BoxLength, Frame, Step }

part proofs/packing

// Where each field of a summary begins. The claims give these as FORMAT.md's own numbers, so that
// they check them.
const step_at = 0
const axes_at = step_at + 8
const positions_checksum_at = axes_at + 3 * axis_size
const summary_checksum_at = positions_checksum_at + 4
pub const summary_size = summary_checksum_at + 4

// The same, within one axis's part of the summary.
const box_length_at = 0
const origin_at = box_length_at + 4
const width_at = origin_at + 4
const axis_size = width_at + 1

type Width = Int where 0 <= it <= 32

// Each coordinate is stored in `width` bits, as its distance above `origin`.
pub data AxisSummary { box_length: BoxLength, origin: i32, width: Width }

pub data Summary { step: Step, axes: [AxisSummary; 3], positions_checksum: u32 }

pub table Problem    | message: Str {
  damaged_summary    | "its summary is damaged"
  impossible_summary | "its step, box or bit width is impossible"
  damaged_positions  | "its positions are damaged"
  out_of_range       | "a coordinate doesn't fit in 32 bits"
}

fn AxisSummary.packed_size(self, atom_count: u32) -> Size { (Int(atom_count) * @width + 7) / 8 }

// Returns how many bytes of positions follow this summary.
pub fn Summary.positions_size(self, atom_count: u32) -> Size {
  @axes.sum(axis => axis.packed_size(atom_count))
}

// Whether these bytes are this summary, with the right checksum, as FORMAT.md gives it.
pub spec fn Summary.is_stored_as(self, bytes: [u8]) -> Bool {
  opaque
  bytes.size == 43
    and bytes.load_le64(0) == @step
    and @axes[0].is_stored_at(bytes, 8)
    and @axes[1].is_stored_at(bytes, 17)
    and @axes[2].is_stored_at(bytes, 26)
    and bytes.load_le32(35) == @positions_checksum
    and bytes.load_le32(39) == crc.crc32_of(0, bytes[..39])
}

spec fn AxisSummary.is_stored_at(self, bytes: [u8], at: Int) -> Bool {
  0 <= at <= bytes.size - 9
    and bytes.load_le32(at) == @box_length
    and i32.wrap(bytes.load_le32(at + 4)) == @origin
    and bytes[at + 8] == @width
}

// Whether this summary and its positions, which are of `atom_count` atoms, have the right checksum,
// and give `frame` for the `wanted` ones.
pub spec fn Summary.gives(
  self,
  positions: [u8],
  atom_count: u32,
  wanted: [u32],
  frame: Frame,
) -> Bool {
  opaque
  y_start = @axes[0].packed_size(atom_count)
  z_start = y_start + @axes[1].packed_size(atom_count)
  positions.size == @positions_size(atom_count)
    and crc.crc32_of(0, positions) == @positions_checksum
    and frame.step == @step
    and @axes[0].gives(positions[..y_start], wanted, frame.axes[0])
    and @axes[1].gives(positions[y_start..z_start], wanted, frame.axes[1])
    and @axes[2].gives(positions[z_start..], wanted, frame.axes[2])
}

spec fn AxisSummary.gives(self, packed: [u8], wanted: [u32], axis: Axis) -> Bool {
  axis.box_length == @box_length
    and axis.coordinates.size == wanted.size
    and every i, atom in wanted { axis.coordinates[i] == @coordinate(packed, atom) }
}

spec fn AxisSummary.coordinate(self, packed: [u8], atom: Int) -> Int {
  @origin + low_bits.number_at(packed, atom * @width, @width)
}

// Whether `part` is `whole` with just the `wanted` atoms.
spec fn is_part(part: Frame, whole: Frame, wanted: [u32]) -> Bool {
  part.step == whole.step and every i in 0..3 { is_axis_part(part.axes[i], whole.axes[i], wanted) }
}

spec fn is_axis_part(part: Axis, whole: Axis, wanted: [u32]) -> Bool {
  part.box_length == whole.box_length
    and part.coordinates.size == wanted.size
    and every at, atom in wanted { whole.coordinates.get(atom) == part.coordinates[at] }
}

// Any choice of a frame's atoms reads back as it was written.
pub proof fn reads_back(frame: Frame, atom_count: u32, wanted: [u32]) {
  require frame.has_atoms(atom_count), every atom in wanted { atom < atom_count }

  spec bytes = encode(frame)
  claim bytes.size >= summary_size
  spec summary = decode_summary(bytes[..summary_size])
  claim bytes.size == summary_size + summary.positions_size(atom_count)
  claim is_part(decode(summary, bytes[summary_size..], atom_count, wanted), frame, wanted)

  prove every written: Summary {
    if written.is_stored_as(bytes[..summary_size])
        and written.packs(bytes[summary_size..], atom_count, frame) {
      summary == written and written.fits(bytes[summary_size..], atom_count, wanted)
    }
  }
}

// If any one byte of a good summary is changed, it's refused.
pub proof fn damaged_summary_is_refused(bytes: [u8], at: Size, byte: u8) {
  require bytes.size == summary_size, decode_summary(bytes) succeeds
  require at < bytes.size, byte != bytes[at]
  claim decode_summary(bytes.with_item_at(at, byte)) fails _

  if at < summary_checksum_at {
    crc.crc32_shows_change(0, bytes[..summary_checksum_at], at, byte)
  }
}

// So are good positions with any one byte changed, even one of an atom that isn't wanted.
pub proof fn damaged_positions_are_refused(
  summary: Summary,
  positions: [u8],
  atom_count: u32,
  wanted: [u32],
  at: Size,
  byte: u8,
) {
  require positions.size == summary.positions_size(atom_count)
  require every atom in wanted { atom < atom_count }
  require crc.crc32_of(0, positions) == summary.positions_checksum
  require at < positions.size, byte != positions[at]
  claim decode(summary, positions.with_item_at(at, byte), atom_count, wanted) fails _

  // A CRC-32 never misses a change to one byte.
  crc.crc32_shows_change(0, positions, at, byte)
}

pub fn encode(frame: Frame) -> List<u8> {
  claim result.size >= summary_size
  claim every atom_count: u32 {
    if frame.has_atoms(atom_count) {
      any summary: Summary {
        summary.is_stored_as(result[..summary_size])
          and summary.packs(result[summary_size..], atom_count, frame)
      }
    }
  }

  var positions = List<u8>()
  x = pack_axis(frame.axes[0], edit positions)
  y = pack_axis(frame.axes[1], edit positions)
  z = pack_axis(frame.axes[2], edit positions)
  summary = Summary {
    step: frame.step,
    axes: [x, y, z],
    positions_checksum: crc.crc32(0, positions),
  }

  var bytes = encode_summary(summary)
  bytes.extend(positions)
  prove every atom_count: u32 {
    if frame.has_atoms(atom_count) { summary.packs(positions, atom_count, frame) }
  }

  bytes
}

fn pack_axis(axis: Axis, edit positions: List<u8>) -> AxisSummary {
  claim positions.starts_with(old positions)
  claim positions.size == (old positions).size + (axis.coordinates.size * result.width + 7) / 8
  claim result.packs(positions[(old positions).size..], axis)

  // An axis with no atoms has an origin and a width of 0.
  origin = axis.coordinates.min() else 0
  highest = axis.coordinates.max() else 0
  width = u64(Int(highest) - origin).bit_width()

  var writer = low_bits.Writer.new()
  for at, coordinate in axis.coordinates {
    invariant writer.position() == at * width
    invariant has_written(writer, axis.coordinates[..at], origin, width)

    spec before = writer
    prove 0 <= Int(coordinate) - origin < pow2(width)
    writer.put(Int(coordinate) - origin, width)
    proof one_more_is_written(before, writer, axis.coordinates[..at], coordinate, origin, width)
  }

  spec unpadded = writer
  writer.align()
  proof padding_keeps_numbers(unpadded, writer, axis.coordinates, origin, width)
  positions.append(writer.finish())
  AxisSummary { box_length: axis.box_length, origin, width }
}

fn encode_summary(summary: Summary) -> List<u8> {
  claim result.size == summary_size and summary.is_stored_as(result)

  var bytes = List<u8>()
  bytes.put_le64(u64(summary.step))
  for axis in summary.axes {
    bytes.put_le32(u32(axis.box_length))
    bytes.put_le32(u32.wrap(axis.origin))
    bytes.push(u8(axis.width))
  }

  bytes.put_le32(summary.positions_checksum)
  bytes.put_le32(crc.crc32(0, bytes))
  bytes
}

pub fn decode_summary(bytes: [u8]) -> Summary {
  require bytes.size == summary_size

  // It accepts every summary that can be written, and nothing else.
  claim every summary: Summary {
    if summary.is_stored_as(bytes) { succeeds and result == summary }
  }

  claim if succeeds { result.is_stored_as(bytes) }

  if crc.crc32(0, bytes[..summary_checksum_at]) != bytes.load_le32(summary_checksum_at) {
    fail Problem.damaged_summary
  }

  Summary {
    step: Step.of(bytes.load_le64(step_at)) else fail Problem.impossible_summary,
    axes: [decode_axis(bytes, 0), decode_axis(bytes, 1), decode_axis(bytes, 2)],
    positions_checksum: bytes.load_le32(positions_checksum_at),
  }
}

// Reads axis number `i` from a summary's bytes.
fn decode_axis(summary: [u8], i: Int) -> AxisSummary {
  start = axes_at + i * axis_size
  bytes = summary[start..start + axis_size]
  AxisSummary {
    box_length: BoxLength.of(bytes.load_le32(box_length_at)) else fail Problem.impossible_summary,
    origin: i32.wrap(bytes.load_le32(origin_at)),
    width: Width.of(bytes[width_at]) else fail Problem.impossible_summary,
  }
}

// Returns a frame of just the atoms with the `wanted` numbers, out of `atom_count` that are stored.
pub fn decode(summary: Summary, positions: [u8], atom_count: u32, wanted: [u32]) -> Frame {
  require positions.size == summary.positions_size(atom_count)
  require wanted.all(atom => atom < atom_count)
  claim if succeeds { summary.gives(positions, atom_count, wanted, result) }
  claim succeeds == summary.fits(positions, atom_count, wanted)

  if crc.crc32(0, positions) != summary.positions_checksum { fail Problem.damaged_positions }
  [x, y, z] = summary.axes
  y_start = x.packed_size(atom_count)
  z_start = y_start + y.packed_size(atom_count)
  axes = [
    unpack_axis(x, positions[..y_start], wanted),
    unpack_axis(y, positions[y_start..z_start], wanted),
    unpack_axis(z, positions[z_start..], wanted),
  ]
  Frame { step: summary.step, axes }
}

fn unpack_axis(axis: AxisSummary, packed: [u8], wanted: [u32]) -> Axis {
  claim if succeeds { axis.gives(packed, wanted, result) }
  claim succeeds == axis.fits(packed, wanted)

  mask = (u64(1) << axis.width) - 1
  var coordinates = List<i32>()
  for at, atom in wanted {
    invariant coordinates.size == at

    distance = low_bits.peek_at(packed, Int(atom) * axis.width) & mask
    prove distance == low_bits.number_at(packed, Int(atom) * axis.width, axis.width) by {
      peeks_number(packed, Int(atom) * axis.width, axis.width)
    }

    coordinates.push(i32.of(Int(distance) + axis.origin) else fail Problem.out_of_range)
  }

  Axis { box_length: axis.box_length, coordinates }
}
