// Why the bits that `encode` writes are the ones that `decode` reads.
part of packing

// Whether this summary and its positions hold every atom of the frame.
spec fn Summary.packs(self, positions: [u8], atom_count: u32, frame: Frame) -> Bool {
  y_start = @axes[0].packed_size(atom_count)
  z_start = y_start + @axes[1].packed_size(atom_count)
  positions.size == @positions_size(atom_count)
    and crc.crc32_of(0, positions) == @positions_checksum
    and frame.step == @step
    and @axes[0].packs(positions[..y_start], frame.axes[0])
    and @axes[1].packs(positions[y_start..z_start], frame.axes[1])
    and @axes[2].packs(positions[z_start..], frame.axes[2])
}

spec fn AxisSummary.packs(self, packed: [u8], axis: Axis) -> Bool {
  axis.box_length == @box_length
    and every atom, coordinate in axis.coordinates { coordinate == @coordinate(packed, atom) }
}

// Whether the checksum is right, and each wanted coordinate fits in 32 bits.
spec fn Summary.fits(self, positions: [u8], atom_count: u32, wanted: [u32]) -> Bool {
  y_start = @axes[0].packed_size(atom_count)
  z_start = y_start + @axes[1].packed_size(atom_count)
  positions.size == @positions_size(atom_count)
    and crc.crc32_of(0, positions) == @positions_checksum
    and @axes[0].fits(positions[..y_start], wanted)
    and @axes[1].fits(positions[y_start..z_start], wanted)
    and @axes[2].fits(positions[z_start..], wanted)
}

spec fn AxisSummary.fits(self, packed: [u8], wanted: [u32]) -> Bool {
  every atom in wanted { @coordinate(packed, atom) <= i32.max_value() }
}

spec fn has_written(writer: low_bits.Writer, coordinates: [i32], origin: Int, width: Int) -> Bool {
  every atom, coordinate in coordinates {
    writer.number_at(atom * width, width) == coordinate - origin
  }
}

proof fn one_more_is_written(
  before: low_bits.Writer,
  after: low_bits.Writer,
  coordinates: [i32],
  next: i32,
  origin: Int,
  width: Int,
) {
  require width >= 0, before.position() == coordinates.size * width, after.extends(before)
  require has_written(before, coordinates, origin, width)
  require after.number_at(before.position(), width) == next - origin
  claim has_written(after, coordinates + [next], origin, width)

  prove every atom in 0..coordinates.size {
    after.number_at(atom * width, width) == before.number_at(atom * width, width)
  } by {
    low_bits.matching_bits_give_same_number(
      after.out,
      after.out.size,
      after.buffer,
      before.out,
      before.out.size,
      before.buffer,
      before.position(),
      atom * width,
      width,
    )
  }
}

proof fn padding_keeps_numbers(
  before: low_bits.Writer,
  after: low_bits.Writer,
  coordinates: [i32],
  origin: Int,
  width: Int,
) {
  require width >= 0, before.position() == coordinates.size * width, after.is_padding_of(before)
  require 8 * after.out.size >= before.position(), has_written(before, coordinates, origin, width)
  claim every atom, coordinate in coordinates {
    low_bits.number_at(after.out, atom * width, width) == coordinate - origin
  }

  prove every atom in 0..coordinates.size {
    low_bits.number_at(after.out, atom * width, width) == before.number_at(atom * width, width)
  } by {
    low_bits.written_number_reads_back(
      after.out,
      before.out,
      before.out.size,
      before.buffer,
      atom * width,
      width,
    )
  }
}

proof fn peeks_number(packed: [u8], position: Int, width: Int) {
  require position >= 0, 0 <= width <= 32
  claim low_bits.number_at(packed, position, width)
    == (low_bits.word_at(packed, 8 * (position >> 3)) >> (position & 7)) & low_bits.low_mask(width)

  low_bits.number_is_in_word(packed, 8 * (position >> 3), position & 7, width)
}
