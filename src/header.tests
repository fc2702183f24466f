fn sample() -> Header {
  atoms: List<Atom> = [Atom { group: "ab", name: "N" }, Atom { group: "ab", name: "CA" }]
  Header { restart: 7, topology: Topology { atoms, bonds: [Bond { first: 1, second: 0 }] } }
}

// Changes one byte of the sample, and gives it a checksum to match.
fn forged(at: Size, byte: u8) -> List<u8> {
  var bytes = encode(sample())
  bytes[at] = byte
  bytes.truncate(bytes.size - 4)
  bytes.put_le32(crc.crc32(0, bytes))
  bytes
}

test "the layout, worked by hand" {
  var expected = copy "MOLTRAJ1".bytes
  expected.extend([51, 0, 0, 0, 0, 0, 0, 0, 7, 0, 0, 0, 2, 0, 0, 0, 1, 0, 0, 0])
  expected.extend([2, 'a', 'b', 1, 'N', 2, 'a', 'b', 2, 'C', 'A'])
  expected.extend([1, 0, 0, 0, 0, 0, 0, 0])
  expected.put_le32(crc.crc32(0, expected))
  expect encode(sample()) == expected
  expect decode(expected) == sample()
}

test "decoding undoes encoding" (header: Header) { expect decode(encode(header)) == header }

test "a header with any byte changed, or cut short anywhere, is refused" {
  bytes = encode(sample())
  for at in 0..bytes.size {
    var damaged = copy bytes
    damaged[at] ^= 1
    expect decode(damaged) fails _
    expect decode(bytes[..at]) fails _
  }
}

test "a right checksum doesn't excuse impossible contents" {
  expect decode(forged(7, '2')) fails :wrong_format
  expect decode(forged(8, 19)) fails :wrong_size
  expect decode(forged(24, 0)) fails :wrong_size
  expect decode(forged(27, 255)) fails :wrong_size
  expect decode(forged(28, 0)) fails :bad_name
  expect decode(forged(29, ' ')) fails :bad_name
  expect decode(forged(29, 255)) fails :bad_name
  expect decode(forged(39, 0)) fails :bad_bond
  expect decode(forged(39, 2)) fails :bad_bond
}
