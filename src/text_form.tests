fn pack(text: Str) -> List<u8> {
  var packer = Packer {}, bytes = List<u8>()
  for line in text.lines() { bytes.extend(packer.read_line("{line}\n")) }
  bytes + packer.finish()
}

const two_atoms = "restart 3\natom ab N\natom ab CA\n"

test "text is packed as a header and its frames" {
  atoms: List<Atom> = [Atom { group: "ab", name: "N" }, Atom { group: "ab", name: "CA" }]
  start = header.encode(Header {
    restart: 3,
    topology: Topology { atoms, bonds: [Bond { first: 1, second: 0 }] },
  })

  axes = [
    Axis { box_length: 10, coordinates: [1, 4] },
    Axis { box_length: 20, coordinates: [2, -5] },
    Axis { box_length: 30, coordinates: [3, 6] },
  ]
  positions = "box 10 20 30\n  1 2 3\n\n# a comment\n4\t-5 6\n"
  expect pack(two_atoms + "bond 1 0") == start
  expect pack(two_atoms + "bond 1 0\nframe 0 {positions}frame 5 {positions}")
    == start + packing.encode(Frame { step: 0, axes }) + packing.encode(Frame { step: 5, axes })
}

test "a mistake in the header is refused" {
  expect pack(each("", "atom a b", "restart -1", "restart 4294967296")) fails :no_restart
  expect pack(two_atoms + each("restart 3", "atom a", "1 2 3")) fails :unknown_line
  expect pack(two_atoms + "atom a " + each("é", "a".repeat(256))) fails :bad_name
  expect pack(two_atoms + "bond 0 " + each("0", "2", "x")) fails :bad_bond
}

test "a mistake in a frame is refused" {
  frame = "frame 5 box 9 9 9\n0 0 0\n"
  expect pack(two_atoms + each("frame -1 box 9 9 9", "frame 0 box 9 0 9")) fails :bad_frame
  expect pack(two_atoms + frame + each("0 0", "0 0 1.5", "0 0 2147483648")) fails :bad_position
  expect pack(two_atoms + frame) fails :last_frame
  expect pack(two_atoms + frame + "0 0 0\n0 0 0") fails :bad_frame
  expect pack(two_atoms + frame + "0 0 0\n" + frame) fails :step_too_low
}
