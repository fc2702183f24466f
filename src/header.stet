// The start of a recording, which comes before its frames. FORMAT.md has the layout.
import crc
import cursor
import ./topology { Atom, Bond, Name, Topology }

part proofs/header

const magic = "MOLTRAJ1"
const checksum_size = 4

// The magic word, and the size of the whole header.
pub const prefix_size = 16

// `restart` counts how many times the job had been restarted when it wrote this recording.
pub data Header { restart: u32, topology: Topology }

pub table Problem | message: Str {
  wrong_format    | "it isn't a MOLTRAJ1 recording"
  cut_short       | "its header is cut short"
  wrong_checksum  | "its header is damaged"
  wrong_size      | "its header's size doesn't match its atoms and bonds"
  bad_name        | "an atom's name or group isn't one word of printable ASCII"
  bad_bond        | "a bond doesn't join two different atoms of the list"
}

// A header's bytes, as FORMAT.md gives them.
pub spec fn layout(restart: u32, topology: Topology) -> [u8] {
  opaque
  body = body_bytes(restart, topology)
  checked = "MOLTRAJ1".bytes + u64.wrap(body.size + 20).le_bytes() + body
  checked + word_bytes(crc.crc32_of(0, checked))
}

spec fn body_bytes(restart: u32, topology: Topology) -> [u8] {
  counts_bytes(restart, topology.atoms.size, topology.bonds.size)
    + topology.atoms.flat_map(atom_bytes)
    + topology.bonds.flat_map(bond_bytes)
}

spec fn counts_bytes(restart: u32, atom_count: Int, bond_count: Int) -> [u8] {
  word_bytes(restart) + word_bytes(u32.wrap(atom_count)) + word_bytes(u32.wrap(bond_count))
}

spec fn atom_bytes(atom: Atom) -> [u8] { name_bytes(atom.group) + name_bytes(atom.name) }
spec fn name_bytes(name: Name) -> [u8] { [u8(name.size)] + name.bytes }
spec fn bond_bytes(bond: Bond) -> [u8] { word_bytes(bond.first) + word_bytes(bond.second) }

spec fn word_bytes(word: u32) -> [u8] {
  [u8.wrap(word), u8.wrap(word >> 8), u8.wrap(word >> 16), u8.wrap(word >> 24)]
}

// A header reads back as it was written.
pub proof fn reads_back(header: Header) { claim decode(encode(header)) == header }

pub fn encode(header: Header) -> List<u8> {
  claim result == layout(header.restart, header.topology)

  var body = List<u8>()
  body.put_le32(header.restart)
  body.put_le32(u32(header.topology.atoms.size))
  body.put_le32(u32(header.topology.bonds.size))
  spec counts = body
  for at, atom in header.topology.atoms {
    invariant body == counts + header.topology.atoms[..at].flat_map(atom_bytes)

    put_name(edit body, atom.group)
    put_name(edit body, atom.name)
  }

  spec before_bonds = body
  for at, bond in header.topology.bonds {
    invariant body == before_bonds + header.topology.bonds[..at].flat_map(bond_bytes)

    body.put_le32(bond.first)
    body.put_le32(bond.second)
  }

  prove body == body_bytes(header.restart, header.topology)
  var bytes = copy magic.bytes
  bytes.put_le64(u64(prefix_size + body.size + checksum_size))
  bytes.extend(body)
  bytes.put_le32(crc.crc32(0, bytes))
  bytes
}

fn put_name(edit bytes: List<u8>, name: Name) {
  claim bytes == old bytes + name_bytes(name)

  bytes.push(u8(name.size))
  bytes.extend(name)
}

// Returns the size of a file's header, given at least the file's first `prefix_size` bytes.
pub fn declared_size(prefix: [u8], file_size: Size) -> Size {
  claim if succeeds { prefix_size + checksum_size <= result <= file_size }
  claim if succeeds { prefix.le64(8) == u64(result) }

  if not prefix.starts_with(magic) { fail Problem.wrong_format }
  size = prefix.le64(magic.size) else fail Problem.cut_short
  if size > u64(file_size) { fail Problem.cut_short }
  if size < prefix_size + checksum_size { fail Problem.wrong_size }
  Size(size)
}

// Reads the header at the start of `bytes`.
pub fn decode(bytes: [u8]) -> Header {
  // It accepts every header that can be written, whatever follows it, and nothing else.
  claim every header: Header {
    if bytes.starts_with(layout(header.restart, header.topology)) { succeeds and result == header }
  }

  claim if succeeds { bytes.starts_with(layout(result.restart, result.topology)) }
  claim if succeeds {
    bytes.le64(8) is some(size) and size == layout(result.restart, result.topology).size
  }

  prove every header: Header {
    bytes.starts_with(layout(header.restart, header.topology))
      == is_framed(bytes, body_bytes(header.restart, header.topology))
  } by {
    layout_is_framed(bytes, header)
  }

  end = declared_size(bytes, bytes.size) - checksum_size
  if crc.crc32(0, bytes[..end]) != bytes.load_le32(end) { fail Problem.wrong_checksum }
  decode_body(bytes[prefix_size..end]) catch cursor.Error(_) { fail Problem.wrong_size }
}

fn decode_body(body: [u8]) -> Header {
  claim every header: Header {
    if body == body_bytes(header.restart, header.topology) { succeeds and result == header }
  }

  claim if succeeds { body == body_bytes(result.restart, result.topology) }

  var input = cursor.new(body)
  restart = read_word(edit input)
  atom_count = read_word(edit input)
  bond_count = read_word(edit input)
  prove every header: Header {
    if body == body_bytes(header.restart, header.topology) {
      restart == header.restart
        and atom_count == header.topology.atoms.size
        and bond_count == header.topology.bonds.size
        and input.rest
          == header.topology.atoms.flat_map(atom_bytes) + header.topology.bonds.flat_map(bond_bytes)
    }
  }

  atoms = read_atoms(edit input, atom_count)
  bonds = read_bonds(edit input, bond_count, atom_count)
  if not input.is_at_end() { fail Problem.wrong_size }
  Header { restart, topology: Topology { atoms, bonds } }
}

// The lists grow as they're read, so a false count can't claim any memory.
fn read_atoms(edit input: cursor.Cursor, count: u32) -> List<Atom> {
  claim if succeeds {
    result.size == count and old input.rest == result.flat_map(atom_bytes) + input.rest
  }

  claim every written: List<Atom> {
    if written.size == count and (old input.rest).starts_with(written.flat_map(atom_bytes)) {
      succeeds and result == written
    }
  }

  var atoms = List<Atom>()
  for at in 0..count {
    invariant atoms.size == at and old input.rest == atoms.flat_map(atom_bytes) + input.rest
    invariant every written: List<Atom> {
      if written.size == count and (old input.rest).starts_with(written.flat_map(atom_bytes)) {
        atoms == written[..at]
      }
    }

    atoms.push(read_atom(edit input))
  }

  atoms
}

fn read_bonds(edit input: cursor.Cursor, count: u32, atom_count: u32) -> List<Bond> {
  claim if succeeds {
    result.size == count and old input.rest == result.flat_map(bond_bytes) + input.rest
  }

  claim every written: List<Bond> {
    if written.size == count
        and (old input.rest).starts_with(written.flat_map(bond_bytes))
        and every bond in written { max(bond.first, bond.second) < atom_count } {
      succeeds and result == written
    }
  }

  var bonds = List<Bond>()
  for at in 0..count {
    invariant bonds.size == at and old input.rest == bonds.flat_map(bond_bytes) + input.rest
    invariant every written: List<Bond> {
      if written.size == count and (old input.rest).starts_with(written.flat_map(bond_bytes)) {
        bonds == written[..at]
      }
    }

    bonds.push(read_bond(edit input, atom_count))
  }

  bonds
}

fn read_atom(edit input: cursor.Cursor) -> Atom {
  claim if succeeds { old input.rest == atom_bytes(result) + input.rest }
  claim every atom: Atom {
    if (old input.rest).starts_with(atom_bytes(atom)) { succeeds and result == atom }
  }

  group = read_name(edit input)
  Atom { group, name: read_name(edit input) }
}

fn read_bond(edit input: cursor.Cursor, atom_count: u32) -> Bond {
  claim if succeeds { old input.rest == bond_bytes(result) + input.rest }
  claim every bond: Bond {
    if (old input.rest).starts_with(bond_bytes(bond)) {
      succeeds == (max(bond.first, bond.second) < atom_count) and if succeeds { result == bond }
    }
  }

  first = read_word(edit input)
  second = read_word(edit input)
  if first == second or max(first, second) >= atom_count { fail Problem.bad_bond }
  Bond { first, second }
}

fn read_name(edit input: cursor.Cursor) -> Name {
  claim if succeeds { old input.rest == name_bytes(result) + input.rest }
  claim every name: Name {
    if (old input.rest).starts_with(name_bytes(name)) { succeeds and result == name }
  }

  size = input.u8()
  text = input.bytes(size).utf8() else fail Problem.bad_name
  Name.of(text) else fail Problem.bad_name
}

fn read_word(edit input: cursor.Cursor) -> u32 {
  claim if succeeds { old input.rest == word_bytes(result) + input.rest }
  claim every word: u32 {
    if (old input.rest).starts_with(word_bytes(word)) { succeeds and result == word }
  }

  input.le32()
}
