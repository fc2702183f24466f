// The start of a recording, which comes before its frames. FORMAT.md has the layout.
import crc
import cursor
import ./topology { Atom, Bond, Name, Topology }

const magic = "MOLTRAJ1"
const checksum_size = 4

// The magic word, and the size of the whole header.
pub const prefix_size = 16

// `restart` counts how many times the job had been restarted when it wrote this recording.
pub data Header { restart: u32, topology: Topology }

pub table Problem | message: Str {
  wrong_format    | "it isn't a MOLTRAJ1 recording"
  cut_short       | "its header is cut short"
  wrong_checksum  | "its header is damaged"
  wrong_size      | "its header's size doesn't match its atoms and bonds"
  bad_name        | "an atom's name or group isn't one word of printable ASCII"
  bad_bond        | "a bond doesn't join two different atoms of the list"
}

pub fn encode(header: Header) -> List<u8> {
  var body = List<u8>()
  body.put_le32(header.restart)
  body.put_le32(u32(header.topology.atoms.size))
  body.put_le32(u32(header.topology.bonds.size))
  for atom in header.topology.atoms {
    put_name(edit body, atom.group)
    put_name(edit body, atom.name)
  }

  for bond in header.topology.bonds {
    body.put_le32(bond.first)
    body.put_le32(bond.second)
  }

  var bytes = copy magic.bytes
  bytes.put_le64(u64(prefix_size + body.size + checksum_size))
  bytes.extend(body)
  bytes.put_le32(crc.crc32(0, bytes))
  bytes
}

fn put_name(edit bytes: List<u8>, name: Name) {
  bytes.push(u8(name.size))
  bytes.extend(name)
}

// Returns the size of a file's header, given at least the file's first `prefix_size` bytes.
pub fn declared_size(prefix: [u8], file_size: Size) -> Size {
  claim if succeeds { prefix_size + checksum_size <= result <= file_size }

  if not prefix.starts_with(magic) { fail Problem.wrong_format }
  size = prefix.le64(magic.size) else fail Problem.cut_short
  if size > u64(file_size) { fail Problem.cut_short }
  if size < prefix_size + checksum_size { fail Problem.wrong_size }
  Size(size)
}

// Reads the header at the start of `bytes`.
pub fn decode(bytes: [u8]) -> Header {
  end = declared_size(bytes, bytes.size) - checksum_size
  if crc.crc32(0, bytes[..end]) != bytes.load_le32(end) { fail Problem.wrong_checksum }
  decode_body(bytes[prefix_size..end]) catch cursor.Error(_) { fail Problem.wrong_size }
}

fn decode_body(body: [u8]) -> Header {
  var input = cursor.new(body)
  restart = input.le32()
  atom_count = input.le32()
  bond_count = input.le32()

  // The lists grow as they're read, so a false count can't claim any memory.
  var atoms = List<Atom>(), bonds = List<Bond>()
  for _ in 0..atom_count {
    group = read_name(edit input)
    name = read_name(edit input)
    atoms.push(Atom { group, name })
  }

  for _ in 0..bond_count {
    first = input.le32()
    second = input.le32()
    if first == second or max(first, second) >= atom_count { fail Problem.bad_bond }
    bonds.push(Bond { first, second })
  }

  if not input.is_at_end() { fail Problem.wrong_size }
  Header { restart, topology: Topology { atoms, bonds } }
}

fn read_name(edit input: cursor.Cursor) -> Name {
  size = input.u8()
  text = input.bytes(size).utf8() else fail Problem.bad_name
  Name.of(text) else fail Problem.bad_name
}
