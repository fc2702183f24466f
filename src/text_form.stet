// A recording as lines of text, for people and for other programs. FORMAT.md describes it.
import io
import streams
import system
import ./frame { Axis, BoxLength, Frame, Step }
import ./header { Header }
import ./packing
import ./refusal
import ./topology { Atom, Bond, Name, Topology }

table Problem  | message: Str {
  no_restart   | "expected `restart NUMBER` first, with a number from 0 to 2^32 - 1"
  unknown_line | "expected `atom GROUP NAME`, `bond ATOM ATOM` or `frame STEP box X Y Z`"
  bad_name     | "a group or a name is 1 to 255 characters of printable ASCII"
  bad_bond     | "a bond joins two different atoms that are listed above it, counted from 0"
  bad_frame    | "expected `frame STEP box X Y Z`, with box lengths from 1 to 2^31 - 1"
  step_too_low | "a frame's step has to be higher than that of the frame before"
  bad_position | "expected an atom's position, as three whole numbers that fit in 32 bits"
  last_frame   | "the last frame doesn't have a position for every atom"
  no_newline   | "the last line has no newline, so the text may be cut short"
}

pub fn header_text(restart: u32, topology: Topology) -> Text {
  var text = "restart {restart}\n"
  for atom in topology.atoms { text.add("atom {atom.group} {atom.name}\n") }
  for bond in topology.bonds { text.add("bond {bond.first} {bond.second}\n") }
  text
}

pub fn frame_text(frame: Frame) -> Text {
  [x, y, z] = frame.axes
  var text = "frame {frame.step} box {x.box_length} {y.box_length} {z.box_length}\n"
  for atom in 0..x.coordinates.size {
    text.add("{x.coordinates[atom]} {y.coordinates[atom]} {z.coordinates[atom]}\n")
  }

  text
}

// Reads a file of text, and passes its recording to `add`, a piece at a time.
pub fn pack_file(path: Path, name: Str, add: fn([u8]) fails io.Error) {
  var packer = Packer {}, line_number = 0
  each_line_with_ending(path, line => {
    line_number += 1
    add(packer.read_line(line))
  }) catch Problem(problem) {
    fail refusal.of_file(name, "line {line_number}: {problem.message}")
  }

  add(packer.finish() catch problem { fail refusal.of_file(name, problem.message) })
}

const byte_order_mark = "\u{feff}"

// `Reader.each_line` would hide whether the last line has an ending.
fn each_line_with_ending<E>(path: Path, handle: fn([u8]) fails E) {
  var input = io.reader(path), lines = streams.LineReader.new(system.no_limit)
  while lines.next(() => input.next()) catch streams.LineTooLong(_) { panic("there's no limit") } {
    line = lines.line_with_ending()
    handle(if lines.number == 1 { line.strip_prefix(byte_order_mark) else line } else { line })
  }
}

// Turns text into a recording, a line at a time, and holds no more than one frame.
type Packer {
  restart: u32? = none,
  topology: Topology = Topology { atoms: [], bonds: [] },
  frame: Frame? = none,
  ends_with_newline: Bool = false,
}

// Takes a line with its ending, and returns the bytes of the header or the frame that it brings to
// an end, if any.
fn Packer.read_line(edit self, line: [u8]) -> List<u8> {
  @ends_with_newline = line.ends_with("\n")
  words = line.words().list()
  if words.is_empty() or words[0].starts_with("#") { return [] }

  if @restart is none {
    ["restart", number] = words else fail Problem.no_restart
    @restart = parse_u32(number) else fail Problem.no_restart
  } else if @needs_position() {
    @add_position(words)
  } else if @frame is not none or words[0] == "frame" {
    next = parse_frame_line(words)
    if @frame is some(last) and next.step <= last.step { fail Problem.step_too_low }
    finished = @finish_part()
    @frame = next
    return finished
  } else {
    @add_to_topology(words)
  }

  []
}

// Call it at the end of the text, for the last of the bytes.
fn Packer.finish(self) -> List<u8> {
  bytes = @finish_part()
  if not @ends_with_newline { fail Problem.no_newline }
  bytes
}

// Returns the bytes of the part that was being read: the latest frame, or else the header.
fn Packer.finish_part(self) -> List<u8> {
  restart = @restart else fail Problem.no_restart
  if @needs_position() { fail Problem.last_frame }
  frame = @frame else return header.encode(Header { restart, topology: @topology })
  packing.encode(frame)
}

fn Packer.needs_position(self) -> Bool {
  @frame is some(frame) and frame.axes[0].coordinates.size < @topology.atoms.size
}

fn Packer.add_position(edit self, words: [[u8]]) {
  edit frame = @frame else panic("only a frame needs a position")
  if words.size != 3 { fail Problem.bad_position }
  for axis, word in words {
    number = word.to_int() else fail Problem.bad_position
    frame.axes[axis].coordinates.push(i32.of(number) else fail Problem.bad_position)
  }
}

fn Packer.add_to_topology(edit self, words: [[u8]]) {
  match words {
    ["atom", group, name] => {
      @topology.atoms.push(Atom { group: parse_name(group), name: parse_name(name) })
    }
    ["bond", first_word, second_word] => {
      first = parse_u32(first_word) else fail Problem.bad_bond
      second = parse_u32(second_word) else fail Problem.bad_bond
      if first == second or max(first, second) >= @topology.atoms.size { fail Problem.bad_bond }
      @topology.bonds.push(Bond { first, second })
    }
    else => fail Problem.unknown_line
  }
}

fn parse_frame_line(words: [[u8]]) -> Frame {
  ["frame", step, "box", x, y, z] = words else fail Problem.bad_frame
  axes = [empty_axis(x), empty_axis(y), empty_axis(z)]
  number = step.to_int() else fail Problem.bad_frame
  Frame { step: Step.of(number) else fail Problem.bad_frame, axes }
}

fn empty_axis(box_length: [u8]) -> Axis {
  number = box_length.to_int() else fail Problem.bad_frame
  Axis { box_length: BoxLength.of(number) else fail Problem.bad_frame, coordinates: [] }
}

fn parse_u32(word: [u8]) -> u32? { u32.of(try word.to_u64()) }

fn parse_name(word: [u8]) -> Name {
  text = word.utf8() else fail Problem.bad_name
  Name.of(text) else fail Problem.bad_name
}
