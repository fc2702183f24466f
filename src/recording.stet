// Reads a recording's file: first where its frames are, and then the frames that are wanted.
import io
import ./frame { Frame, Step }
import ./header
import ./packing
import ./refusal { Refusal }
import ./topology { Topology }

// `at` is where the frame's summary begins in the file.
type StoredFrame { at: Size, summary: packing.Summary }

// It doesn't keep its file open, since a long simulation may have thousands of restarts.
pub type Recording {
  pub readonly path: Path,
  pub readonly name: Text,
  pub readonly restart: u32,
  atom_count: u32,
  frames: List<StoredFrame> = [],

  // A job that's killed may leave part of a frame at the end of its file.
  pub readonly is_cut_short: Bool = false,

  // A bad summary hides all that follows it, which doesn't matter if a restart replaces that part.
  damage: Refusal? = none,
}
  claim every i in 1..@frames.size { @frames[i - 1].summary.step < @frames[i].summary.step }

pub spec fn Recording.frame_count(self) -> Int { @frames.size }
pub spec fn Recording.step(self, number: Int) -> Int { @frames.get(number)?.summary.step else -1 }
pub spec fn Recording.is_complete(self) -> Bool { @damage is none }

// Whether a file with these contents has this restart and topology, and then these frames, one
// after another. What follows them is less than a frame, unless it's known to be damaged.
pub spec fn Recording.describes(self, contents: [u8], topology: Topology) -> Bool {
  opaque
  start = header.layout(@restart, topology)
  contents.starts_with(start)
    and @atom_count == topology.atoms.size
    and @lists_frames(contents, start.size)
}

spec fn Recording.lists_frames(self, contents: [u8], start: Int) -> Bool {
  end = @offset(@frames.size, start)
  @has_summaries(contents, start)
    and if @damage is none {
      @is_cut_short == (end < contents.size) and @has_no_frame_at(contents, end)
    }
}

spec fn Recording.has_summaries(self, contents: [u8], start: Int) -> Bool {
  every number, stored in @frames {
    stored.at == @offset(number, start)
      and @offset(number + 1, start) <= contents.size
      and has_summary_at(contents, stored.at, stored.summary)
  }
}

// Each frame begins where the one before it ends.
spec fn Recording.offset(self, number: Int, start: Int) -> Int {
  before = @frames.get(number - 1) else return start
  before.at + packing.summary_size + before.summary.positions_size(@atom_count)
}

spec fn Recording.has_no_frame_at(self, contents: [u8], at: Int) -> Bool {
  room = contents.size - at - packing.summary_size
  room < 0 or any summary: packing.Summary {
    has_summary_at(contents, at, summary) and summary.positions_size(@atom_count) > room
  }
}

spec fn has_summary_at(contents: [u8], at: Int, summary: packing.Summary) -> Bool {
  0 <= at <= contents.size - packing.summary_size
    and summary.is_stored_as(contents[at..at + packing.summary_size])
}

// Whether the positions of this frame's `wanted` atoms in the file, checksum and all, give `frame`.
pub spec fn Recording.stores(
  self,
  contents: [u8],
  number: Int,
  wanted: [u32],
  frame: Frame,
) -> Bool {
  opaque
  stored = @frames.get(number) else return false
  start = stored.at + packing.summary_size
  end = start + stored.summary.positions_size(@atom_count)
  positions = contents[min(start, contents.size)..min(end, contents.size)]
  stored.summary.gives(positions, @atom_count, wanted, frame)
}

// Reads the header and each frame's summary, but no positions.
pub fn scan(path: Path, name: Str) -> (Recording, Topology) {
  claim never uses files except [files.read]
  claim if succeeds { result.0.path == path }
  claim every contents: List<u8> {
    if succeeds and io.holds(path.display(), contents) { result.0.describes(contents, result.1) }
  }

  file = io.open(path)
  kind = file.stat().kind
  if kind != :file {
    fail file.error(if kind == :folder { :is_folder } else { :not_file })
  }

  file_size = file.size()
  prefix = read_bytes(file, 0, min(file_size, header.prefix_size))
  size = header.declared_size(prefix, file_size) catch e { fail refusal.of_file(name, e.message) }
  bytes = read_bytes(file, 0, size)
  start = header.decode(bytes) catch e { fail refusal.of_file(name, e.message) }

  atom_count = u32(start.topology.atoms.size)
  var recording = Recording { path, name, restart: start.restart, atom_count }
  recording.find_frames(file, size, file_size)
  (recording, start.topology)
}

fn Recording.find_frames(edit self, file: io.File, start: Size, file_size: Size) {
  proved require @frames.is_empty() and @damage is none and start <= file_size
  claim @path == old @path and @restart == old @restart and @atom_count == old @atom_count
  claim every contents: List<u8> {
    if succeeds and contents.size == file_size and io.holds(file.name, contents) {
      @lists_frames(contents, start)
    }
  }

  var at = start
  while file_size - at >= packing.summary_size {
    invariant at == @offset(@frames.size, start) <= file_size and @damage is none
    invariant every contents: List<u8> {
      if contents.size == file_size and io.holds(file.name, contents) {
        @has_summaries(contents, start)
      }
    }

    bytes = read_bytes(file, at, packing.summary_size)
    summary = packing.decode_summary(bytes) catch e {
      @damage = @bad_frame(at, e.message)
      return
    }

    if @frames.last() is some(last) and summary.step <= last.summary.step {
      @damage = @bad_frame(at, "its step isn't higher than that of the frame before")
      return
    }

    end = at + packing.summary_size + summary.positions_size(@atom_count)
    if end > file_size { break }
    @frames.push(StoredFrame { at, summary })
    at = end
  }

  @is_cut_short = at < file_size
}

// Fails if `scan` had to stop at a bad summary, so that there may be more frames than it found.
pub fn Recording.check_complete(self) {
  claim succeeds == @is_complete()

  if @damage is some(damage) { fail damage }
}

pub fn Recording.steps(self) -> List<Step> {
  claim result.size == @frame_count() and every number, step in result { step == @step(number) }

  @frames.map(frame => frame.summary.step)
}

// Whether one of the frames that were found is at this step or past it.
pub spec fn Recording.reaches(self, step: Step?) -> Bool {
  step is some(wanted) and any number in 0..@frame_count() { @step(number) >= wanted }
}

// Fails if damage may hide a frame that's needed, given that the first `count` aren't replaced, and
// that nothing is needed past the step `to`.
pub fn Recording.check_none_hidden(self, count: Size, to: Step?) {
  claim succeeds == (count != @frame_count() or @reaches(to) or @is_complete())

  if to is some(end) and @frames.last() is some(last) and last.summary.step >= end { return }
  if count == @frames.size { @check_complete() }
}

// Opens the file again, to read its frames.
pub fn Recording.open(self) -> io.File {
  claim if succeeds { result.name == @path.display() }

  io.open(@path)
}

// Returns a frame with just the `wanted` atoms. The positions are checked against the summary that
// `scan` read, so a file that has since been replaced is refused.
pub fn Recording.read_frame(self, file: io.File, number: Size, wanted: [u32]) -> Frame {
  claim never uses files except [files.read]
  claim if succeeds { result.step == @step(number) }
  claim every contents: List<u8> {
    if succeeds and io.holds(file.name, contents) { @stores(contents, number, wanted, result) }
  }

  stored = @frames[number]
  size = stored.summary.positions_size(@atom_count)
  positions = read_bytes(file, stored.at + packing.summary_size, size)
  packing.decode(stored.summary, positions, @atom_count, wanted) catch e {
    fail @bad_frame(stored.at, e.message)
  }
}

fn Recording.bad_frame(self, at: Size, problem: Str) -> Refusal {
  refusal.of_file(@name, "the frame at byte {at}: {problem}")
}

// Every read is inside the size that the file had, so if it falls short, the file has shrunk.
fn read_bytes(file: io.File, at: Size, size: Size) -> List<u8> {
  file.read_exact(at, size) else fail file.error(:changed)
}
