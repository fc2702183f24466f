// Reads a recording's file: first where its frames are, and then the frames that are wanted.
import io
import ./frame { Frame, Step }
import ./header
import ./packing
import ./refusal { Refusal }
import ./topology { Topology }

// `at` is where the frame's summary begins in the file.
type StoredFrame { at: Size, summary: packing.Summary }

// It doesn't keep its file open, since a long simulation may have thousands of restarts.
pub type Recording {
  path: Path,
  pub readonly name: Text,
  pub readonly restart: u32,
  atom_count: u32,
  frames: List<StoredFrame> = [],

  // A job that's killed may leave part of a frame at the end of its file.
  pub readonly is_cut_short: Bool = false,

  // A bad summary hides all that follows it, which doesn't matter if a restart replaces that part.
  damage: Refusal? = none,
}

// Reads the header and each frame's summary, but no positions.
pub fn scan(path: Path, name: Str) -> (Recording, Topology) {
  file = io.open(path)
  stat = file.stat()
  if stat.kind != :file { fail file.error(:not_file) }

  prefix = read_bytes(file, 0, min(stat.size, header.prefix_size))
  size = header.declared_size(prefix, stat.size) catch e { fail refusal.of_file(name, e.message) }
  bytes = read_bytes(file, 0, size)
  start = header.decode(bytes) catch e { fail refusal.of_file(name, e.message) }

  atom_count = u32(start.topology.atoms.size)
  var recording = Recording { path, name, restart: start.restart, atom_count }
  recording.find_frames(file, size, stat.size)
  (recording, start.topology)
}

fn Recording.find_frames(edit self, file: io.File, start: Size, file_size: Size) {
  var at = start
  while file_size - at >= packing.summary_size {
    bytes = read_bytes(file, at, packing.summary_size)
    summary = packing.decode_summary(bytes) catch e {
      @damage = @bad_frame(at, e.message)
      return
    }

    if @frames.last() is some(last) and summary.step <= last.summary.step {
      @damage = @bad_frame(at, "its step isn't higher than that of the frame before")
      return
    }

    end = at + packing.summary_size + summary.positions_size(@atom_count)
    if end > file_size { break }
    @frames.push(StoredFrame { at, summary })
    at = end
  }

  @is_cut_short = at < file_size
}

// Fails if `scan` had to stop at a bad summary, so that there may be more frames than it found.
pub fn Recording.check_complete(self) {
  if @damage is some(damage) { fail damage }
}

pub fn Recording.steps(self) -> List<Step> { @frames.map(frame => frame.summary.step) }

// Passes on each of the first `count` frames, with just the `wanted` atoms. The positions are
// checked against the summaries that `scan` read, so a file that has since been replaced is
// refused.
pub fn Recording.each_frame<E>(
  self,
  count: Size,
  wanted: [u32],
  visit: fn(take Frame) fails E | io.Error | Refusal,
) {
  if count == @frames.size { @check_complete() }
  file = io.open(@path)
  for stored in @frames[..count] {
    size = stored.summary.positions_size(@atom_count)
    positions = read_bytes(file, stored.at + packing.summary_size, size)
    frame = packing.decode(stored.summary, positions, @atom_count, wanted) catch e {
      fail @bad_frame(stored.at, e.message)
    }

    visit(frame)
  }
}

fn Recording.bad_frame(self, at: Size, problem: Str) -> Refusal {
  refusal.of_file(@name, "the frame at byte {at}: {problem}")
}

// Every read is inside the size that the file had, so if it falls short, the file has shrunk.
fn read_bytes(file: io.File, at: Size, size: Size) -> List<u8> {
  file.read_exact(at, size) else fail file.error(:changed)
}
