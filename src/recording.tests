import system { FakeDisk }
import ./frame { Axis }
import ./samples { topology_of }

with Fs, Disk, FileInfo, FileControl = FakeDisk.new()

const start = header.encode(header.Header { restart: 0, topology: topology_of(["ab", "ab"], []) })

fn frame_with(x: i32) -> Frame {
  Frame { step: 5, axes: [Axis { box_length: 100, coordinates: [0, x] }; 3] }
}

// Scans a file of one frame, and then reads that frame from what has taken the file's place.
fn read_after_change(replacement: [u8]) -> Frame {
  io.save("run", start + packing.encode(frame_with(9)))
  (found, _) = scan("run", "run")
  io.save("run", replacement)
  found.read_frame(found.open(), 0, [0, 1])
}

test "a file that grows after it's scanned is still read" {
  expect read_after_change(start + packing.encode(frame_with(9)) + [1, 2, 3]) == frame_with(9)
}

test "a file that's replaced after it's scanned is refused" {
  expect read_after_change(start + packing.encode(frame_with(10))) fails Refusal {
    message: "run: the frame at byte {start.size}: its positions are damaged",
  }
}

test "a file that shrinks after it's scanned is refused" {
  expect read_after_change(start) fails io.Error { reason: :changed, .. }
}
