// Turns a series of runs into the bytes of one clean recording, a frame at a time.
import io
import ./frame { Frame }
import ./gathering { Mode }
import ./header { Header }
import ./packing
import ./periodic
import ./refusal
import ./report
import ./series { Series }
import ./tidy { Tidier }
import ./topology { Subset }

pub fn write(series: Series, kept: Subset, mode: Mode, add: fn([u8]) fails io.Error) {
  add(header.encode(Header { restart: series.latest_restart(), topology: kept.topology }))

  // One tidier sees every frame, so a molecule's path carries on across each restart.
  var tidier = Tidier.new(kept.topology, mode)
  counts = series.surviving_counts()
  for at, recording in series.recordings {
    file = recording.open(counts[at])
    for number in 0..counts[at] {
      frame = recording.read_frame(file, number, kept.originals)
      add(packing.encode(tidy_or_refuse(edit tidier, frame, recording.name, kept)))
    }
  }
}

fn tidy_or_refuse(edit tidier: Tidier, take frame: Frame, file_name: Str, kept: Subset) -> Frame {
  step = frame.step
  tidier.tidy(frame) catch failure {
    problem = match failure {
      tidy.StillBroken(broken) => report.broken_bond(broken.bond, kept.originals)
      periodic.OutOfRange(_) => "an atom would move to a coordinate that doesn't fit in 32 bits"
    }

    fail refusal.of_file(file_name, "step {step}: {problem}")
  }
}
