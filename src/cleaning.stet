// Turns a series of runs into the bytes of one clean recording, a frame at a time.
import io
import ./frame { Frame, Step }
import ./gathering { Mode }
import ./header { Header }
import ./molecules { Molecules }
import ./packing
import ./periodic { is_same_scene }
import ./reassembly
import ./recording { Recording }
import ./refusal
import ./report
import ./series { Series }
import ./stretch { Choice }
import ./tidy { Loss, Tidied, Tidier }
import ./topology { Subset }

part proofs/cleaning

// Whether `frame` has the step and the box of one of a recording's frames, and each kept atom's own
// coordinates from the file, moved only by whole box lengths.
spec fn is_copy(frame: Frame, recording: Recording, number: Int, kept: Subset) -> Bool {
  frame.step == recording.step(number) and every contents: List<u8> {
    if io.holds(recording.path.display(), contents) {
      any stored: Frame {
        recording.stores(contents, number, kept.originals, stored)
          and every i in 0..3 { is_same_scene(frame.axes[i], stored.axes[i]) }
      }
    }
  }
}

spec fn is_surviving_copy(frame: Frame, series: Series, kept: Subset) -> Bool {
  any run, recording in series.recordings {
    any number in 0..recording.frame_count() {
      series.survives(run, number) and is_copy(frame, recording, number, kept)
    }
  }
}

spec fn has_put(step: Int) -> Bool {
  any put_frame(frame, _) returned _ { frame.step == step }
}

// Whether the frame at this step has been written and followed, as far as it has to be.
spec fn is_done(step: Int, choice: Choice) -> Bool {
  (if choice.has(step) { has_put(step) })
    and if choice.spans(step) {
      any note_followed(frame) returned _ { frame.step == step }
    }
}

// A written frame that lost a touch.
pub data LostTouch { step: Step, loss: Loss }

// Whether these are just the frames so far that lost a touch, once each and in order.
spec fn are_lost(lost: [LostTouch], found: Molecules, mode: Mode) -> Bool {
  (every i in 1..lost.size { lost[i - 1].step < lost[i].step })
    and (every entry in lost { has_put(entry.step) })
    and every put_frame(frame, _) returned _ {
      is_first = every put_frame(other, _) returned _ { frame.step <= other.step }
      loss = tidy.loss_in(is_first, frame, found, mode)
      (loss is none or any entry in lost { entry.step == frame.step }) and every entry in lost {
        if entry.step == frame.step { entry.loss == loss }
      }
    }
}

// The claims see only what goes through `put_header` and `put_frame`, so don't call `add` here.
pub fn write(
  series: Series,
  kept: Subset,
  choice: Choice,
  mode: Mode,
  add: fn([u8]) fails io.Error,
) -> List<LostTouch> {
  claim never uses files except [files.read, add]

  // There's one header, which comes first. It has the highest restart number, and the kept atoms.
  claim if succeeds { put_header.calls.size == 1 }
  claim before put_frame(_, _) { put_header returned _ }
  claim before put_header(start, _) {
    start.topology == kept.topology and start.restart == series.latest_restart()
  }

  // Each frame that's written is a chosen one that survives, with every molecule whole.
  claim before put_frame(frame, _) { choice.has(frame.step) }
  claim before put_frame(frame, _) { is_surviving_copy(frame, series, kept) }
  claim before put_frame(frame, _) {
    frame.has_atoms(kept.topology.atoms.size)
      and every axis in frame.axes { reassembly.is_whole(axis, kept.topology.bonds) }
  }

  // The paths start at a written frame, and lead through surviving ones to each that's written.
  claim before note_followed(frame) {
    (put_frame called or choice.has(frame.step)) and is_surviving_copy(frame, series, kept)
  }

  claim before put_frame(frame, _) {
    last note_followed(followed) returned _ and followed == frame
  }

  // No positions are read before the first written frame or after the last, so they can't matter.
  claim before Recording.read_frame(recording, _, number, _) {
    choice.spans(recording.step(number))
  }

  // No path jumps, even at a restart or in a frame that's thinned out.
  claim before note_followed(frame) {
    found = molecules.find(kept.topology)
    (not note_followed called and tidy.keeps_paths(none, frame, found, mode))
      or (last note_followed(earlier) returned _
        and earlier.step < frame.step
        and tidy.keeps_paths(earlier, frame, found, mode))
  }

  // Time goes forward, and touches are kept.
  claim before put_frame(frame, _) {
    every put_frame(earlier, _) returned _ { earlier.step < frame.step }
  }

  claim before put_frame(frame, _) {
    tidy.is_touching_if_gathered(not put_frame called, frame, molecules.find(kept.topology), mode)
  }

  // It returns what the user has to be warned of.
  claim if succeeds { are_lost(result, molecules.find(kept.topology), mode) }

  // No chosen frame is left out, even one that's hidden by damage, and no path skips a frame.
  claim if succeeds {
    every run, recording in series.recordings {
      every number in 0..recording.frame_count() {
        if series.survives(run, number) { is_done(recording.step(number), choice) }
      }
    }
  }

  claim if succeeds {
    every run, recording in series.recordings {
      count = recording.frame_count()
      recording.is_complete()
        or recording.reaches(choice.to)
        or (count > 0 and not series.survives(run, count - 1))
    }
  }

  if choice.steps.first() is some(start) and not series.steps().has(start) {
    panic("the frames are chosen from this series")
  }

  put_header(Header { restart: series.latest_restart(), topology: kept.topology }, add)

  // One tidier sees every frame that's read, so a molecule's path carries on across each restart.
  var tidier = Tidier.new(kept.topology, mode), lost = List<LostTouch>()
  spec var latest: Frame? = none
  counts = series.surviving_counts()
  for run, recording in series.recordings {
    invariant is_up_to_date(tidier, lost, latest, mode)
    invariant has_reached(series, counts, choice, latest, run, 0)

    recording.check_none_hidden(counts[run], choice.to)
    steps = recording.steps()
    file = recording.open()
    for number in 0..counts[run] {
      invariant is_up_to_date(tidier, lost, latest, mode)
      invariant has_reached(series, counts, choice, latest, run, number)

      if not choice.spans(steps[number]) { continue }
      is_written = choice.writes(steps[number])

      // The first chosen frame can't be an earlier one, or it would have been written.
      prove is_written or latest is not none by {
        prove choice.has(choice.steps[0])
        series.lower_step_comes_earlier(choice.steps[0], run, number)
      }

      stored = recording.read_frame(file, number, kept.originals)
      Tidied { frame, loss } = tidy_or_refuse(edit tidier, stored, is_written, recording.name, kept)
      prove series.survives(run, number) and is_copy(frame, recording, number, kept)
      prove is_new(frame.step, lost)

      note_followed(frame)
      if is_written { put_frame(frame, add) }
      if loss is some(its) { lost.push(LostTouch { step: frame.step, loss: its }) }
      spec latest = some(frame)
    }
  }

  lost
}

// It does nothing but show the claims each frame that the paths are followed through.
fn note_followed(_frame: Frame) {}

fn put_header(start: Header, add: fn([u8]) fails io.Error) { add(header.encode(start)) }
fn put_frame(frame: Frame, add: fn([u8]) fails io.Error) { add(packing.encode(frame)) }

fn tidy_or_refuse(
  edit tidier: Tidier,
  take frame: Frame,
  is_written: Bool,
  file_name: Str,
  kept: Subset,
) -> Tidied {
  step = frame.step
  tidier.tidy(frame, is_written) catch failure {
    problem = match failure {
      reassembly.StillBroken(broken) => report.broken_bond(broken.bond, kept.originals)
      periodic.OutOfRange(_) => "an atom would move to a coordinate that doesn't fit in 32 bits"
    }

    fail refusal.of_file(file_name, "step {step}: {problem}")
  }
}
