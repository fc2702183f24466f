// What's true between one frame of `write` and the next. `latest` is the last frame that the paths
// were followed through, if any.
part of cleaning

// Whether the tidier and the list of lost touches take account of every frame so far.
spec fn is_up_to_date(tidier: Tidier, lost: [LostTouch], latest: Frame?, mode: Mode) -> Bool {
  tidier.mode == mode
    and tidier.is_after(latest)
    and is_last_followed(latest)
    and are_lost(lost, tidier.molecules, mode)
}

spec fn is_last_followed(latest: Frame?) -> Bool {
  if latest is some(frame) {
    (last note_followed(followed) returned _ and followed == frame)
      and (any put_frame(_, _) returned _ { true })
      and every put_frame(earlier, _) returned _ { earlier.step <= frame.step }
  } else {
    not note_followed called and not put_frame called
  }
}

// Whether all is done up to this frame of this run, and nothing from there on has been followed.
// `counts` has the number of frames that survive in each run.
spec fn has_reached(
  series: Series,
  counts: [Size],
  choice: Choice,
  latest: Frame?,
  run: Int,
  number: Int,
) -> Bool {
  (if latest is some(frame) { comes_before(frame.step, series, run, number) })
    and every earlier, recording in series.recordings {
      count = counts.get(earlier) else 0
      if earlier < run {
        hides_no_frame(recording, count, choice) and are_done(recording, count, choice)
      } else {
        earlier > run or are_done(recording, number, choice)
      }
    }
}

// Whether a step is below that of this frame and of every later one. A frame only survives if all
// of the later runs' frames come after it.
spec fn comes_before(step: Int, series: Series, run: Int, number: Int) -> Bool {
  every later, recording in series.recordings {
    every its in 0..recording.frame_count() {
      if later > run or (later == run and its >= number) { step < recording.step(its) }
    }
  }
}

// Whether a run has no damage that matters, given that its first `count` frames survive.
spec fn hides_no_frame(recording: Recording, count: Int, choice: Choice) -> Bool {
  count < recording.frame_count() or recording.is_complete() or recording.reaches(choice.to)
}

spec fn are_done(recording: Recording, count: Int, choice: Choice) -> Bool {
  every number in 0..count { is_done(recording.step(number), choice) }
}

// Whether a step is above all that have been written, so that noting it changes nothing about them.
spec fn is_new(step: Int, lost: [LostTouch]) -> Bool {
  (every put_frame(earlier, _) returned _ { earlier.step < step })
    and every entry in lost { entry.step < step }
}
