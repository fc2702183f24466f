# Notes

## Open questions
None.

## Rules that must always hold
1. An atom is only ever moved by whole box lengths.
2. Every retained bond joins the same two atoms as before, and no molecule is cut in two. So the atoms
   that `--omit` leaves of a molecule are still connected, or nothing is written. That holds even for
   an ion that's bonded to two chains.
3. Where runs overlap, the later restart replaces the earlier frames, and time only goes forward. A
   replaced frame never comes back, even if its replacement is out of range.
4. Files with different atom lists are never joined.
5. No molecule that's water in the input is written, and every other that was selected is, unless
   `--omit` leaves it no atom. A water that's bonded to an ion is part of the ion's molecule there, so
   it's written even if the ion is omitted.
6. Every molecule that's written is whole, and the molecules are kept together from frame to frame.
7. The input files are never changed, even with `--force`, and a damaged frame is never passed off as
   a good one. A killed save's hidden file, which the next save would remove, is refused as an input.
8. Molecules that touch in a frame are written touching, unless their complex goes right around the
   box or `--drift` is following their paths.
9. The largest molecule is in the box in the first written frame. From there it never jumps between
   one frame of the joined runs and the next, whether or not they're written.
10. Without `--force`, no file is replaced that was there when the command began, or that another job
    saved while this one's recording was still being written.
11. Large molecules that touch are written touching, whatever the small ones do, unless the large ones
    alone go around the box or `--drift` is following their paths.
12. Whenever `clean` gives up a touch in a written frame because a complex goes around the box, it
    warns.
13. Exactly the frames that `--from`, `--to` and `--every` choose are written, once each and in order.
14. Thinning changes no coordinate: each frame that's written with `--every` is exactly the frame
    that's written without it.
15. No atom whose name is omitted is written, and every other atom of the selected molecules is.
16. `clean` warns of missing restarts exactly when a number between the lowest and the highest that
    it's given has no file.
17. It warns about `--every` exactly when a step that's asked for has no frame, and isn't beyond the
    joined runs' last frame in range.
18. It warns about `--drift` exactly when, in a written frame after the first, a molecule touches an
    image of another that isn't the written one, and both have more than one written atom.

## Other rules
- All of an earlier run's frames from a restart's first step on are dropped, even those past the
  restart's end. They belong to a history that was abandoned.
- Boxes are rectangular, and their size may change from frame to frame.
- Bond lists have to match exactly, in order and direction, for two files to be joined.
- The output has the highest restart number of its inputs.
- Group names are case-sensitive. Water can't be selected. `clean` refuses a `--select` that matches
  nothing else, and a recording that has nothing but water.
- Water and `--select` are settled before `--omit`, and so are their refusals. So a selected group may
  lose all of its atoms. Next comes the refusal of the first NAME that matches nothing. One that matches
  only water or unselected atoms is accepted, and omits 0 atoms.
- An omitted atom's position plays no part. A molecule's size, middle and touches, and which of two is
  first, go by the atoms that are written. A ring that `--omit` opens is a chain, so it isn't refused for
  going around the box.
- An atom with no bonds, such as an ion or a water model's extra site, is a molecule of its own.
- A molecule's middle is halfway between its two ends, on each axis, rounded up to a whole picometer.
  It's in the box if it's at least 0 and below the box's length.
- Of two images that are equally near, the lower is taken. Of two molecules that are equally large,
  the first counts as the largest.
- A frame is refused if an atom, where it belongs, has a coordinate that doesn't fit in 32 bits. In a
  thinned-out frame, only the molecules whose paths are followed belong anywhere: the largest, or with
  `--drift` all of them.
- Only molecules with at least a tenth of the largest one's atoms decide where the gap in the box
  is. Of two gaps that are equally wide, the first going up from the largest molecule is left on the
  outside. Each molecule's middle goes nearest to the middle of what's inside, which is rounded up
  too. If they leave no gap on an axis, it goes nearest to the largest one's middle.
- It takes two molecules to touch. One that's near its own image doesn't make its complex go around
  the box, but one that touches two images of another does.
- A complex that goes around the box on just one axis gives up the same touches on all three.
- When the box is resized, a molecule's earlier place is scaled with it, and rounded down to a whole
  picometer, before the two are compared.
- A file is damaged if a checksum fails or its steps don't rise. `clean` ignores damaged positions
  before the first written frame, after the last and in a replaced frame. It ignores any damage that
  follows, in the same file, a replaced frame or one at or past `--to`. Other damage stops it, with the
  frame's byte offset, where the file can be truncated. So a damaged summary stops it even before
  `--from`, and is reported in place of "no frame", since it may hide the frames that were asked for.
- A last frame that's cut short isn't damage, and gets its warning even if it's out of range.
- If a text has no final newline and another problem too, `pack` reports the other. So an empty text is
  refused for having no restart number.
- `info` and `dump` refuse the same files. Damaged positions are only found once they've begun to print.
- `clean` prints its report after it has saved the output. If the report can't be written, it exits
  with 2, and the output stays. The warnings about restarts, touches, `--drift` and `--every` come
  between the two, so they're given even then.
- A frame counts for the warning about `--drift` even if the two molecules also touch where they're
  written, as when one touches two images of the other.
- The warnings' counts have commas, as in "1,200 frames", like the counts in the report.
- Of two jobs with one output and no `--force`, the first to finish keeps it. Neither waits for the other.
- If `clean` or `pack` is killed or interrupted, it leaves a hidden, unfinished file beside the output.
  The next save of that output removes it. But if it was killed while another save of that output ran,
  the file may stay until it's deleted by hand.
