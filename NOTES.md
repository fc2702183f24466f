# Notes

## Rules that must always hold
1. An atom is only ever moved by whole box lengths.
2. Every retained bond joins the same two atoms as before, and no molecule is cut in two.
3. Where runs overlap, the later restart replaces the earlier frames, and time only goes forward. A
   replaced frame never comes back, even if its replacement is out of range.
4. Files with different atom lists are never joined.
5. The atoms that are written are exactly those of the selected molecules that aren't water in the
   input, less those whose names are omitted.
6. Exactly the frames that `--from`, `--to` and `--every` choose are written, once each and in order.
   Thinning changes no coordinate: each is exactly the frame that's written without `--every`.
7. Every molecule that's written is whole, and the molecules are kept together from frame to frame. The
   largest is in the box in the first written frame. From there it never jumps between one frame of the
   joined runs and the next, whether or not they're written.
8. Unless `--drift` is following their paths, molecules that touch in a frame are written touching. The
   one exception is a complex that goes right around the box, and `clean` warns whenever it gives up a
   touch for that. Even then, large molecules that touch are written touching, whatever the small ones
   do, unless the large ones alone go around the box.
9. `clean` gives each of these warnings exactly when it applies:
   - A restart number between the lowest and the highest that it's given has no file.
   - With `--drift`, in a written frame after the first, a molecule touches an image of another that
     isn't the written one, and both have more than one written atom.
   - A step that `--every` asks for has no frame, and isn't beyond the joined runs' last frame in range.
10. A damaged frame is never passed off as a good one.
11. The input files are never changed, even with `--force`. So a killed save's hidden file, which the
    next save would remove, is refused as an input.
12. Without `--force`, no file is replaced that was there when the command began, or that another job
    saved while this one's recording was still being written.

## Other rules
- All of an earlier run's frames from a restart's first step on are dropped, even those past the
  restart's end. They belong to a history that was abandoned.
- Boxes are rectangular, and their size may change from frame to frame.
- Bond lists have to match exactly, in order and direction, for two files to be joined.
- Group names are case-sensitive. Water can't be selected. `clean` refuses a `--select` that matches
  nothing else, and a recording that has nothing but water.
- Water and `--select` are settled before `--omit`, and so are their refusals. So a selected group may
  lose all of its atoms. Next comes the refusal of the first NAME that matches nothing. One that matches
  only water or unselected atoms is accepted, and omits 0 atoms.
- An omitted atom's position plays no part. A molecule's size, middle and touches, and which of two is
  first, go by the atoms that are written. A ring that `--omit` opens is a chain, so it isn't refused for
  going around the box.
- An atom with no bonds, such as an ion or a water model's extra site, is a molecule of its own.
- A molecule's middle is halfway between its two ends, on each axis, rounded up to a whole picometer.
  It's in the box if it's at least 0 and below the box's length.
- Of two images that are equally near, the lower is taken. Of two molecules that are equally large,
  the first counts as the largest.
- A frame is refused if an atom, where it belongs, has a coordinate that doesn't fit in 32 bits. In a
  thinned-out frame, only the molecules whose paths are followed belong anywhere: the largest, or with
  `--drift` all of them.
- Only molecules with at least a tenth of the largest one's atoms decide where the gap in the box
  is. Of two gaps that are equally wide, the first going up from the largest molecule is left on the
  outside. Each molecule's middle goes nearest to the middle of what's inside, which is rounded up
  too. If they leave no gap on an axis, it goes nearest to the largest one's middle.
- It takes two molecules to touch. One that's near its own image doesn't make its complex go around
  the box, but one that touches two images of another does.
- A complex that goes around the box on just one axis gives up the same touches on all three.
- When the box is resized, a molecule's earlier place is scaled with it, and rounded down to a whole
  picometer, before the two are compared.
- A file is damaged if a checksum fails or its steps don't rise. `clean` ignores damaged positions
  before the first written frame, after the last and in a replaced frame. It ignores any damage that
  follows, in the same file, a replaced frame or one at or past `--to`. Other damage stops it, with the
  frame's byte offset, where the file can be truncated. So a damaged summary stops it even before
  `--from`, and is reported in place of "no frame", since it may hide the frames that were asked for.
- A last frame that's cut short isn't damage, and gets its warning even if it's out of range.
- If a text has no final newline and another problem too, `pack` reports the other. So an empty text is
  refused for having no restart number.
- `info` and `dump` refuse the same files. Damaged positions are only found once they've begun to print.
- `clean` prints its report after it has saved the output. If the report can't be written, it exits
  with 2, and the output stays. The warnings about restarts, touches, `--drift` and `--every` come
  between the two, so they're given even then.
- A frame counts for the warning about `--drift` even if the two molecules also touch where they're
  written, as when one touches two images of the other.
- Counts in the report and the warnings have commas, as in "1,200 frames".
- Of two jobs with one output and no `--force`, the first to finish keeps it. Neither waits for the other.
- If `clean` or `pack` is killed or interrupted, it leaves a hidden, unfinished file beside the output.
  The next save of that output removes it. But if it was killed while another save of that output ran,
  the file may stay until it's deleted by hand.
