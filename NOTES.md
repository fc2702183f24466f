# Notes

## Rules that must always hold
1. An atom is only ever moved by whole box lengths.
2. Every retained bond joins the same two atoms as before, and no molecule is cut in two.
3. Where runs overlap, the later restart replaces the earlier frames, and time only goes forward. A
   replaced frame never comes back, even if its replacement is out of range.
4. Files with different atom lists are never joined.
5. The atoms that are written are exactly those of the selected molecules that aren't water in the
   input, less those whose names are omitted.
6. Exactly the frames that `--from`, `--to` and `--every` choose are written, once each and in order.
   Thinning changes no coordinate: each is exactly the frame that's written without `--every`.
7. Every molecule that's written is whole, and the molecules are kept together from frame to frame. The
   largest is in the box in the first written frame. From there it never jumps between one frame of the
   joined runs and the next, whether or not they're written.
8. Unless `--drift` is following their paths, molecules that touch in a frame are written touching. The
   one exception is a complex that goes right around the box, and `clean` warns whenever it gives up a
   touch for that. Even then, large molecules that touch are written touching, whatever the small ones
   do, unless the large ones alone go around the box.
9. `clean` gives each of these warnings exactly when it applies:
   - A restart number between the lowest and the highest that it's given has no file.
   - With `--drift`, in a written frame after the first, a molecule touches an image of another that
     isn't the written one, and both have more than one written atom.
   - A step that `--every` asks for has no frame, and isn't beyond the joined runs' last frame in range.
10. A damaged frame is never passed off as a good one.
11. The input files are never changed, even with `--force`. So a killed save's hidden file, which the
    next save would remove, is refused as an input.
12. Without `--force`, no file is replaced that was there when the command began, or that another job
    saved while this one's recording was still being written.

## Other rules

### Joining runs
- All of an earlier run's frames from a restart's first step on are dropped, even those past the
  restart's end. They belong to a history that was abandoned.
- Bond lists have to match exactly, in order and direction, for two files to be joined.
- A missing restart isn't refused, since joining cleaned recordings skips numbers too. It gets its warning
  whichever frames are chosen, and a file with no frames counts as given.

### Choosing atoms
- An atom with no bonds, such as an ion or a water model's extra site, is a molecule of its own.
- Groups and names are case-sensitive. In an omitted name, a `*` at the end also stands for no ending, and
  anywhere else it stands for itself.
- Water and `--select` are settled first, in the input, and so are their refusals. So a water that's
  bonded to an omitted ion is written, and a selected group may lose all of its atoms.
- `--omit` then refuses the first name that matches no atom in the whole recording, then leaving no atom,
  and then a cut, even at an ion that's bonded to two chains. For a cut, it gives the input's number for
  an atom in each of two pieces. A name that matches only water or unselected atoms omits 0 atoms.
- The atoms that stay are numbered afresh, and a molecule with no atom left is gone. The report counts
  what's written, and then the atoms that were omitted from the selected molecules.
- An omitted atom's position plays no part. A molecule's size, middle and touches, and which of two is
  first, go by the atoms that are written. A ring that `--omit` opens is a chain, so it isn't refused for
  going around the box.

### Choosing frames
- `--from`, `--to` and `--every` each take a whole number below 2^63, which needn't be a frame's step.
  `--every` counts steps, not frames, across restarts and missing steps. `--every 0`, or a `--from` above
  `--to`, is a wrong command line.
- If one of them is given and no frame is chosen, `clean` refuses, and says which steps the runs span.
- The report counts as skipped the frames that were neither written nor replaced, as far as they can be
  found.

### Placing molecules
- Boxes are rectangular, and their size may change from frame to frame. Places that are whole box lengths
  apart are *images* of each other.
- A molecule's middle is halfway between its two ends, on each axis, rounded up to a whole picometer.
  It's in the box if it's at least 0 and below the box's length.
- A jump is a move of a middle by over half a box. When the box is resized, a molecule's earlier place is
  scaled with it, and rounded down to a whole picometer, before the two are compared. A molecule that
  never jumps may wander out of the box, and written frames may be over half a box apart.
- Of two images that are equally near, the lower is taken. Of two molecules that are equally large,
  the first counts as the largest.
- Molecules are gathered with the box's widest gap left on the outside, so a free one that leaves on one
  side comes back on the other. Only the *large* molecules, with at least a tenth of the largest one's
  atoms, decide where the gap is. Of two gaps that are equally wide, the first going up from the largest
  molecule is taken. Each molecule's middle goes nearest to the middle of what's inside, which is rounded
  up too. If they leave no gap on an axis, it goes nearest to the largest one's middle.
- Two kept molecules, of any size, touch if an atom of one is at most 500 pm, in a straight line, from an
  atom of any image of the other. Those that touch, directly or through others, are a *complex*. Its
  largest molecule is gathered, and the others are placed so that all of its touches are there.
- A molecule that's near its own image doesn't make its complex go around the box, but one that touches
  two images of another does. A complex that goes around on just one axis gives up the same touches on
  all three.
- A complex that goes around the box isn't refused. Its large molecules form complexes again, by their
  touches with each other alone, and those of one that still goes around are just gathered. So is a small
  molecule that touches no large one, or two images of the largest that it touches.
- A frame is refused if an atom, where it belongs, has a coordinate that doesn't fit in 32 bits. In a
  thinned-out frame, only the molecules whose paths are followed belong anywhere: the largest, or with
  `--drift` all of them.

### Damage
- A file is damaged if a checksum fails or its steps don't rise. `clean` ignores damaged positions, and
  molecules that can't be made whole, before the first written frame, after the last and in a replaced
  frame. It ignores any damage that follows, in the same file, a replaced frame or one at or past `--to`.
- Other damage stops it, even in a thinned-out frame, with the frame's byte offset, where the file can be
  truncated. So a damaged summary stops it even before `--from`, and is reported in place of "no frame",
  since it may hide the frames that were asked for.
- A last frame that's cut short isn't damage, and gets its warning even if it's out of range.
- `info` and `dump` refuse the same files. Damaged positions are only found once they've begun to print.
- `pack` refuses a text with no final newline, but reports any other problem first. So an empty text is
  refused for having no restart number.

### Warnings and the report
- Each of the four warnings counts the restarts, frames or steps that it applies to, and names the first.
  Counts there and in the report have commas, as in "1,200 frames".
- A frame counts for the warning about `--drift` even if the two molecules also touch where they're
  written, as when one touches two images of the other.
- If the report can't be written, `clean` exits with 2. The output stays, and its warnings have been given.

### Saving
- Links are followed, so a link to a file counts as that file, whether it's an input or the output.
- Of two jobs with one output and no `--force`, the first to finish keeps it, and the other refuses and
  leaves nothing of its own. Neither waits for the other.
- If `clean` or `pack` is killed or interrupted, it leaves a hidden, unfinished file beside the output.
  Its name ends in `.saving~`, so an input with such a name has to be renamed first. The next save of that
  output removes it, but one from a job that was killed during another's save may stay until it's deleted
  by hand.
