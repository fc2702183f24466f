# Notes

## Open questions
- **Which restart is the later one?** The spec doesn't say. Each recording carries a restart number,
  and the higher one is later, whatever the order of the command line. A shell lists `run10` before
  `run2`, and a job that's rolled back starts at an earlier step, so neither of those would do.
- **What if an earlier run goes on past the end of a later restart?** All of its frames from the
  restart's first step on are dropped, even those past the restart's end. They belong to a history
  that was abandoned, and the molecules would jump where the two were spliced.
- **What does "kept together from frame to frame" mean for molecules that drift apart?** They can't
  both stay together and never jump. By default they stay together, and only the largest never
  jumps. With `--drift`, none jumps, and they may part.
- **Are boxes always rectangular?** The spec speaks of opposite sides and box lengths, so yes. Their
  size may change from frame to frame.

## Rules that must always hold
1. An atom is only ever moved by whole box lengths.
2. Every retained bond joins the same two atoms as before, and no molecule is cut in two.
3. Where runs overlap, the later restart replaces the earlier frames, and time only goes forward.
4. Files with different atom lists are never joined.
5. No water is written, and every other molecule that was selected is.
6. Every molecule that's written is whole, and the molecules are kept together from frame to frame.
7. The input files are never changed, and a damaged frame is never passed off as a good one.

## Other rules
- Bond lists have to match exactly, in order and direction, for two files to be joined.
- The output has the highest restart number of its inputs. A missing restart isn't an error, and just
  leaves a gap in the steps.
- Group names are case-sensitive. Water can't be selected. `clean` refuses a `--select` that matches
  nothing else, and a recording that has nothing but water.
- An atom with no bonds, such as an ion or a water model's extra site, is a molecule of its own.
- A molecule's middle is halfway between its two ends, on each axis. Of two images that are equally
  near, the lower is taken. Of two molecules that are equally large, the first counts as the largest.
- Only molecules with at least a tenth of the largest one's atoms decide where the gap in the box
  is. If they leave no gap on an axis, each molecule goes nearest to the largest one's middle.
- When the box is resized, a molecule's earlier place is scaled with it before the two are compared.
- A file is damaged if a checksum fails or its steps don't rise. `clean` ignores damage to the positions
  of a replaced frame, and to anything after one. Other damage stops it, with the frame's byte offset,
  where the file can be truncated.
