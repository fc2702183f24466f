# trajclean

Joins the recordings of a restarted molecular simulation, removes the water, and reassembles
molecules that look torn across the edges of the box. It writes one smaller recording of the
molecules that you select, kept together from frame to frame.

## Try it

Build it with `stet build`, which writes tmp/main. Then:

    cp tmp/main tmp/trajclean && PATH="$PWD/tmp:$PATH" && cd tmp
    trajclean pack ../examples/run0.txt -o run0.mtj
    trajclean pack ../examples/run1.txt -o run1.mtj
    trajclean info run0.mtj
    trajclean clean run0.mtj run1.mtj -o clean.mtj --select antibody --select antigen
    trajclean dump clean.mtj

`info` lists a recording's groups of atoms, and then reads all of it to check for damage. `pack` and
`dump` convert from and to text. [FORMAT.md](FORMAT.md) describes both forms. `pack` refuses a text
that doesn't end with a newline, since it may have been cut short. `clean` says what it did:

    run0.mtj (restart 0): kept 2 frames, steps 0 to 100; a later restart replaced 1 frame, step 200
    run1.mtj (restart 1): kept 1 frame, step 200
    kept 2 molecules (4 atoms, 2 bonds); removed 1 of water

## What `clean` does

- **It joins the runs** by the restart numbers in their headers, so you can name them in any order. A
  restart replaces all earlier frames from its first step on. Files with different atoms or bonds, or
  the same restart number, are refused. A last frame that was cut short is left out, with a warning.
- **It warns of a missing restart,** since the frames that it would have replaced are kept. That's any
  number between the lowest and the highest that has no file, whichever frames are chosen. A file with no
  frames counts as given. It isn't refused, since joining cleaned recordings skips numbers too:

      trajclean: warning: no file is given for 1 restart, first for restart 1

- **It selects whole molecules.** A molecule is a set of atoms that bonds connect. It's water if each
  of its atoms is in the group SOL, WAT, HOH, H2O, TIP3, TIP4, TIP5, SPC, SPCE, OPC or water, or one
  that you add with `--water GROUP`. Everything else is kept, or with `--select GROUP`, just the
  molecules that have an atom in that group. Both options can be repeated, and a group that no atom has
  is refused.
- **It makes each molecule whole,** and refuses one whose bonds go right around the box.
- **It keeps them together.** The largest molecule starts in the box and never jumps, so it may
  wander out. The others are gathered around it in each frame, with the box's widest gap left on the
  outside. So a free molecule that leaves on one side comes back on the other. With `--drift`, they're
  gathered only in the first frame, and then none jumps. A path can only be followed if the molecule
  moves less than half a box between frames.
- **It writes molecules that touch as touching.** Two kept molecules, of any size, touch if an atom of
  one is at most 500 pm, in a straight line, from an atom of any image of the other. Those that touch,
  directly or through others, are a complex. Its largest molecule is gathered as above, and the others
  are placed so that all of its touches are there. With `--drift`, this applies to the first frame, and
  each path starts from there.
- **A complex whose touches go right around the box** can't keep them all, as in a membrane, or when an
  ion touches two images of an antibody. Nothing is refused, and its small molecules give way. A
  molecule is small if it has fewer than a tenth of the largest kept molecule's atoms.
  - Its large molecules form complexes again, by their touches with each other alone, and each is
    written as above. If one still goes around the box, its molecules are just gathered.
  - Each of its small molecules is written touching the largest of the large molecules that it touches.
    If it touches none, or more than one image of that one, it's just gathered.

  If that happens in any frame that's written, or with `--drift` in the first, `clean` warns:

      trajclean: warning: touches go around the box in 3 frames, first at step 100

- **It warns if `--drift` hides a touch.** The paths are kept, so molecules that meet across the edge may
  be written a box apart. It counts the written frames after the first in which a molecule touches an
  image of another that isn't the written one. Molecules with one written atom, such as ions, don't count:

      trajclean: warning: --drift loses a touch in 2 frames, first at step 300

Warnings go to standard error, and the exit code is still 0. Four of them come only once the output is
saved, before the report and in this order: restarts, touches around the box, `--drift`, and `--every`
(below).

### Leaving out atoms by name

    trajclean clean run0.mtj run1.mtj -o heavy.mtj --omit 'H*'

`--omit NAME` leaves out the atoms with that name, and their bonds. It can be repeated, and used with any
other option. It goes by the atom's name, not its group, and is case-sensitive. A `*` at the end of NAME
stands for any ending, or none, and elsewhere for itself. So `'H*'` matches H, HA and HB2 but not OH.

- **What's written.** Water and `--select` are settled first, in the input, so a water that's bonded to an
  omitted ion is written. The atoms and bonds that stay keep their order, and the atoms are numbered
  afresh. A molecule with no atom left, such as an ion, is gone. Molecules are placed as above, with their
  sizes, middles and touches taken from the written atoms.
- **The report** counts what's written, and then the atoms that were omitted from the selected molecules:

      kept 1 molecule (2 atoms, 1 bond); removed 1 of water and 2 not selected; omitted 1 atom

- **Refusals.** `clean` refuses a NAME that matches no atom in the whole recording, and refuses if no atom
  is left. It also refuses to cut a molecule in two, as `--omit CA` would a protein, even at an ion
  that's bonded to two chains. It gives the input's number for an atom in each of two pieces. So to leave
  out a cap or a side chain, name all of its atoms.

### Writing a stretch of the run, and thinning it

    trajclean clean run0.mtj run1.mtj -o thin.mtj --from 50 --to 750 --every 200

These three options choose among the frames that are left once the runs are joined, so a replaced
frame never comes back. Each takes a whole number below 2^63, and can be used alone.
- `--from STEP` and `--to STEP` keep just the frames with steps in that range, both ends included.
  Neither has to be a frame's step.
- `--every STEPS` keeps the range's first frame, and each whose step is a multiple of STEPS beyond that
  one's. It counts steps, not frames, across restarts and gaps.

`--every 0`, or a `--from` above `--to`, is a wrong command line. If no frame is chosen, `clean` refuses,
and says which steps the joined runs span.

- **Paths.** Above, "the first frame" is the first that's written. Paths are followed from there through
  every frame, written or not, so written frames may be over half a box apart. Each frame is exactly
  the one that's written without `--every`.
- **Damage.** Damaged positions, and molecules that can't be made whole, don't matter before the first
  written frame or after the last. Between those, they stop `clean` even in a thinned-out frame. Any
  damage is ignored if it follows, in the same file, a frame at or past `--to`. So `--to` rescues the
  good part of a run without truncating it.
- **The report** counts the frames that were neither written nor replaced, as far as they can be found:

      run0.mtj (restart 0): kept 2 frames, steps 100 to 300; skipped 2 frames; a later restart replaced 6 frames, steps 400 to 900

- **Uneven spacing.** If `--every` asks for steps that have no frame, `clean` warns. It counts those up to
  the joined runs' last frame in range, written or not, and none beyond. So it warns if a restart's steps
  are out of phase, and the rest of the run isn't written:

      trajclean: warning: --every finds no frame at 1,200 steps, first at step 500

### Files, time and limits

The output is written completely or not at all. If it's a file that already exists, or a link to one,
`clean` and `pack` refuse to start unless they're given `--force`. Without it, they look again once their
own recording is all on the disk. If a file has appeared meanwhile, they refuse, and leave just that file.
One moment is unguarded: a file that appears between that last look and the rename that gives the
recording its name, a few system calls later, is replaced. So two jobs that finish at the same instant
can both succeed.

Even with `--force`, the output can't be one of the inputs. They also refuse an input whose name, once
links are followed, ends in `.saving~`. That's a killed save's hidden file, which the next save would
remove, so rename it first. The exit code is 1 if the input or the output is refused, and 2 for a wrong
command line or a file that can't be read or written.

It holds one frame's positions at a time, and at real densities its time grows about in step with the
atoms kept. Keeping 24,000 atoms from three runs of a million, 5.5 GB in all and already in the disk
cache, took about 5 seconds and 200 MB. Keeping a million atoms, all in small molecules that touch,
took about 3 seconds for one frame, and 330 MB. A frame in which a complex goes around the box takes up
to twice as long. A written frame costs about the same with `--drift` as without, and for 24,000 atoms a
thinned-out one cost a sixth of that. Of a frame that's out of range, only the summary is read.

There are three limits:
- In a tight box, a molecule that's just out of touch may be written a box away, with no warning. So a
  loose contact can flicker across the box from frame to frame. To follow an antigen as it comes loose,
  use `--drift`.
- A ring with a bond of exactly half the box may be refused as going around it, when it needn't be.
- Atoms that are piled at one point are cleaned slowly, since the time grows with the square of the
  atoms that are within 500 pm of each other. 40,000 ions at one point take about 20 seconds a frame.

## What's proved, and what isn't

These are proved of every `clean` that succeeds, as long as nothing else changes its inputs meanwhile:
- **The runs.** They're just the files that you named, in the order of their restarts. Each has the
  same atoms and bonds, and its own restart number. The output has the highest.
- **The molecules.** Two atoms are in one molecule exactly when bonds connect them. No molecule that's
  water in the input is written. Every other selected molecule's atoms are written, in order, except
  those that `--omit` names. Just the bonds between written atoms are kept, in order, and each joins the
  same two atoms as before. No molecule is cut in two.
- **The frames.** The output is one header and then the chosen frames, once each and in the order of
  their steps. A frame is chosen if it isn't cut short, no later restart among your files replaces it,
  and `--from`, `--to` and `--every` allow it. If one of those options is given, there's at least one.
  Each has its step, its box and its atoms' coordinates from its file, moved only by whole box lengths.
- **The paths.** The largest molecule's middle is in the box in the first written frame. From there to
  the last written one, it never jumps, and with `--drift` no molecule does. A jump is a move of over
  half a box from one frame to the next, allowing for a change in the box's size. This holds across
  restarts, and through frames that are thinned out.
- **Damage.** Every frame that's written, or that a path is followed through, had the right checksums.
  No positions are read at a step before the first written frame or after the last.
- **The touches.** Molecules that touch in any image are written touching, unless their complex goes
  around the box, so that no placing could keep all of its touches. Even then:
  - Large molecules that touch are written touching, unless the large ones alone go around the box.
  - A small molecule is written touching the largest of the large ones that it touches, unless it
    touches two images of that one.

  With `--drift`, this covers only the first written frame.
- **The warnings.** Each of these is given exactly when it applies, after the output is saved and before
  the report:
  - A restart between the lowest and the highest has no file. The first such restart is found.
  - A touch is lost in a written frame, or with `--drift` in the first. Just those frames are found.
  - With `--drift`, a later written frame loses a touch between two molecules of more than one atom. Just
    those frames are found.
  - `--every` asks for a step that has no frame, up to the last frame in range. The first is found.

These are proved for every input:
- A header or a frame reads back as it was written, whichever of the frame's atoms are read. A frame
  with any one byte changed is refused when it's decoded.
- Two runs that can be read are refused as a pair exactly when their atoms or bonds differ, or they have
  the same restart number.
- The choice of atoms is refused in just these cases:
  - There's nothing but water.
  - A `--select` group is in no molecule but water.
  - A `--water` group or an `--omit` name matches no atom.
  - `--omit` would leave no atom, or cut a molecule in two.
- A frame isn't refused for a broken molecule if whole box lengths can bring every bond under half the
  box.
- The tool changes no file except by saving the output of `clean` or `pack`. Before it starts to save,
  it checks that no input is that file or a killed save's hidden file. Without `--force`, unless the output
  is a device such as /dev/null, it also checks that the output isn't already a file. It then only completes
  the save if it has synced what it wrote, looked again and still found no file.

Checked on every run: no bond that's written reaches more than halfway across the box.

The proofs about the output stop at two one-line functions in src/cleaning.stet, which encode the
header or a frame and hand it over to be saved. They rely on Stet's library for files, checksums and
bits. They don't rule out a panic.

Only tested:
- That molecules which don't touch are kept together. The proofs allow any image of a free molecule or
  complex, unless its path is followed, and of any other molecule that's just gathered.
- That `clean` succeeds when it should: that it accepts a good file and a new output, ignores damage in
  a replaced frame or after `--to`, and calls no coordinate too large that fits.
- That a frame written with `--every` is the one written without it. The part that's proved is that
  thinning doesn't affect the gathering.
- That a molecule that can't be made whole stops `clean` in a thinned-out frame.
- That the saved file has just the bytes that were handed over, and is saved completely or not at all.
- What happens if a file changes as it's read.
- That the layout in the claims is FORMAT.md's, and that the names for water are those above.
- That nothing is left to write after that last look, so that what another job saves before then stays.
- The order of the warnings, and how many restarts or steps they count as missing.
- Reading the command line, `info`, `dump`, and the exit codes.
- `pack`'s reading of text, and its refusal of one with no final newline.
- The words and numbers in the report, the warnings and all other messages.
