# trajclean

trajclean turns the raw recordings of a molecular simulation into one that's ready to view or analyze.
A simulation runs in a box where anything that leaves on one side comes back on the other, so molecules
look torn apart, and a job that's restarted records some steps twice. trajclean joins the runs, removes
the water, makes each molecule whole and keeps the molecules together from frame to frame.

## Cleaning a simulation

Build the program, and make two small recordings from the texts in examples/.

    $ stet build
    $ cp tmp/main tmp/trajclean && PATH="$PWD/tmp:$PATH" && cd tmp
    $ trajclean pack ../examples/run0.txt -o run0.mtj
    $ trajclean pack ../examples/run1.txt -o run1.mtj

Give `clean` all of the runs, in any order. It writes one recording, and reports what it did.

    $ trajclean clean run0.mtj run1.mtj -o clean.mtj
    run0.mtj (restart 0): kept 2 frames, steps 0 to 100; a later restart replaced 1 frame, step 200
    run1.mtj (restart 1): kept 1 frame, step 200
    kept 2 molecules (4 atoms, 2 bonds); removed 1 of water

`info` lists what a recording has in it, and checks it for damage.

    $ trajclean info clean.mtj
    restart 1
    3 frames, steps 0 to 200
    4 atoms, 2 bonds
      antibody: 3 atoms
      antigen: 1 atom

`dump` prints a recording as the text that `pack` reads. [FORMAT.md](FORMAT.md) describes both forms,
and [NOTES.md](NOTES.md) has the fine points of the rules below.

## What `clean` does

- **It joins the runs** by their restart numbers. A restart replaces all earlier frames from its first
  step on. Files with different atoms or bonds, or with the same restart number, are refused.
- **It removes the water.** A molecule is a set of atoms that bonds connect. It's water if each of its
  atoms is in the group SOL, WAT, HOH, H2O, TIP3, TIP4, TIP5, SPC, SPCE, OPC or water.
- **It makes each molecule whole,** by moving atoms by whole box lengths. It refuses a molecule whose
  bonds go right around the box.
- **It keeps the molecules together.** The largest starts in the box and never jumps, and the others are
  gathered around it. Two molecules touch if they have atoms within 500 pm, even across the box's edge,
  and they're then written touching.

## Choosing what's written

| Option | What it does |
|-|-|
| `--select GROUP` | It keeps just the molecules that have an atom in that group. |
| `--water GROUP` | It treats that group as water too. |
| `--omit NAME` | It leaves out the atoms with that name. A `*` at the end stands for any ending, so `'H*'` matches H, HA and HB2. |
| `--from STEP`, `--to STEP` | They keep just the frames in that range, with both ends included. |
| `--every STEPS` | It keeps the range's first frame, and each that's a multiple of STEPS beyond it. |
| `--drift` | It gathers the molecules only in the first written frame, and then lets each follow its own path. |

The first three can be repeated, and a group or a name that no atom has is refused. `--omit` also refuses
to cut a molecule in two, so name all of the atoms of a cap or a side chain. This command keeps just the
antibody, without its nitrogen.

    $ trajclean clean run0.mtj run1.mtj -o antibody.mtj --select antibody --omit N
    run0.mtj (restart 0): kept 2 frames, steps 0 to 100; a later restart replaced 1 frame, step 200
    run1.mtj (restart 1): kept 1 frame, step 200
    kept 1 molecule (2 atoms, 1 bond); removed 1 of water and 1 not selected; omitted 1 atom

This one thins the frames out.

    $ trajclean clean run0.mtj run1.mtj -o thin.mtj --every 200
    run0.mtj (restart 0): kept 1 frame, step 0; skipped 1 frame; a later restart replaced 1 frame, step 200
    run1.mtj (restart 1): kept 1 frame, step 200
    kept 2 molecules (4 atoms, 2 bonds); removed 1 of water

A damaged frame stops `clean`, but `--to` can rescue the part of a run that comes before it.

## Warnings and exit codes

A warning goes to standard error, and the exit code is still 0. A last frame that was cut short is left
out, with a warning. Once its output is saved, `clean` also warns of these four things, in this order:

1. A restart between the lowest and the highest has no file, so frames that it replaced may have been kept.
2. Molecules touch in a chain that goes right around the box, as in a membrane, so some were written apart.
3. With `--drift`, two molecules touch across the box's edge, and their paths have left them a box apart.
   Molecules of one atom, such as ions, don't count.
4. `--every` asks for steps that have no frame, so the output is unevenly spaced or ends early.

The exit code is 1 if an input or the output is refused. It's 2 for a wrong command line, or a file that
can't be read or written.

## Saving

The output is written completely or not at all, and it can never be one of the inputs. Unless you give
`--force`, `clean` and `pack` refuse to replace a file. They look for one before they start, and again
once their own recording is all on the disk.

One moment is unguarded. A file that appears between that last look and the rename that gives the
recording its name, a few system calls later, is replaced. So two jobs that finish at the same instant
can both succeed.

## Speed and limits

`clean` holds one frame's positions at a time, and its time grows about in step with the atoms that it
keeps. Keeping 24,000 atoms from three runs of a million, 5.5 GB in all and already in the disk cache,
took about 5 seconds and 200 MB. Keeping a million atoms that touch took about 3 seconds for one frame,
and 330 MB.

- A molecule's path can only be followed if it moves less than half a box from one frame to the next.
- In a tight box, a molecule that's just out of touch may be written a box away, with no warning. So a
  loose contact can flicker across the box. To follow an antigen as it comes loose, use `--drift`.
- A ring with a bond of exactly half the box may be refused as going around it, when it needn't be.
- Atoms that are piled at one point are cleaned slowly, since the time grows with the square of the
  atoms that are within 500 pm of each other. 40,000 ions at one point take about 20 seconds a frame.

## What's proved, and what's only tested

These are proved of every `clean` that succeeds, as long as nothing else changes its inputs meanwhile:
- **The runs** are just the files that you named, in the order of their restarts. They have the same
  atoms and bonds, and the output has the highest of their restart numbers.
- **The atoms** that are written are exactly those of the selected molecules that aren't water, less the
  omitted names. They keep their order and their bonds with each other, and no molecule is cut in two.
- **The frames** that are written are exactly those that the options choose and no later restart
  replaces, once each and in order. Each has its file's step, box and coordinates, moved only by whole
  box lengths.
- **The paths** don't jump, even across restarts and through frames that are thinned out. That covers
  the largest molecule, which starts in the box, and with `--drift` every molecule.
- **The touches** are kept, unless they go around the box so that no placing could keep them all. Even
  then, large molecules stay touching unless they alone go around it. A small one, with under a tenth of
  the largest one's atoms, stays on the largest large one that it touches, unless it touches two images
  of that one. With `--drift`, this covers only the first written frame.
- **The checksums** were right in every frame that's written, or that a path is followed through. No
  positions are read before the first written frame or after the last.
- **The four warnings** are each given exactly when NOTES.md's rules 8 and 9 say, after the save and
  before the report.

These are proved for every input:
- A header or a frame reads back as it was written, and a frame with any one byte changed is refused
  when it's decoded.
- Two readable runs are refused as a pair exactly when their atoms or bonds differ, or they share a
  restart number.
- The choice of atoms is refused exactly when it leaves no atom, cuts a molecule in two, selects a group
  that's in no molecule but water, or has a group or a name that matches no atom.
- A frame isn't refused for a broken molecule if whole box lengths can bring every bond under half the box.
- No file is changed except by saving the output, and only after a check that no input is that file, or
  the hidden file of a killed save. Without `--force`, unless the output is a device such as /dev/null, a
  save is only completed if it has synced its recording, looked again and still found no file.

Every run checks that no bond that's written reaches more than halfway across the box.

The proofs about the output stop where a header or a frame is encoded and handed over to be saved. They
rely on Stet's library for files, checksums and bits, and they don't rule out a panic. The following
are only tested:
- Molecules that don't touch are kept together.
- `clean` succeeds when it should, and ignores damage in a replaced frame or after `--to`.
- A frame that's written with `--every` is the one that's written without it, and a molecule that can't
  be made whole stops `clean` even in a frame that's thinned out.
- The saved file has just the bytes that were handed over, and is saved completely or not at all.
  Nothing is left to write after the last look, so what another job saves before then stays.
- A file that's replaced or shortened as it's read is refused.
- The layout in the claims is FORMAT.md's, and the names for water are those above.
- The command line is read correctly, and `pack`'s reading of text, `info` and `dump` work as described.
- The exit codes, the order of the warnings, and the words and numbers in every message are right.
