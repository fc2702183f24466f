# Reviews

## 2027-01-09, at c03466e

I found one small bug, and none that gives a wrong recording, loses data or panics.

### Bug: a killed save's hidden file can stay for good
- **Input.** Make slow.mtj from 20,000 lines of `atom ion NA` and one frame with all of them at `0 0 0`,
  which takes a few seconds to clean. Start `clean slow.mtj -o out.mtj`, start it again a second later,
  and kill the second one. Let the first finish, and then run it once more with `--force`.
- **Right answer.** No hidden file is left. NOTES.md says "The next save of that output removes it."
- **What it did.** `.out.mtj.8d49833d188a78d0-2.saving~` stayed, after that save and after another. It
  only costs disk space. A save that's killed while no other is running is cleared up as NOTES.md says.

### For the owner to decide
README.md or NOTES.md names each of these, and I tried each. Any of them could hurt a user.
1. **A forgotten restart lets abandoned frames through, with no warning.** Restart 0 has steps 0 to 300,
   restart 1 has 200 to 400, and restart 2 has 500. Given only 0 and 2, `clean` exits with 0 and writes
   restart 0's steps 200 and 300, which restart 1 had replaced. The path is also guessed across the gap:
   in a box of 3000, step 500 was written at x = -400, and at 2600 with all three files. NOTES.md says
   that this "just leaves a gap in the steps". Should a skipped restart number get a warning?
2. **`--omit` refuses an ion that joins two chains.** With bonds from a zinc to the antibody and to the
   antigen, `--omit ZN` exits with 1, as a cut. The ticket asks to leave out "the odd ion", and lists no
   such refusal. This is NOTES.md's open question, which so reaches beyond `--omit CA`.
3. **`--omit` can leave a free water in the output.** If a water is bonded to a magnesium, `--omit MG`
   writes the water as a molecule of its own, and the report says "removed 0 of water". Cleaning that
   output again removes it. Should it go the first time?
4. **Two jobs with one output both succeed, without `--force`.** I ran a quick `clean` during a slow one,
   with the same `-o`. Both exited with 0, and the slow one replaced the quick one's recording.
5. **With `--drift`, molecules that meet later are written a box apart, with no warning.** In a box of
   3000, one stays at x = 100 while another goes through 1100, 2000 and 2900. They end 200 pm apart across
   the edge, and are written 2800 apart, so an analysis of contacts would miss the binding.

### What I tried
- 20,000 drawn sets of runs against my own model of README.md and NOTES.md, comparing the bytes, the
  report, the warnings and the refusals. They mixed all of `clean`'s options that choose atoms and frames
  with `--drift`, ties, rings, shuffled atoms, resized and tiny boxes, and steps near 2^63. Ten differed,
  and each of those has a bond of exactly half the box, which is README.md's limit on rings.
- A flipped bit in each byte of a run that's partly replaced, under three sets of options, and a cut at
  each byte. Also a tail of zeros, an empty file, two recordings in one file, and a run named twice.
- An input that's replaced, shortened, added to or removed during a `clean`. Links, pipes, devices, odd
  file names, odd `--omit` names, odd text for `pack`, `dump` piped into `pack`, and a second `clean`.
- A million atoms, 500,000 frames, 20,000 restarts, an atom with 500,000 bonds, huge and flat boxes, and
  1,000 `--omit` names. None took over 10 seconds.

## 2027-01-09, second review, at fc0c830

I found no new bug. The code is as it was, so the bug and the five questions above still stand.

### For the owner to decide
I saw each of these. None breaks a stated rule, and each exits with 0 and gives no warning.
1. **An antigen that's just out of touch can be written a box away.** In a box of 5000, bond an antibody's
   atoms at (500, 500, 0), (2500, 2500, 0) and (4500, 4500, 0), and an antigen's at (5000, 4500, 0) and
   (6000, 4500, 0). That's written as it is. Move the antigen 1 pm further out, and it's written at x = 1
   and 1001, over 3 nm from the antibody. So a loose contact flickers across the box from frame to frame.
   `--omit 'H*'` can bring this on, where the touch was through a hydrogen. It takes a tight box: with a
   tumbling antibody of 8 nm arms and an antigen 600 pm off a tip, 101 of 300 frames were written apart
   in a box of 17 nm, 31 in one of 18 nm, and none in one of 20 nm. Does that count as "kept together"?
2. **`--every` can drop all the rest of a run.** Restart 0 has steps 0 to 400, and restart 1 has 450 to
   99,950, each 100 apart. `--every 200` writes just steps 0, 200 and 400. The report does say "kept no
   frames; skipped 996 frames", but the warning only looks as far as the last written frame. Should it
   look to the end of the range?
3. **`--drift` can part a pair that touches in every frame, if the frames are far apart.** In a box of
   5000, an antibody at x = 1000 and 3000 has its antigen at 3400. In the next frame the pair has turned
   around, and the antigen is at 600. It's written at 5600, and stays a box away. README.md names this
   limit of half a box between frames. Should a touch that `--drift` loses get a warning?
4. **`pack` accepts a text that's cut inside a frame's last number.** Without its last 3 bytes,
   examples/run0.txt packs with a last z of 15, and not 1500. No other cut gave a wrong coordinate. Should
   a last line with no line ending get a warning?

### What I tried
- Runs built from a known answer, with my own writer and reader of FORMAT.md: that antibody and antigen,
  tumbling and wandering through three overlapping restarts, in resized boxes, with up to 3,000 ions and
  wider packing than `pack` uses. The antibody always kept its true path, and a bound pair was only parted
  with the warning, or as in 3. Ions never moved the pair. Cleaning each restart and then joining them
  gave the same bytes as one `clean`, and so did `--omit` of the ions in place of `--select`.
- Other ways to reach an input: a trailing slash, `..` after a linked folder, /dev/stdin, and a hard link,
  a link or a folder with the hidden file's name. No input was changed.
- SIGINT, SIGTERM, SIGHUP and a limit on file size during a save, which all left the old output. Also
  closed and full standard streams, and pipes that stall for over a minute.
- Repeated and misspelled options, odd numbers, names that aren't UTF-8, and text from Windows.
- An output of 4.7 GB (74 s, 53 MB), a million frames whose touches go around the box (3 s), and 100
  restarts of a million atoms (9 s). One frame of 24,000 atoms given in angstroms by mistake took 74 s,
  which is README.md's limit on piled atoms.
