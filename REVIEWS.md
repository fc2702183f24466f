# Reviews

## 2027-01-09, at c03466e

I found one small bug, and none that gives a wrong recording, loses data or panics.

### Bug: a killed save's hidden file can stay for good
- **Input.** Make slow.mtj from 20,000 lines of `atom ion NA` and one frame with all of them at `0 0 0`,
  which takes a few seconds to clean. Start `clean slow.mtj -o out.mtj`, start it again a second later,
  and kill the second one. Let the first finish, and then run it once more with `--force`.
- **Right answer.** No hidden file is left. NOTES.md says "The next save of that output removes it."
- **What it did.** `.out.mtj.8d49833d188a78d0-2.saving~` stayed, after that save and after another. It
  only costs disk space. A save that's killed while no other is running is cleared up as NOTES.md says.

### For the owner to decide
README.md or NOTES.md names each of these, and I tried each. Any of them could hurt a user.
1. **A forgotten restart lets abandoned frames through, with no warning.** Restart 0 has steps 0 to 300,
   restart 1 has 200 to 400, and restart 2 has 500. Given only 0 and 2, `clean` exits with 0 and writes
   restart 0's steps 200 and 300, which restart 1 had replaced. The path is also guessed across the gap:
   in a box of 3000, step 500 was written at x = -400, and at 2600 with all three files. NOTES.md says
   that this "just leaves a gap in the steps". Should a skipped restart number get a warning?
2. **`--omit` refuses an ion that joins two chains.** With bonds from a zinc to the antibody and to the
   antigen, `--omit ZN` exits with 1, as a cut. The ticket asks to leave out "the odd ion", and lists no
   such refusal. This is NOTES.md's open question, which so reaches beyond `--omit CA`.
3. **`--omit` can leave a free water in the output.** If a water is bonded to a magnesium, `--omit MG`
   writes the water as a molecule of its own, and the report says "removed 0 of water". Cleaning that
   output again removes it. Should it go the first time?
4. **Two jobs with one output both succeed, without `--force`.** I ran a quick `clean` during a slow one,
   with the same `-o`. Both exited with 0, and the slow one replaced the quick one's recording.
5. **With `--drift`, molecules that meet later are written a box apart, with no warning.** In a box of
   3000, one stays at x = 100 while another goes through 1100, 2000 and 2900. They end 200 pm apart across
   the edge, and are written 2800 apart, so an analysis of contacts would miss the binding.

### What I tried
- 20,000 drawn sets of runs against my own model of README.md and NOTES.md, comparing the bytes, the
  report, the warnings and the refusals. They mixed all of `clean`'s options that choose atoms and frames
  with `--drift`, ties, rings, shuffled atoms, resized and tiny boxes, and steps near 2^63. Ten differed,
  and each of those has a bond of exactly half the box, which is README.md's limit on rings.
- A flipped bit in each byte of a run that's partly replaced, under three sets of options, and a cut at
  each byte. Also a tail of zeros, an empty file, two recordings in one file, and a run named twice.
- An input that's replaced, shortened, added to or removed during a `clean`. Links, pipes, devices, odd
  file names, odd `--omit` names, odd text for `pack`, `dump` piped into `pack`, and a second `clean`.
- A million atoms, 500,000 frames, 20,000 restarts, an atom with 500,000 bonds, huge and flat boxes, and
  1,000 `--omit` names. None took over 10 seconds.
