#!/usr/bin/env python3
"""Cleans a complex of a great many small molecules, at a real density, with the built program.

It's a slanting rod that leaves no gap on x or y, though it's well clear of its own images, so only
its touches can put it back together. Comparing every pair of its atoms would run far past the time
limit, as it would in the search for a touch that --drift loses. To time another size: crowd.py SIDE,
where the rod has 4 * SIDE^3 atoms.
"""
import os
import random
import subprocess
import sys
import time

SIDE = int(sys.argv[1]) if sys.argv[1:] else 50
SPACING = 215  # This gives 100 atoms to a cubic nanometer.
WIDTH = SIDE * SPACING
BOX = (3 * WIDTH, 4 * WIDTH + 1000, WIDTH + 1000)
TIME_LIMIT = 60

# Each molecule is two atoms, and they're listed in no particular order.
random.seed(1)
starts = [(i, j, k) for i in range(4 * SIDE) for j in range(SIDE) for k in range(0, SIDE - 1, 2)]
random.shuffle(starts)
truth = [
    [cell * SPACING + random.randrange(50) for cell in (i, i + j, k + half)]
    for i, j, k in starts
    for half in (0, 1)
]


def text_of(places):
    return "".join(f"{x % BOX[0]} {y % BOX[1]} {z % BOX[2]}\n" for x, y, z in places)


# In three more frames, the first molecule goes right around the box, back to its place in the rod.
others = text_of(truth[2:])
with open("crowd.txt", "w") as file:
    file.write("restart 0\n" + "atom lipid C\n" * len(truth))
    file.writelines(f"bond {atom} {atom + 1}\n" for atom in range(0, len(truth), 2))
    for step in range(4):
        file.write("frame %d box %d %d %d\n" % (step, *BOX))
        file.write(text_of((x, y, z + BOX[2] * step // 3) for x, y, z in truth[:2]) + others)

program = os.environ["PROGRAM"]
subprocess.run([program, "pack", "crowd.txt", "-o", "crowd.mtj"], check=True)
started = time.monotonic()
command = [program, "clean", "crowd.mtj", "-o", "clean.mtj", "--to", "0"]
subprocess.run(command, check=True, timeout=TIME_LIMIT)
print(f"{len(truth):,} atoms took {time.monotonic() - started:.2f} s")

dumped = subprocess.run([program, "dump", "clean.mtj"], check=True, capture_output=True).stdout
written = [list(map(int, line.split())) for line in dumped.splitlines()[-len(truth) :]]
moves = {tuple(w - t for w, t in zip(*places)) for places in zip(written, truth)}
assert len(moves) == 1, f"the rod is in {len(moves)} pieces"

command = [program, "clean", "crowd.mtj", "-o", "drift.mtj", "--drift", "--every", "3"]
warning = subprocess.run(command, check=True, timeout=TIME_LIMIT, stderr=subprocess.PIPE).stderr
assert warning == b"trajclean: warning: --drift loses a touch in 1 frame, first at step 3\n"
