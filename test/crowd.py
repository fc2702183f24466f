#!/usr/bin/env python3
"""Cleans a complex of a great many small molecules, at a real density, with the built program.

It's a slanting rod that leaves no gap on x or y, though it's well clear of its own images, so only
its touches can put it back together. Comparing every pair of its atoms would run far past the time
limit, as it would in the search for a touch that --drift loses. To time another size: crowd.py SIDE,
where the rod has 4 * SIDE^3 atoms.
"""
import random
import sys

import tool

SIDE = int(sys.argv[1]) if sys.argv[1:] else 50
SPACING = 215  # This gives 100 atoms to a cubic nanometer.
WIDTH = SIDE * SPACING
BOX = (3 * WIDTH, 4 * WIDTH + 1000, WIDTH + 1000)

# Each molecule is two atoms, and they're listed in no particular order.
random.seed(1)
starts = [(i, j, k) for i in range(4 * SIDE) for j in range(SIDE) for k in range(0, SIDE - 1, 2)]
random.shuffle(starts)
truth = [
    [cell * SPACING + random.randrange(50) for cell in (i, i + j, k + half)]
    for i, j, k in starts
    for half in (0, 1)
]

# In three more frames, the first molecule goes right around the box, back to its place in the rod.
frames = [
    (step, BOX, [(x, y, z + BOX[2] * step // 3) for x, y, z in truth[:2]] + truth[2:])
    for step in range(4)
]
bonds = [(atom, atom + 1) for atom in range(0, len(truth), 2)]
tool.pack("crowd.mtj", ["lipid C"] * len(truth), bonds, frames)

tool.clean("crowd.mtj", "-o", "clean.mtj", "--to", "0")
written = tool.last_places("clean.mtj", len(truth))
moves = {tuple(w - t for w, t in zip(*places)) for places in zip(written, truth)}
assert len(moves) == 1, f"the rod is in {len(moves)} pieces"

warning = tool.clean("crowd.mtj", "-o", "drift.mtj", "--drift", "--every", "3")
assert warning == "trajclean: warning: --drift loses a touch in 1 frame, first at step 3\n"
