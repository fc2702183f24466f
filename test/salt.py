#!/usr/bin/env python3
"""Cleans a bound pair of chains in a box that's full of ions, with the built program.

The ions touch each other right around the box, so every one of them has to be looked at again. The
chains still have to come out bound, with each ion that touches one beside it. To time another size:
salt.py SIDE, where there are SIDE^3 ions.
"""
import itertools
import sys

import tool

SIDE = int(sys.argv[1]) if sys.argv[1:] else 50
SPACING = 400
BOX = SIDE * SPACING

# The antibody nearly meets its own image. The antigen is bound to its last atom, and lies beside
# that image, so gathering alone would put it at the other end.
antibody = [(x, 100, 0) for x in range(400, BOX - 300, 100)]
antibody += [(BOX - 400, y, 0) for y in range(200, 2200, 100)]
antigen = [(x, 2500, 0) for x in range(BOX - 400, BOX + BOX // 4, 100)]
chains = antibody + antigen
ions = list(itertools.product(range(0, BOX, SPACING), repeat=3))

atoms = ["chain CA"] * len(chains) + ["NA NA"] * len(ions)
bonds = [(i - 1, i) for i in range(1, len(chains)) if i != len(antibody)]
tool.pack("salt.mtj", atoms, bonds, [(7, (BOX, BOX, BOX), chains + ions)])

warning = tool.clean("salt.mtj", "-o", "clean.mtj")
assert warning == "trajclean: warning: touches go around the box in 1 frame, first at step 7\n"

written = tool.last_places("clean.mtj", len(atoms))
assert written[: len(chains)] == chains, "the chains were parted"

beside_antigen = {(x, 2400, 0) for x in range(BOX, BOX + BOX // 4, SPACING)}
assert beside_antigen <= set(written), "an ion was parted from the antigen"
