#!/usr/bin/env python3
"""Cleans a bound pair of chains in a box that's full of ions, with the built program.

The ions touch each other right around the box, so every one of them has to be looked at again. The
chains still have to come out bound, with each ion that touches one beside it. To time another size:
salt.py SIDE, where there are SIDE^3 ions.
"""
import itertools
import os
import subprocess
import sys
import time

SIDE = int(sys.argv[1]) if sys.argv[1:] else 50
SPACING = 400
BOX = SIDE * SPACING
TIME_LIMIT = 60

# The antibody nearly meets its own image. The antigen is bound to its last atom, and lies beside
# that image, so gathering alone would put it at the other end.
antibody = [(x, 100, 0) for x in range(400, BOX - 300, 100)]
antibody += [(BOX - 400, y, 0) for y in range(200, 2200, 100)]
antigen = [(x, 2500, 0) for x in range(BOX - 400, BOX + BOX // 4, 100)]
chains = antibody + antigen
ions = list(itertools.product(range(0, BOX, SPACING), repeat=3))

with open("salt.txt", "w") as file:
    file.write("restart 0\n" + "atom chain CA\n" * len(chains) + "atom NA NA\n" * len(ions))
    file.writelines(f"bond {i - 1} {i}\n" for i in range(1, len(chains)) if i != len(antibody))
    file.write(f"frame 7 box {BOX} {BOX} {BOX}\n")
    file.writelines(f"{x % BOX} {y} {z}\n" for x, y, z in chains + ions)

program = os.environ["PROGRAM"]
subprocess.run([program, "pack", "salt.txt", "-o", "salt.mtj"], check=True)
started = time.monotonic()
command = [program, "clean", "salt.mtj", "-o", "clean.mtj"]
warning = subprocess.run(command, check=True, timeout=TIME_LIMIT, stderr=subprocess.PIPE).stderr
print(f"{len(ions):,} ions took {time.monotonic() - started:.2f} s")
assert warning == b"trajclean: warning: touches go around the box in 1 frame, first at step 7\n"

dumped = subprocess.run([program, "dump", "clean.mtj"], check=True, capture_output=True).stdout
lines = dumped.splitlines()[-len(chains) - len(ions) :]
written = [tuple(map(int, line.split())) for line in lines]
assert written[: len(chains)] == chains, "the chains were parted"

beside_antigen = {(x, 2400, 0) for x in range(BOX, BOX + BOX // 4, SPACING)}
assert beside_antigen <= set(written), "an ion was parted from the antigen"
