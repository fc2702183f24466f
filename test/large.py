#!/usr/bin/env python3
"""Cleans a large solvated complex with the built program, and compares it with the truth.

This reads and writes recordings from FORMAT.md alone, so it also checks that page. The complex is
three long chains end to end. It crosses the edges of a box that changes size, and has to come out
just as it was before it was wrapped, even when it's thinned so that it moves over half a box between
the frames that are written, or its chains' caps are omitted. To time a longer run:
large.py WATERS FRAMES_PER_RUN
"""
import os
import random
import struct
import subprocess
import sys
import time
import zlib

WATERS, FRAMES_PER_RUN = map(int, sys.argv[1:] or (100_000, 12))
CHAINS = [("heavy", 12_000), ("antigen", 2_000), ("light", 10_000)]
RUNS = 3
OVERLAP = 2


def header(restart, atoms, bonds):
    body = struct.pack("<III", restart, len(atoms), len(bonds))
    body += b"".join(bytes([len(word)]) + word.encode() for atom in atoms for word in atom)
    body += b"".join(struct.pack("<II", *bond) for bond in bonds)
    start = b"MOLTRAJ1" + struct.pack("<Q", len(body) + 20) + body
    return start + struct.pack("<I", zlib.crc32(start))


def frame(step, box, packed_axes):
    """Each axis has an origin of 0 and a width of 16 bits."""
    positions = b"".join(packed_axes)
    summary = struct.pack("<Q", step) + b"".join(struct.pack("<IiB", side, 0, 16) for side in box)
    summary += struct.pack("<I", zlib.crc32(positions))
    return summary + struct.pack("<I", zlib.crc32(summary)) + positions


def read_frame(file, atom_count):
    summary = file.read(43)
    assert zlib.crc32(summary[:39]) == struct.unpack_from("<I", summary, 39)[0]
    box, axes, checksum = [], [], 0
    for side, origin, width in struct.iter_unpack("<IiB", summary[8:35]):
        packed = file.read((atom_count * width + 7) // 8)
        checksum = zlib.crc32(packed, checksum)
        bits = "".join(format(byte, "08b")[::-1] for byte in packed)
        fields = (bits[atom * width : (atom + 1) * width] for atom in range(atom_count))
        box.append(side)
        axes.append([origin + int(field[::-1], 2) for field in fields])
    assert checksum == struct.unpack_from("<I", summary, 35)[0]
    return struct.unpack_from("<Q", summary)[0], box, axes


def molecules(kinds):
    """The last tenth of each chain is its cap."""
    atoms, bonds = [], []
    for group, size in kinds:
        bonds += [(len(atoms) + i - 1, len(atoms) + i) for i in range(1, size)]
        atoms += [(group, f"A{i}" if i < size - size // 10 else f"CAP{i}") for i in range(size)]
    return atoms, bonds


random.seed(1)
solute_atoms, solute_bonds = molecules(CHAINS)
atoms, bonds = molecules([("SOL", 3)] * WATERS + CHAINS)
water = struct.pack(f"<{3 * WATERS}H", *(random.randrange(20_000) for _ in range(3 * WATERS)))

# On x, the complex fills nine tenths of the box, so its outer chains are nearer across the edge.
count = len(solute_atoms)
shape = [[i * 18_000 // count + random.randrange(100) for i in range(count)]]
shape += [[random.randrange(4_000) for _ in range(count)] for _ in "yz"]


def truth(step, restart):
    box = [20_000 + step % 3 * 40, 21_000 - step % 2 * 30, 22_000]
    offsets = [side * tenths * step // 10 + restart for side, tenths in zip(box, (3, -4, 1))]
    return box, [[place + offset for place in axis] for axis, offset in zip(shape, offsets)]


source_of_step = {}
for restart in range(RUNS):
    with open(f"run{restart}.mtj", "wb") as file:
        file.write(header(restart, atoms, bonds))
        first_step = restart * (FRAMES_PER_RUN - OVERLAP)
        for step in range(first_step, first_step + FRAMES_PER_RUN):
            source_of_step[step] = restart
            box, axes = truth(step, restart)
            wrapped = ([place % side for place in axis] for axis, side in zip(axes, box))
            file.write(frame(step, box, [water + struct.pack(f"<{count}H", *w) for w in wrapped]))

runs = [f"run{restart}.mtj" for restart in reversed(range(RUNS))]


def expected_frames(steps, kept):
    """The truth, moved by the box lengths that start the largest chain's middle in the box."""
    box, axes = truth(steps[0], source_of_step[steps[0]])
    largest = [[axis[atom] for atom in kept if atom < CHAINS[0][1]] for axis in axes]
    moves = [-((min(axis) + max(axis) + 1) // 2 // side) for axis, side in zip(largest, box)]
    for step in steps:
        box, axes = truth(step, source_of_step[step])
        axes = [[axis[atom] for atom in kept] for axis in axes]
        yield step, box, [[x + n * side for x in axis] for axis, n, side in zip(axes, moves, box)]


def check_clean(options, steps, kept=range(count)):
    started = time.monotonic()
    command = [os.environ["PROGRAM"], "clean", *runs, "-o", "clean.mtj", "--force", *options]
    subprocess.run(command, check=True)
    seconds = time.monotonic() - started
    size_in, size_out = sum(map(os.path.getsize, runs)), os.path.getsize("clean.mtj")
    print(f"{size_in:,} bytes became {size_out:,} in {seconds:.2f} s")
    assert size_out < size_in

    number = {atom: at for at, atom in enumerate(kept)}
    kept_bonds = [(number[a], number[b]) for a, b in solute_bonds if a in number and b in number]
    with open("clean.mtj", "rb") as file:
        expected_header = header(RUNS - 1, [solute_atoms[atom] for atom in kept], kept_bonds)
        assert file.read(len(expected_header)) == expected_header
        for expected in expected_frames(steps, kept):
            assert read_frame(file, len(kept)) == expected, f"step {expected[0]} is wrong"
        assert file.read() == b""


end = len(source_of_step)
check_clean([], range(end))
check_clean(["--every", "7"], range(0, end, 7))
options = ["--from", "1", "--to", str(end - 2), "--every", "5", "--drift"]
check_clean(options, range(1, end - 1, 5))
uncapped = [atom for atom, (_, name) in enumerate(solute_atoms) if name.startswith("A")]
check_clean(["--omit", "CAP*", "--every", "3"], range(0, end, 3), uncapped)
