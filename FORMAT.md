# The MOLTRAJ1 format

A recording is a header, and then frames until the file ends. Numbers are little-endian, and
checksums are CRC-32, as in zlib.

## The header

| Bytes | Field |
|-|-|
| 8 | `MOLTRAJ1` |
| 8 | the size of the whole header, in bytes |
| 4 | the restart number: 0 for a job's first run, and higher for each restart |
| 4 | the number of atoms |
| 4 | the number of bonds |
| varies | for each atom, its group and then its name |
| 8 each | for each bond, the numbers of two different atoms, counted from 0 |
| 4 | the checksum of the header's other bytes |

A group or a name is a byte that gives its size, and then 1 to 255 characters of printable ASCII,
with no spaces. The group says what the atom is part of, such as `heavy`, `antigen` or `SOL`.

## A frame

A frame is a summary of 43 bytes, and then the positions. Lengths are in picometers (0.001 nm).

| Bytes | Field |
|-|-|
| 8 | the simulation's step, below 2^63, and higher than that of the frame before |
| 9 each | for x, y and z: the box's length (4 bytes, from 1 to 2^31 - 1), an origin (4 bytes, signed) and a width (1 byte, from 0 to 32) |
| 4 | the checksum of the positions |
| 4 | the checksum of the summary's other bytes |
| varies | the positions: every atom's x, then every y, then every z |

A coordinate is stored as its distance above its axis's origin, in that axis's width of bits, lowest
bit first. Each axis is padded with zeros to a whole byte. A coordinate has to fit in a signed 32-bit
number, and may lie outside the box, which reaches from 0 to its length.

The summary has a checksum of its own so that a frame that was cut short, as when a job is killed,
can be told from one whose size was damaged.

## The text form

`trajclean dump` prints a recording as text, and `trajclean pack` makes one from that text. Blank
lines, and lines that begin with `#`, are skipped.

    restart 0
    atom heavy N
    atom heavy CA
    bond 0 1
    frame 0 box 5000 5000 5000
    4950 1200 800
    95 1200 800

The restart number comes first, and then the atoms and bonds, with each bond below its two atoms.
Each frame gives its step and its box, and then a line of x, y and z for each atom.

The text has to end with a newline, or `pack` refuses it, since its last number may have been cut
short. A text that's cut just at the end of a line in its header, or between two frames, can't be
told from a whole one.
