# The MOLTRAJ1 format

A recording is a header, and then frames until the file ends. Numbers are little-endian, and
checksums are CRC-32, as in zlib.

## The header

| Bytes | Field |
|-|-|
| 8 | `MOLTRAJ1` |
| 8 | the size of the whole header, in bytes |
| 4 | the restart number: 0 for a job's first run, and higher for each restart |
| 4 | the number of atoms |
| 4 | the number of bonds |
| varies | for each atom, its group and then its name |
| 8 each | for each bond, the numbers of two different atoms, counted from 0 |
| 4 | the checksum of the header's other bytes |

A group or a name is a byte that gives its size, and then 1 to 255 characters of printable ASCII,
with no spaces. The group says what the atom is part of, such as `heavy`, `antigen` or `SOL`.
