# quarry
Turns an octree model of a quarry's rock into a table of tonnes and mass-weighted average grade, for
each bench and grade band. It refuses a model whose links are corrupt, and says where the fault is.
[FORMAT.md](FORMAT.md) defines the binary file.

Build it with `stet release -o out/quarry`, and then:

    $ out/quarry sample beds beds.qbm
    $ out/quarry table beds.qbm --benches 6,15 --bands 80
    Bench (m)    Band (%)       Tonnes  Grade (%)

    6 to 15      0 to 80     4,000.000    45.0000
    6 to 15      80 to 100   4,000.000    90.0000
    6 to 15      all         8,000.000    67.5000
    …

The table goes on with all the benches together, the rock above and below them, and the whole model.

- `--benches` lists two or more elevations in metres, to the millimetre, in any order. Each pair of
  neighbours is a bench. A cell that straddles one is split in proportion to its height on each side.
- `--bands` lists cut-off grades in percent, to four places. `50,80` makes the bands 0 to 50, 50 to
  80 and 80 to 100. A grade that equals a cut-off is in the band above it. Without `--bands`, there's
  one band.
- `--csv` prints a row for each bench and band, and for the rock above and below, with no totals.

The samples are `beds`, a 20 m cube that you can check by hand, `hill`, a limestone hill from 40 to
180 m, and three corrupt ones: `shared`, `looped` and `out-of-range`.

    $ out/quarry sample looped bad.qbm
    $ out/quarry table bad.qbm --benches 0,10
    quarry: bad.qbm: byte 56 (0x38): loop: this link leads back to byte 28, a cube that contains it

It exits with 1 for a corrupt model, 2 for a wrong argument or a file that can't be read, and 3 if it
can't write. It needs about four times the file's size in memory. The largest model, 406 million
cells in 4 GiB, takes about 40 seconds.

## What's proved
- In a file that's accepted, every link leads to the start of a node, no two lead to the same one,
  and none is part of a loop.
- Each leaf becomes exactly one cell, with the file's density and grade, and the size and elevation
  that the links give it. The cells' volumes add up to the whole cube's.
- Checking the header and following the links can't crash, short of running out of memory, and
  following the links always ends.
- For each band, the tally of a bench, or of the rock above or below them, is exactly the mass and
  mineral of that band's cells between its elevations. The tally's masses add up to the cells' mass.
- An average grade is mineral over mass, to the nearest part per million.
- `table` writes no file, and `sample` only writes by a call that refuses an existing file.

## What's only tested
- That a sound file is accepted, and that a refusal has the right reason and position.
- Reading the cube's base and size from the header, reading the arguments, choosing which entries go
  in each total, and rounding and printing the figures.
- That the sums don't overflow. The format's limits leave room for them, and each is checked as it's
  made.

test/reference.py compares the built program with a separate writer and exact fractions.
