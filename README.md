# quarry
`quarry` is a terminal command that tells a quarry's planner how many tonnes of rock each level of
the pit holds, and how good that rock is. It works from a model of the rock, which it can make from
a geologist's CSV file. It refuses a corrupt model, and says where the fault is.

These words are used throughout:
- A **bench** is one of the horizontal steps in which the pit is dug. It runs from one elevation up
  to the next.
- A **grade** is the share of a rock's mass that is useful mineral, in percent.
- A **band** is a range of grades, such as 80 to 100%. The grade between two bands is a **cut-off**.
- A **block** is a box of one kind of rock, and is one row of the geologist's CSV.
- A **model** is a file that holds the rock as an octree. That's a cube divided into eight smaller
  cubes, each of which may be divided again. A cube that isn't divided is a **cell**, and **links**
  lead from each divided cube to its eight parts. [FORMAT.md](FORMAT.md) defines the file.

## From blocks to a table
Build the program in the project's folder. That takes a few minutes, since it checks the proofs.

```sh
stet release -o out/quarry
```

Make a CSV of four blocks, each a 10 m cube. A row gives a block's centre and its size in metres,
its density in tonnes per cubic metre, and its grade. `z` is the elevation.

```sh
cat > blocks.csv <<END
x,y,z,dx,dy,dz,density,grade
5,5,105,10,10,10,2.6,90
15,5,105,10,10,10,2.4,60
5,5,115,10,10,10,2.2,80
15,5,115,10,10,10,2.0,20
END
```

Import the blocks into a new model, pit.qbm. The command prints a summary of what it saved.

```sh
out/quarry import blocks.csv pit.qbm
```
```text
Blocks: 4
Grades filled in: 0
Elevations (m): 100 to 120
Grid (m): 10
Cells: 8
Tonnes: 9,200.000
Grade (%): 64.5652
```

Ask for a table of two benches, from 100 to 110 m and from 110 to 115 m, with a cut-off of 80%.

```sh
out/quarry table pit.qbm --benches 100,110,115 --bands 80
```
```text
Bench (m)    Band (%)      Tonnes  Grade (%)

110 to 115   0 to 80    1,000.000    20.0000
110 to 115   80 to 100  1,100.000    80.0000
110 to 115   all        2,100.000    51.4286

100 to 110   0 to 80    2,400.000    60.0000
100 to 110   80 to 100  2,600.000    90.0000
100 to 110   all        5,000.000    75.6000

All benches  0 to 80    3,400.000    48.2353
All benches  80 to 100  3,700.000    87.0270
All benches  all        7,100.000    68.4507

Above 115    0 to 80    1,000.000    20.0000
Above 115    80 to 100  1,100.000    80.0000
Above 115    all        2,100.000    51.4286

Below 100    0 to 80        0.000          -
Below 100    80 to 100      0.000          -
Below 100    all            0.000          -

Whole model  0 to 80    4,400.000    41.8182
Whole model  80 to 100  4,800.000    85.4167
Whole model  all        9,200.000    64.5652
```

Each row gives the tonnes of rock and their average grade, weighted by mass. The two upper blocks
reach from 110 to 120 m, so half of each is in the upper bench, and half is listed as above it.

## Making a table
`quarry table MODEL` takes these options, of which only `--benches` is needed.

- `--benches` lists two or more elevations in metres, to the millimetre, in any order. Each pair of
  neighbours is a bench. A cell that straddles an elevation is split in proportion to its height on
  each side.
- `--bands` lists cut-offs in percent, to four places. `50,80` makes the bands 0 to 50, 50 to 80 and
  80 to 100. A grade that equals a cut-off is in the band above it. Without `--bands`, there's one
  band.
- `--csv` prints a row for each bench and band, and for the rock above and below, with no totals.
- `--out FILE` saves the report to FILE, and prints nothing. See "Saving the table" below.

**Lists take no thousands separators or decimal commas.** Commas separate the numbers, so
`--benches 990,1,000` means 990, 1 and 0, and `--bands 82,5` means 82 and 5. Write `990,1000` and
`82.5`.

`table` exits with 1 for a corrupt model, 2 for a wrong argument or a file that can't be read, and 3
if it can't write. If the reader of a pipe goes away, as with `| head`, it exits quietly with 141.
It needs about four times the file's size in memory. The largest model, 406 million cells in 4 GiB,
takes about 40 seconds.

## Saving the table
With `--out FILE`, the file gets exactly what would have been printed. Only `--csv` chooses the
format, whatever the file is called, and folders aren't created. An earlier report is replaced
without asking, in one step, so a mistyped elevation or a full disk leaves the last good report as
it was. A symbolic link is followed, but the file's other hard links keep the old report.

**Only an empty file or an earlier report is replaced.** A report is a file that starts with exactly
`Bench (m)` or `zone,floor_m,top_m,`, and either format may replace the other. Any other file, such
as a model or a CSV of blocks, is left alone, and the exit code is 3. A report that a spreadsheet
has saved again may start differently, and then has to be deleted by hand.

## Importing blocks
`quarry import BLOCKS MODEL` reads the CSV file BLOCKS, and saves a new model as MODEL.

The first row names the columns, in any order and letter case, and other columns are ignored. `x`,
`y` and `z` are a block's centre and `dx`, `dy` and `dz` its size, in metres. `density` is in t/m³,
up to 65.535, and `grade` in percent. Faces are rounded to the millimetre, density to the kg/m³ and
grade to four places, with halves going to the higher number. A block of density 0 is air, and so is
space with no block. Blocks may touch, but not overlap. A row whose fields are all empty or spaces,
such as `,,,,,,,`, is skipped as an empty line is, even before the header. Both count in line
numbers.

- `--columns x=XC,grade=CaCO3` gives other headings for any of the columns. Only `dx`, `dy` and `dz`
  may share a column, and only with one another. A name that isn't listed keeps its own heading, so
  `z=y` is refused, and a swap is `z=y,y=z`.
- `--missing-grade 10` fills in a blank or negative grade, which is otherwise refused.

**A stray quote is refused if it may have swallowed rows.** A ditto mark (`"`) opens a quoted field,
which runs on to the next ditto or inch mark. So a field, or a heading, may not hold both a line
break and as many commas as separate the header's columns. That also refuses a long note of several
lines with that many commas: take out some of them, or its line breaks. Nor may several quoted
fields join lines that could each be a block. A swallowed row with too few fields may pass for a
note.

**A file with no last line end may have been cut short,** as from a grade of `80` to `8`. Good files
can lack one too, so it's imported as usual, with a warning on standard error that names its last
line. A file that was cut exactly at a line end goes unnoticed.

The grid is the largest length that divides every face's distance from the blocks' lowest south-west
corner. So one stray block can make it tiny, and a model of over 50 million cells is refused.
Sub-blocks that are off a coarse grid, such as thirds of a 10 m block, must be regularised first.

`import` exits with 1 for blocks that are refused, naming the lines at fault or the grid, 2 for a
wrong argument or a file that can't be read, and 3 if the model exists or can't be written. If the
disk fails just after saving, it may exit with 3 and still leave the whole model.

A million blocks of 10 × 10 × 5 m take about 3 seconds and 300 MB. Nearly 50 million cells take
about 10 seconds and 2.3 GB, and refusing more has taken up to 7 seconds and 1.5 GB. The slowest
shape that's known takes minutes: thousands of 1 mm sheets of one rock, 10 km wide, under a million
other blocks. With 16,000 columns, a row whose notes have a line break and as many commas takes
under 0.1 seconds.

## Sample models
`quarry sample NAME FILE` saves a model to try. `beds` is a 20 m cube that you can check by hand,
and `hill` is a limestone hill from 40 to 180 m. The other three, `shared`, `looped` and
`out-of-range`, each have a corrupt link. `table` refuses those, with a message such as this one for
`looped`:

```text
quarry: bad.qbm: byte 56 (0x38): loop: this link leads back to byte 28, a cube that contains it
```

## What's proved
The compiler proves these statements for every input. The proofs suppose that memory doesn't run
out. They judge a file by FORMAT.md's rules, as src/header_rules.stet and src/node_rules.stet
restate them.

**Reading a model**
- A file that can be read is accepted if it's sound, and only then. So in an accepted file every
  link leads to the start of a node, no two lead to the same one, and none is part of a loop.
- Any other file prints no table, and exits with 1. The file really has the fault that's found, at
  that position.
- If the header is sound and any link is out of range, shares a node or is part of a loop, a link is
  blamed, even if the root doesn't lead to it.
- The cube's base and size are the header's. Each leaf becomes exactly one cell, with the file's
  density and grade, and the size and elevation that its path from the root gives it. The cells'
  volumes add up to the whole cube's.

**Adding up**
- An accepted list of elevations or cut-offs gives just the numbers in it, sorted, leaving out
  cut-offs of 0 and 100. A list is only refused for a word that isn't an elevation or a percentage,
  a number that's given twice, or fewer than two elevations.
- For each bench and band, the mass and mineral are exactly those of that band's rock between the
  bench's elevations. So are those above and below the benches. No rock is lost or counted twice.
- Every total is an exact sum. Before rounding, the benches' masses add up to "All benches". That
  and the rock above and below add up to "Whole model", which is the mass of all the cells.
- The table's rows show those figures. The CSV has one row for each band of each bench, and of the
  rock above and below. Tonnes are to the nearest kilogram, and a grade is mineral over mass, to
  four places of a percent, both with halves going up.

**Importing**

The statements about blocks start from the blocks as they were read, and end at the octree in
memory.
- Whatever `--columns` is accepted, no heading stands for two names, unless both are sizes.
- A number, or a centre plus or minus half a size, is rounded only once, from all its digits, with
  halves going to the higher number.
- Blocks are refused for overlapping if two of them share some space, and only then. The lines that
  are found are those of two such blocks.
- The cube holds every block, and its corner is at their westmost, southmost and lowest faces. The
  grid is the largest that every face is on, and fewer levels wouldn't hold them.
- At every point of the cube, the octree has the density and grade of the block that's there, or air
  if there's none.
- That `table` accepts the model is checked on every import, by reading it before it's saved.
- If the options or the blocks are refused, nothing is saved, and no summary is printed.

**The command**
- An exit code of 0 means that help was asked for, or that the job was done:
  - `table` printed the report of the whole model, and nothing else. With `--out`, it saved that
    same report to the file, and printed nothing.
  - `sample` saved its file.
  - `import` saved the model, and printed just its summary on standard output.
- The command only fails with:
  - 1, for a corrupt model or blocks that are refused;
  - 2, for arguments that are refused or a file that can't be read;
  - 3, for a write that's reported to have failed or a file that `--out` won't replace.
- No file or argument can make `table` crash or a sum overflow. Checking the file, adding it up and
  laying out the report always end.
- Nor can any make `import` crash, except perhaps by running out of stack, or while it writes and
  checks the model's bytes. Finding overlaps, choosing the grid and building the octree always end.
- `table` saves nothing but its whole report, and only where `--out` says. So a run whose arguments
  or model are refused saves nothing.
- `--out` only replaces a file that's empty or starts as a report does, unless another program
  changes the file after it's been looked at. No sound model is such a file.
- `sample` and `import` only write by a call that refuses an existing file.

## What's only tested
Tests try these on examples and on generated inputs, but no proof covers them.

**Reading a model, and the table**
- The right fault is named when more than one would be true, such as a loop that also shares a node,
  and the message gives its reason and position.
- `--benches` and `--bands` are split at their commas, and the lists are passed on to the sums. A
  mistyped or repeated number is refused, and not skipped.
- The table's sums are passed to its rows, and the rows are joined into a table or CSV. The
  headings, the names of the benches and bands, and the commas in tonnes are right.

**Importing**
- The options are read correctly, and so are a CSV's rows, columns and digits, with air, missing
  grades and empty rows. Every good CSV is accepted, and bad rows are refused.
- A stray quote loses no block, and a file that may be cut short gets its warning.
- An import has the fewest cells, and only a model that's too large is refused as such. The summary
  has the right figures and wording.
- The bytes of an imported model or a sample are written correctly, and without a crash.
- From end to end, an imported model's table is the one that its blocks give.

**The command**
- The options have the names and units that are given above, the help has the right text, and wrong
  command lines are refused.
- A full disk or a closed output is reported as a failed write.
- `--out` leaves the old file or the whole report after a failed write, a kill or a power cut, and
  keeps a model that another run makes at the same time. It replaces its own reports, follows links,
  and refuses folders, pipes and devices.
- The samples hold the rock and the faults that they're meant to.

Speed and memory were measured by hand. test/import_large.py only checks that a million blocks, and
some awkward shapes, each take under two minutes.

test/reference.py compares every name and figure that the built program prints, in both formats,
with a separate writer and exact fractions. test/import_reference.py does the same for random
imports, and compares their trees too. test/run.sh tries the exit codes on real files.

`stet prove --thorough` checks the proofs, and `stet test --thorough --scripts` runs all the tests.
