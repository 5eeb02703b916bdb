# quarry
Turns an octree model of a quarry's rock into a table of tonnes and mass-weighted average grade, for
each bench and grade band. It refuses a model whose links are corrupt, and says where the fault is.
It also imports a model from a CSV of blocks. [FORMAT.md](FORMAT.md) defines the binary file.

Build it with `stet release -o out/quarry`, and then:

    $ out/quarry sample beds beds.qbm
    $ out/quarry table beds.qbm --benches 6,15 --bands 80
    Bench (m)    Band (%)       Tonnes  Grade (%)

    6 to 15      0 to 80     4,000.000    45.0000
    6 to 15      80 to 100   4,000.000    90.0000
    6 to 15      all         8,000.000    67.5000
    …

The table goes on with all the benches together, the rock above and below them, and the whole model.

- `--benches` lists two or more elevations in metres, to the millimetre, in any order. Each pair of
  neighbours is a bench. A cell that straddles one is split in proportion to its height on each side.
- `--bands` lists cut-off grades in percent, to four places. `50,80` makes the bands 0 to 50, 50 to
  80 and 80 to 100. A grade that equals a cut-off is in the band above it. Without `--bands`, there's
  one band.
- `--csv` prints a row for each bench and band, and for the rock above and below, with no totals.
- `--out FILE` saves the report to FILE, and prints nothing. See "Saving the table" below.

**Lists take no thousands separators or decimal commas.** Commas separate the numbers, so
`--benches 990,1,000` means 990, 1 and 0, and `--bands 82,5` means 82 and 5. Write `990,1000` and
`82.5`.

The samples are `beds`, a 20 m cube that you can check by hand, `hill`, a limestone hill from 40 to
180 m, and three corrupt ones: `shared`, `looped` and `out-of-range`.

    $ out/quarry sample looped bad.qbm
    $ out/quarry table bad.qbm --benches 0,10
    quarry: bad.qbm: byte 56 (0x38): loop: this link leads back to byte 28, a cube that contains it

It exits with 1 for a corrupt model, 2 for a wrong argument or a file that can't be read, and 3 if it
can't write. If the reader of a pipe goes away, as with `| head`, it exits quietly with 141. It needs
about four times the file's size in memory. The largest model, 406 million cells in 4 GiB, takes
about 40 seconds.

## Saving the table

    $ out/quarry table beds.qbm --benches 6,15 --bands 80 --csv --out report.csv

The file gets exactly what would have been printed. Only `--csv` chooses the format, whatever the
file is called, and folders aren't created. An earlier report is replaced without asking, in one
step, so a mistyped elevation or a full disk leaves the last good report as it was. A symbolic link
is followed, but the file's other hard links keep the old report.

**Only an empty file or an earlier report is replaced.** A report is a file that starts with exactly
`Bench (m)` or `zone,floor_m,top_m,`, and either format may replace the other. Any other file, such
as a model or a CSV of blocks, is left alone, and the exit code is 3. A report that a spreadsheet has
saved again may start differently, and then has to be deleted by hand.

## Importing blocks

    $ cat blocks.csv
    x,y,z,dx,dy,dz,density,grade
    500005,6200005,102.5,10,10,5,2.6,90
    500015,6200005,102.5,10,10,5,2.4,60
    500005,6200005,107.5,10,10,5,2.2,80
    500012.5,6200002.5,107.5,5,5,5,2.2,20
    $ out/quarry import blocks.csv pit.qbm
    Blocks: 4
    Grades filled in: 0
    Elevations (m): 100 to 110
    Grid (m): 5
    Cells: 22
    Tonnes: 3,875.000
    Grade (%): 72.9032

The first row names the columns, in any order and letter case, and other columns are ignored. `x`,
`y` and `z` are a block's centre and `dx`, `dy` and `dz` its size, in metres. `density` is in t/m³,
up to 65.535, and `grade` in percent. Faces are rounded to the millimetre, density to the kg/m³ and
grade to four places, with halves going to the higher number. A block of density 0 is air, and so is
space with no block. Blocks may touch, but not overlap. A row whose fields are all empty or spaces,
such as `,,,,,,,`, is skipped as an empty line is, even before the header. Both count in line numbers.

- `--columns x=XC,grade=CaCO3` gives other headings for any of the columns. Only `dx`, `dy` and
  `dz` may share a column, and only with one another. A name that isn't listed keeps its own heading,
  so `z=y` is refused, and a swap is `z=y,y=z`.
- `--missing-grade 10` fills in a blank or negative grade, which is otherwise refused.

**A stray quote is refused if it may have swallowed rows.** A ditto mark (`"`) opens a quoted field,
which runs on to the next ditto or inch mark. So a field, or a heading, may not hold both a line
break and as many commas as separate the header's columns. That also refuses a long note of several
lines with that many commas: take out some of them, or its line breaks. Nor may several quoted fields
join lines that could each be a block. A swallowed row with too few fields may pass for a note.

**A file with no last line end may have been cut short,** as from a grade of `80` to `8`. Good files
can lack one too, so it's imported as usual, with a warning on standard error that names its last
line. A file that was cut exactly at a line end goes unnoticed.

The grid is the largest length that divides every face's distance from the blocks' lowest south-west
corner. So one stray block can make it tiny, and a model of over 50 million cells is refused.
Sub-blocks that are off a coarse grid, such as thirds of a 10 m block, must be regularised first.

It exits with 1 for blocks that are refused, naming the lines at fault or the grid, 2 for a wrong
argument or a file that can't be read, and 3 if the model exists or can't be written. If the disk
fails just after saving, it may exit with 3 and still leave the whole model.

A million blocks of 10 × 10 × 5 m take about 3 seconds and 300 MB. Nearly 50 million cells take
about 10 seconds and 2.3 GB, and refusing more has taken up to 7 seconds and 1.5 GB. The slowest
shape that's known takes minutes: thousands of 1 mm sheets of one rock, 10 km wide, under a million
other blocks. With 16,000 columns, a row whose notes have a line break and as many commas takes 0.6
seconds.

## What's proved
The proofs suppose that memory doesn't run out. They judge a file by FORMAT.md's rules, as
src/header_rules.stet and src/node_rules.stet restate them.

**Reading a model**
- A file that can be read is accepted if it's sound, and only then. So in an accepted file every link
  leads to the start of a node, no two lead to the same one, and none is part of a loop.
- Any other file prints no table, and exits with 1. The file really has the fault that's found, at
  that position.
- If the header is sound and any link is out of range, shares a node or is part of a loop, a link is
  blamed, even if the root doesn't lead to it.
- The cube's base and size are the header's. Each leaf becomes exactly one cell, with the file's
  density and grade, and the size and elevation that its path from the root gives it. The cells'
  volumes add up to the whole cube's.

**Adding up**
- An accepted list of elevations or cut-offs gives just the numbers in it, sorted, leaving out
  cut-offs of 0 and 100. A list is only refused for a word that isn't an elevation or a percentage, a
  number that's given twice, or fewer than two elevations. That a mistyped or repeated number is
  refused, and not skipped, is only tested.
- For each bench and band, the mass and mineral are exactly those of that band's rock between the
  bench's elevations. So are those above and below the benches. No rock is lost or counted twice.
- Every total is an exact sum. Before rounding, the benches' masses add up to "All benches". That and
  the rock above and below add up to "Whole model", which is the mass of all the cells.
- The table's rows show those figures. The CSV has one row for each band of each bench, and of the
  rock above and below. Tonnes are to the nearest kilogram, and a grade is mineral over mass, to four
  places of a percent, both with halves going up.

**Importing**

Reading the CSV and writing the model's bytes are only tested. So is accepting every good CSV.
- Whatever `--columns` is accepted, no heading stands for two names, unless both are sizes.
- A number, or a centre plus or minus half a size, is rounded only once, from all its digits, with
  halves going to the higher number.
- Blocks are refused for overlapping if two of them share some space, and only then. The lines that
  are found are those of two such blocks.
- The cube holds every block, and its corner is at their westmost, southmost and lowest faces. The
  grid is the largest that every face is on, and fewer levels wouldn't hold them.
- At every point of the cube, the octree has the density and grade of the block that's there, or air
  if there's none.
- That `table` accepts the model is checked on every import, by reading it before it's saved.
- If the options or the blocks are refused, nothing is saved, and no summary is printed.

**The command**
- An exit code of 0 means that help was asked for, or that the job was done:
  - `table` printed the report of the whole model, and nothing else. With `--out`, it saved that same
    report to the file, and printed nothing.
  - `sample` saved its file.
  - `import` saved the model, and printed just its summary on standard output.
- The command only fails with:
  - 1, for a corrupt model or blocks that are refused;
  - 2, for arguments that are refused or a file that can't be read;
  - 3, for a write that's reported to have failed or a file that `--out` won't replace.
- No file or argument can make `table` crash or a sum overflow. Checking the file, adding it up and
  laying out the report always end.
- Nor can any make `import` crash, except perhaps by running out of stack, or while it writes and
  checks the model's bytes. Finding overlaps, choosing the grid and building the octree always end.
- `table` saves nothing but its whole report, and only where `--out` says. So a run whose arguments
  or model are refused saves nothing.
- `--out` only replaces a file that's empty or starts as a report does, unless another program
  changes the file after it's been looked at. No sound model is such a file.
- `sample` and `import` only write by a call that refuses an existing file.

## What's only tested
- Which fault is named when more than one would be true, such as a loop that also shares a node, and
  the message that gives its reason and position.
- The options' names, the text of the help, the numbers' units, and which command lines are refused.
- Splitting `--benches` and `--bands` at their commas, and passing the lists on to the sums.
- Turning the figures into a report: passing the table's sums to its rows, the headings, the names of
  the benches and bands, the commas in tonnes, and joining the rows into a table or CSV.
- That a full disk or a closed output is reported as a failed write.
- That `--out` leaves the old file or the whole report after a failed write, a kill or a power cut,
  and keeps a model that another run makes at the same time. Also that it replaces its own reports,
  follows links, and refuses folders, pipes and devices.
- The samples, and the code that writes them and imported models, including that it doesn't crash.
- Reading `import`'s options, and a CSV's rows, columns and digits into blocks, with air, missing
  grades, empty rows and which rows are refused.
- That a stray quote loses no block, and the warning that a file may be cut short.
- That an import has the fewest cells, which models are refused as too large, and the summary's
  figures and wording.
- From end to end, that an imported model's table is the one that its blocks give.

Speed and memory were measured by hand. test/import_large.py only checks that a million blocks, and
some awkward shapes, each take under two minutes.

test/reference.py compares every name and figure that the built program prints, in both formats,
with a separate writer and exact fractions. test/import_reference.py does the same for random
imports, and compares their trees too. test/run.sh tries the exit codes on real files.
