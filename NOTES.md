# Notes

## Open questions
- SPEC.md doesn't say what happens to rock whose grade is in no band. Here the bands are given as
  cut-offs, so they cover 0 to 100% with no gap or overlap, and there is no such rock.
- SPEC.md doesn't say how air is stored. Here it's a leaf of density 0, and never a missing child,
  so a link that was wiped to zero can't pass for air.
- Should the file have a checksum? It has none, so damage that leaves a sound tree gives a wrong
  table with no warning: a changed density or cell size, or two links that have swapped places. A
  checksum would catch that, but every program that writes models would have to add it.
- Should a number with a thousands separator be refused? Commas separate the numbers, so
  `--benches 990,1,000` is read as 990, 1 and 0, and only the rows' names show it. Refusing a
  leading zero would catch that one, but not `1,250`. Another separator would catch both.
- Should the printed rows add up exactly? Each is rounded by itself, so their sum can be out by
  half a kilogram a row. The alternative is to adjust some rows away from their nearest kilogram.
- Is a quiet exit with 141 right when a pipe's reader goes away? It's what most commands do. The
  alternative is a message and exit code 3, which would also appear after `| head`.
- How large will models be? The whole file is held in memory, and the largest needs about 18 GB.
  Nothing checks first that the machine has that much.

## Rules that must always hold
1. All the rock is counted exactly once: the table's parts, with the rock above and below the
   benches, add up to the model's mass.
2. A cell that straddles a bench elevation is split in proportion to its height on each side.
3. Rock is listed under the band that its grade is in, and an average grade is weighted by mass.
4. A file whose links share a node, loop back or point out of range never gives a table. It's
   refused with the fault's position.
5. A sound file is never refused, and no file crashes or hangs the command.
6. My model files are never changed or overwritten.

## Other rules
- Figures are rounded only when they're printed, with halves going up: tonnes to the kilogram, and
  grades to four places. So a total can differ in its last digits from the sum of its printed rows.
- Every bench and band has a row, even with no rock. Its grade is then `-`, or empty in CSV.
- An elevation or cut-off that's given twice is refused, and so is a second `--benches` or
  `--bands`. A cut-off of 0 or 100 is ignored, even twice, so the top band always includes 100%.
- Only the first fault is reported, and links are checked from the root down. A node is only
  reported as unreachable if no link is at fault, even among those that the root doesn't lead to.
- The file can't always show which link was damaged. For a shared node both links are named, and for
  a loop that the root doesn't lead to, one of the loop's links.
- A file of 4 GiB or more counts as one that can't be read.
