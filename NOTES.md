# Notes

## Open questions
- Should a note be refused if one of its lines looks like a block with too few fields? Under a
  header of ten columns, `…,90,marl,"` and then `15,5,5,10,10,10,2.5,90,6"`, which is a field short,
  make a note of two lines and eight commas. Nothing tells that from a real note, and those stay
  accepted. So rule 11 only covers rows that have as many fields as the header, as it's read.

## Rules that must always hold
1. All the rock is counted exactly once: the table's parts, with the rock above and below the
   benches, add up to the model's mass.
2. A cell that straddles a bench elevation is split in proportion to its height on each side.
3. Rock is listed under the band that its grade is in, and an average grade is weighted by mass.
4. A file whose links share a node, loop back or point out of range never gives a table. It's
   refused with the fault's position.
5. A sound file is never refused, and no file crashes or hangs the command.
6. My model files are never changed or overwritten, and `import` never changes any existing file.
7. For any benches and bands, an imported model's table is exactly what its blocks give, once their
   faces, densities and grades are rounded. No rock is lost, counted twice or moved.
8. `table` accepts every model that `import` saves.
9. After `table --out FILE` exits with 0, FILE holds the whole report and nothing else.
10. A run that's refused, or that can't write the whole report, leaves FILE as it was, or absent if
    it was absent.
11. A stray quote never makes a block vanish from an import that succeeds.
12. `--out` never replaces anything but an empty file or an earlier report, unless another program
    changes that file during the run.

## Other rules
- A table's figures are rounded only when they're printed, with halves going up: tonnes to the
  kilogram, and grades to four places. So a total can differ in its last digits from the sum of its
  printed rows.
- Every bench and band has a row, even with no rock. Its grade is then `-`, or empty in CSV.
- An elevation or cut-off that's given twice is refused, and so is a second `--benches` or
  `--bands`. A cut-off of 0 or 100 is ignored, even twice, so the top band always includes 100%.
- Only the first fault is reported, and links are checked from the root down. A node is only
  reported as unreachable if no link is at fault, even among those that the root doesn't lead to.
- The file can't always show which link was damaged. For a shared node both links are named, and for
  a loop that the root doesn't lead to, one of the loop's links.
- A file of 4 GiB or more counts as one that can't be read.
- A model is held in memory whole, and nothing checks first that the machine has enough.
- A number in BLOCKS may have a sign, and may start or end with its point, but has no exponent. A
  centre or a size of 10^15 m or more is out of range.
- A row with a line break inside quotes is named by the line that it starts on.
- In an empty row, tabs, no-break spaces and line breaks inside quotes count as spaces.
- In BLOCKS, spaces around a quoted value are dropped too, inside or outside the quotes. An ignored
  column may be repeated, and may hold text that isn't UTF-8, or a quote, as in `6" core`. A quoted
  field that isn't closed or has text after it, and a CR with no LF, are refused with 1.
- Rule 11 outranks "other notes stay accepted": a row whose lines could be read as two blocks is
  refused, even if no one field has a row's worth of commas. So is a header that could hold a block.
- Inside quotes, a CR with no LF counts as a line break when judging whether rows were swallowed.
- Both sides of `=` in `--columns` may be in any letter case. If several pairs of names share a
  column, only the first pair is named.
- `import` judges a density or a grade after rounding it. A grade of 100.00004 is 100, one of
  -0.00005 is 0 and not missing, and a density of -0.0005 is air.
- If only `import`'s summary can't be printed, the saved model stays, and the exit code is 3.
- The warning of a missing last line end follows the summary, even if that line is only spaces. An
  import that fails doesn't give it, and a warning that can't be printed changes no exit code.
- `--out` refuses, with 3, an existing file that it can't read, since that might not be a report.
- FILE is looked at last, so a wrong argument or a corrupt model is reported ahead of a FILE that
  can't be saved.
- FILE is an ordinary file or a free name, in a folder that can be written. A folder, a pipe or a
  device, /dev/stdout included, is refused with 3, and `--out -` with 2. A symbolic link is followed,
  and stays a link.
- If the disk fails just after the whole report has taken FILE's place, the exit code is 3, and FILE
  may hold the new report.
- Of several runs that create one FILE at the same moment, some may exit with 3, as busy.
