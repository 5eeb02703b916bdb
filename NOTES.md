# Notes

## Rules that must always hold
1. All the rock is counted exactly once: the table's parts, with the rock above and below the
   benches, add up to the model's mass.
2. A cell that straddles a bench elevation is split in proportion to its height on each side.
3. Rock is listed under the band that its grade is in, and an average grade is weighted by mass.
4. A file whose links share a node, loop back or point out of range never gives a table. It's
   refused with the fault's position.
5. A sound file is never refused, and no file crashes or hangs the command.
6. A model file is never changed or overwritten, and `import` never changes any existing file. Only
   `table --out FILE` replaces a file, and only an empty one or an earlier report, unless another
   program changes FILE during the run. After it exits with 0, FILE holds the whole report and
   nothing else. A run that's refused, or that can't write the whole report, leaves FILE as it was,
   or absent if it was absent.
7. `table` accepts every model that `import` saves. For any benches and bands, that model's table is
   exactly what its blocks give, once their faces, densities and grades are rounded. No rock is
   lost, counted twice or moved.
8. A stray quote never makes a block vanish from an import that succeeds, so long as the block's row
   has as many fields as the header, as that's read. A swallowed row with too few fields may pass
   for a note, since nothing tells it from a real one. To keep this rule, even a sound row is
   refused if its lines could be read as two blocks, and so is a header that could hold a block,
   though no one field has a row's worth of commas. Inside quotes, a CR with no LF counts as a line
   break for this.

## Other rules

### The table
- Figures are rounded only when they're printed, so a total can differ in its last digits from the
  sum of its printed rows.
- Every bench and band has a row, even with no rock. Its grade is then `-`, or empty in CSV.
- A second `--benches` or `--bands` is refused. A cut-off of 0 or 100 is ignored even if it's given
  twice, and the top band always includes 100%.

### Reading a model
- Only the first fault is reported, and links are checked from the root down. The file can't always
  show which link was damaged, so for a shared node both links are named, and for a loop that the
  root doesn't lead to, one of the loop's links.
- A file of 4 GiB or more counts as one that can't be read. A smaller one is held in memory whole,
  and nothing checks first that the machine has enough.

### Saving with `--out FILE`
- FILE is an ordinary file or a free name, in a folder that can be written. A folder, a pipe or a
  device, /dev/stdout included, is refused with 3, and so is a file that can't be read, since it
  might not be a report. `--out -` is refused with 2. A symbolic link stays a link.
- FILE is looked at last, so a wrong argument or a corrupt model is reported ahead of a FILE that
  can't be saved.
- If the disk fails just after the whole report has taken FILE's place, the exit code is 3, and FILE
  may hold the new report.
- Of several runs that create one FILE at the same moment, some may exit with 3, as busy.

### Importing
- A number in BLOCKS may have a sign, and may start or end with its point, but has no exponent. A
  centre or a size of 10^15 m or more is out of range.
- A density or a grade is judged after it's rounded. A grade of 100.00004 is 100, one of -0.00005 is
  0 and not missing, and a density of -0.0005 is air.
- Spaces around a value are dropped, inside or outside any quotes. An ignored column may be
  repeated, and may hold text that isn't UTF-8, or a quote, as in `6" core`. A quoted field that
  isn't closed or has text after it, and a CR with no LF, are refused with 1.
- A row with a line break inside quotes is named by the line that it starts on.
- In an empty row, tabs, no-break spaces and line breaks inside quotes count as spaces.
- Both sides of `=` in `--columns` may be in any letter case. If several pairs of names share a
  column, only the first pair is named.
- If only the summary can't be printed, the saved model stays, and the exit code is 3.
- The warning of a missing last line end follows the summary, even if that line is only spaces. An
  import that fails doesn't give it, and a warning that can't be printed changes no exit code.
