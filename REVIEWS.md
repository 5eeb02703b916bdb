# Reviews

## 2027-01-06, at c8a8607
**No bug found.** All of this was tried on the built program.

- **Figures.** 1,500 random imports, with mixed sizes, gaps, ties in rounding and quoted notes, gave
  the tables that exact fractions give. With one link damaged, each of 1,443 was refused, naming that
  link's byte. A model cut short at any byte is refused. The largest model (4 GiB) gave the right
  figures in 17 s and 17 GB.
- **CSV.** Byte-order marks, stray quotes and CRs, other encodings, odd numbers, a 10 MB number, the
  same file twice, and the largest coordinates. About a million blocks took under 4 s, whether flat,
  in seams of uneven thickness, with a stray block or with every block repeated.
- **Files.** `--out` with odd and long names, links that dangle or loop, and other routes to a model
  or to standard output. 480 runs, eight at a time, and 300 that were sent a signal, always left a
  whole report. Models were also piped in, and replaced while they were being read.
- **Refusals.** `--out` with no value, an empty one, `--csv` as its value or a trailing `/` was
  refused, and made no file. A mistyped elevation, and a write that a limit on file size cut short,
  each left the old report as it was.

### For the owner to decide
None of these is counted as a bug, since each is valid input or a known gap. The worst is first.

1. **Should `--out` protect a CSV of blocks?** `table pit.qbm --benches 0,10 --csv --out blocks.csv`
   replaces the geologist's file with the report, and exits with 0. The model can't give it back. A
   model whose first byte is damaged is replaced too.
2. **Should `import` warn when a quoted field holds what look like rows?** Two ditto marks make one
   quoted field, so a block is lost. This exits with 0, and prints 2 blocks and 5,000 t, where its
   author meant 3 and 7,500 t. It's valid CSV, and only the summary's figures show the loss.

       x,y,z,dx,dy,dz,density,grade,rock
       5,5,5,10,10,10,2.5,90,marl
       15,5,5,10,10,10,2.5,80,"
       25,5,5,10,10,10,2.5,70,"

3. **Should `import` warn when the last line has no line end?** A file that was cut short inside its
   last value is accepted, so a final grade of `80` that's cut to `8` is imported as 8%.
4. **Is it enough that `--out` looks for a model just before it saves?** A model that another program
   moves onto an existing FILE in that moment is lost, despite rule 6. Aiming at it, that happened in
   32 of 200 runs.
5. **Should FILE's other hard links get the new report?** They keep the old one, with no warning, so
   a spreadsheet that reads one of them goes stale. Symbolic links work.
6. **Is README.md's slowest shape acceptable?** 4,096 sheets of 1 mm, 8.4 km wide, under a million
   blocks took 151 s. No likely model came near that.

Two gaps that the owner has already accepted still give an unintended table with no warning. Swapping
the first and last links of `beds`' root turns the bench from 0 to 10 m from 10,000 t into 9,500 t.
And `--benches 990,1,000` gives benches from 0 to 1 m and from 1 to 990 m.

## 2027-01-06, a second review, at 2e3074b
**No bug found.** This one looked where the first didn't, on the built and the released program.

- **Models that `import` wouldn't write.** 12,000 had shuffled nodes, up to 29 levels, the format's
  extreme values, and up to five flipped bits or moved links. A separate reader agreed on which were
  sound, and those 5,522 gave exact figures. Each link that a refusal named held the offset it gave.
- **Line numbers.** 12,000 CSVs mixed LF and CRLF, blank lines, notes of several lines and control
  characters. About half had one bad row, and each was refused with the right lines and column.
- **Sizes.** Exactly 50,000,000 cells are accepted, and 50,000,007 refused. Ten million blocks took
  25 s and 2.8 GB, and a million with 100 ignored columns 7 s and 2.1 GB. A million columns cut to a
  hillside, or blocks sized in feet, took under 4 s. 5,000 elevations by 1,000 bands took 13 s.
- **A failing disk.** In 1,125 runs of `import` and `--out`, each file operation in turn was made to
  fail, or the run was killed there. The file was always as it had been or whole, exit code 0 always
  meant whole, and no model was replaced. After a kill, the next run cleared the temporary file.
- **Files.** Read-only and write-only files and folders, a locked FILE, a link followed by `..`,
  names that aren't UTF-8, slow pipes and closed streams. FILE keeps its owner and mode. Of eight
  imports to one MODEL at once, just one succeeded, and its blocks were saved, in all 100 rounds.
- **Arguments.** Options before and between the files, `--`, a file called `help`, an option in
  place of a value, `0,-0`, and the largest elevations.

### For the owner to decide
These add to the first review's list, and none is counted as a bug. The worst is first.

1. **One ditto mark can lose many blocks.** This widens gap 2 above. A later note that ends in an
   inch mark closes the quoted field, and every row up to there is lost. This exits with 0, and
   prints 1 block and 2,500 t, where its author meant 3 and 7,500 t.

       x,y,z,dx,dy,dz,density,grade,rock
       5,5,5,10,10,10,2.5,90,"
       15,5,5,10,10,10,2.5,90,marl
       25,5,5,10,10,10,2.5,90,core 6"

2. **Should one column serve as two coordinates?** NOTES.md allows it for any names. So half of a
   swap, `--columns z=y` without `y=z`, uses the file's `y` twice and ignores its `z`. The row
   `5,105,5,10,10,10,2.5,90` is then imported at elevations 100 to 110, with no warning.
3. **Should README.md warn about decimal commas too?** `--bands 82,5` gives cut-offs of 5% and 82%,
   and not 82.5%. Only the bands' names show it.
4. **Should a tiny import be refused as too large?** The one block `5,5,2.5005,10,10,5.001,2.5,90`
   needs over 50 million cells. So does a 10 m block in thirds of 3.333333 m, each of its own grade.
   That follows the grid's rule, but it shuts out such sub-blocks, with no stray block to mend.
5. **May a failed `import` leave its model?** If the disk fails just after MODEL gets its name, the
   exit code is 3 and the whole model stays. NOTES.md says that only of `--out`.
6. **Should a row of just commas count as an empty line?** Spreadsheets can export `,,,,,,,` after
   the last block. It's refused with 1, naming its line.
