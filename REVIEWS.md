# Reviews

## 2027-01-06, at c8a8607
**No bug found.** All of this was tried on the built program.

- **Figures.** 1,500 random imports, with mixed sizes, gaps, ties in rounding and quoted notes, gave
  the tables that exact fractions give. With one link damaged, each of 1,443 was refused, naming that
  link's byte. A model cut short at any byte is refused. The largest model (4 GiB) gave the right
  figures in 17 s and 17 GB.
- **CSV.** Byte-order marks, stray quotes and CRs, other encodings, odd numbers, a 10 MB number, the
  same file twice, and the largest coordinates. About a million blocks took under 4 s, whether flat,
  in seams of uneven thickness, with a stray block or with every block repeated.
- **Files.** `--out` with odd and long names, links that dangle or loop, and other routes to a model
  or to standard output. 480 runs, eight at a time, and 300 that were sent a signal, always left a
  whole report. Models were also piped in, and replaced while they were being read.
- **Refusals.** `--out` with no value, an empty one, `--csv` as its value or a trailing `/` was
  refused, and made no file. A mistyped elevation, and a write that a limit on file size cut short,
  each left the old report as it was.

### For the owner to decide
None of these is counted as a bug, since each is valid input or a known gap. The worst is first.

1. **Should `--out` protect a CSV of blocks?** `table pit.qbm --benches 0,10 --csv --out blocks.csv`
   replaces the geologist's file with the report, and exits with 0. The model can't give it back. A
   model whose first byte is damaged is replaced too.
2. **Should `import` warn when a quoted field holds what look like rows?** Two ditto marks make one
   quoted field, so a block is lost. This exits with 0, and prints 2 blocks and 5,000 t, where its
   author meant 3 and 7,500 t. It's valid CSV, and only the summary's figures show the loss.

       x,y,z,dx,dy,dz,density,grade,rock
       5,5,5,10,10,10,2.5,90,marl
       15,5,5,10,10,10,2.5,80,"
       25,5,5,10,10,10,2.5,70,"

3. **Should `import` warn when the last line has no line end?** A file that was cut short inside its
   last value is accepted, so a final grade of `80` that's cut to `8` is imported as 8%.
4. **Is it enough that `--out` looks for a model just before it saves?** A model that another program
   moves onto an existing FILE in that moment is lost, despite rule 6. Aiming at it, that happened in
   32 of 200 runs.
5. **Should FILE's other hard links get the new report?** They keep the old one, with no warning, so
   a spreadsheet that reads one of them goes stale. Symbolic links work.
6. **Is README.md's slowest shape acceptable?** 4,096 sheets of 1 mm, 8.4 km wide, under a million
   blocks took 151 s. No likely model came near that.

Two gaps that the owner has already accepted still give an unintended table with no warning. Swapping
the first and last links of `beds`' root turns the bench from 0 to 10 m from 10,000 t into 9,500 t.
And `--benches 990,1,000` gives benches from 0 to 1 m and from 1 to 990 m.
