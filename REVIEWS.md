# Reviews

## 2027-01-08, at ef83670
**No bug found.**

### What was tried
- 28,000 random maps of up to 45 by 45, each as a raster and in symbols, with random workers,
  allowances, faults and `--min-tile`. A separate script, with its own flood fill and exact fractions,
  checked the tables, patchwork, CSV, labels and picture, and each quartering's reason and count.
- 300 traced surveys against the build before `--min-tile`. They're the same, byte for byte, without
  the option and with `--min-tile 1`.
- The ends of the options' ranges, huge and tiny exponents, rounding ties, CR LF, a byte-order mark,
  a raster cut short, and two rasters in one file.
- Outputs that reach the map or each other through links, odd spellings and file descriptors. Also a
  map that's replaced during its survey, and two surveys that save one file at once.
- A city of 100 million cells with all three files: 9 seconds and 1.2 GB. Surveying its labels gives
  the same CSV and labels again. As many green cells in a single column take 70 seconds and 10 GB.
  The default city at 99% loss, with `--min-tile 1000000`, takes 14 seconds.

### For the owner to decide
1. **A bad network can still split a small tile.** This bears on the open question in NOTES.md.

       printf 'pp\npp\n' | tmp/main measure --min-tile 2 --time 84us --stalls 0 --loss 50 --trace

   With `--loss 0`, worker 1 labels the map whole. Here it's met with silence and goes to the slower
   worker 2, who gives up. The patchwork is four single cells, and the summary says "1 for time, 0 for
   silence". The ticket would have a small tile assigned again whole, while SPEC.md quarters any tile
   over a worker's allowance. Should a small tile stay whole if a faster worker could do it?
2. **A map that's changed on its way through a pipe can be overwritten.** If town.asc has CR LF
   endings, this replaces it with its labels, and exits with 0:

       tr -d '\r' < town.asc | tmp/main measure --green 10 --labels town.asc

   NOTES.md protects a map "that was piped in", but that only holds if it arrives byte for byte.
   Is that enough?
3. **A saved file can replace the report.** `measure town.asc --green 10 --csv out > out` exits with
   0 and leaves only the CSV, with no warning. Does the report count as an output under rule 11?
4. **A file can't be saved to a pipe.** `--labels >(cat > out)` and a named pipe both fail with exit
   3, once the survey is done, though `--csv /dev/stdout` works. So a large raster of labels can't be
   compressed as it's written. Should that work?
