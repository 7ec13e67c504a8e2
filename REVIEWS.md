# Reviews

## 2027-01-08, at ef83670
**No bug found.**

### What was tried
- 28,000 random maps of up to 45 by 45, each as a raster and in symbols, with random workers,
  allowances, faults and `--min-tile`. A separate script, with its own flood fill and exact fractions,
  checked the tables, patchwork, CSV, labels and picture, and each quartering's reason and count.
- 300 traced surveys against the build before `--min-tile`. They're the same, byte for byte, without
  the option and with `--min-tile 1`.
- The ends of the options' ranges, huge and tiny exponents, rounding ties, CR LF, a byte-order mark,
  a raster cut short, and two rasters in one file.
- Outputs that reach the map or each other through links, odd spellings and file descriptors. Also a
  map that's replaced during its survey, and two surveys that save one file at once.
- A city of 100 million cells with all three files: 9 seconds and 1.2 GB. Surveying its labels gives
  the same CSV and labels again. As many green cells in a single column take 70 seconds and 10 GB.
  The default city at 99% loss, with `--min-tile 1000000`, takes 14 seconds.

### For the owner to decide
1. **A bad network can still split a small tile.** This bears on the open question in NOTES.md.

       printf 'pp\npp\n' | tmp/main measure --min-tile 2 --time 84us --stalls 0 --loss 50 --trace

   With `--loss 0`, worker 1 labels the map whole. Here it's met with silence and goes to the slower
   worker 2, who gives up. The patchwork is four single cells, and the summary says "1 for time, 0 for
   silence". The ticket would have a small tile assigned again whole, while SPEC.md quarters any tile
   over a worker's allowance. Should a small tile stay whole if a faster worker could do it?
2. **A map that's changed on its way through a pipe can be overwritten.** If town.asc has CR LF
   endings, this replaces it with its labels, and exits with 0:

       tr -d '\r' < town.asc | tmp/main measure --green 10 --labels town.asc

   NOTES.md protects a map "that was piped in", but that only holds if it arrives byte for byte.
   Is that enough?
3. **A saved file can replace the report.** `measure town.asc --green 10 --csv out > out` exits with
   0 and leaves only the CSV, with no warning. Does the report count as an output under rule 11?
4. **A file can't be saved to a pipe.** `--labels >(cat > out)` and a named pipe both fail with exit
   3, once the survey is done, though `--csv /dev/stdout` works. So a large raster of labels can't be
   compressed as it's written. Should that work?

## 2027-01-08, at 3ae6403
**One bug found.** It costs time and spoils the patchwork. No green space was measured wrongly.

### Bug: a few hundred workers on a stalled network cut the map into single cells

    tmp/main city --raster --width 10000 --height 10000 > big.asc
    tmp/main measure big.asc --green 1-2 --stalls 100 --workers 500

| workers | time  | tiles     | single cells | messages    |
|--------:|------:|----------:|-------------:|------------:|
| 8       | 9 s   | 53,689    | 0            | 2,637,570   |
| 500     | 115 s | 3,052,687 | 1,790,644    | 129,114,017 |
| 1000000 | 37 s  | 94,396    | 1            | 7,458,997   |

**The right answer** is a survey that takes seconds, with about as many tiles as 8 workers leave, since
the map, the allowances and the faults are the same. README.md says that many busy workers "slow the
simulation by a small factor", and src/dispatcher.stet says that backing off keeps a bad network from
shredding the map into single cells. The owner has allowed heavy loss to be slow, but this happens
with no loss at all.

**What it did** is the table's second row: two minutes, 57 times the tiles, and more than half of them
single cells. The table of green spaces is the same as with 8 workers.

- A quick case is `tmp/main city | tmp/main measure --stalls 100 --workers 128`. It leaves 3,384 tiles,
  of which 1,236 are single cells. With 8 workers there are 223, and with 256 there are 238, none of
  them under 24 by 16. Seeds 2 and 3 shred it too.
- With `--loss 0 --repeats 0 --stalls 100`, a city of 3000 by 3000 has 242,512 tiles with 500 workers,
  and 4,777 with 8.
- It takes heavy stalls. On big.asc, 500 workers leave 75,515 single cells at `--stalls 70`, 3,266 at
  50, and 108 at 30. `--min-tile 16` brings the survey above down to 24 seconds and 329,758 tiles.
- I saw no break of NOTES.md's rule for how long the dispatcher waits. A cure will change some seeds'
  patchworks, which the last ticket wanted left as they were when `--min-tile` was added.

### What was tried
- 720 mixes of workers (1 to a million), loss, stalls, repeats, delay and `--min-tile` on the default
  city, which all gave the same green spaces. Then worker counts against faults on larger cities.
- Spirals, combs, diagonals and long rows of up to 16 million cells, in many tiles and as one tile.
- The pictures, drawn by a real SVG reader, librsvg 2.54. No browser was tried.
- Saves that hit a limit on file size or are killed part way, which keep the old file. Also a full or
  closed standard output, slow pipes in and out, and file names that are long or aren't UTF-8.
- Repeated and misplaced options, and headers as GIS tools write them.

### For the owner to decide
1. **A large map's picture doesn't open in librsvg.**
   `tmp/main city --width 3200 --height 3200 | tmp/main measure --picture big.svg` exits with 0, but
   the reader stops with "XML parse error: … Premature end of data". So did every picture over about
   10 MB, even that of 1200 by 1200 random specks. The file is well formed, and opens with the reader's
   size limits turned off. The same drawing, cut into short paths, opens as it is. Must such pictures
   open with a reader's usual limits?
2. **In that reader, the patchwork's lines are a whole cell wide.** It ignores `non-scaling-stroke`. So
   the lines hide over half of the picture of README.md's 4 by 5 map, though the default city looks
   fine. Do small maps' pictures matter in such readers?
3. **A second `--green` silently replaces the first.** On README.md's town.asc, `--green 10 --green 41`
   exits with 0 and lists only class 41's cell, so the larger space is missing. `--csv a --csv b` saves
   only b. Should a second `--green` be added to the first, or refused?
4. **A raster that's cut inside its last class is accepted.** If town.asc ends in `4` and not `41`, that
   cell silently stops being green. The only sign is that the last line has no ending, which a whole
   file may lack too. Is that worth a warning?
