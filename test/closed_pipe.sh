#!/bin/sh
# A reader who only wants the largest spaces still gets this survey's picture. The report is far
# longer than a pipe holds. It runs in an empty folder.
set -eu

echo "an earlier picture" > city.svg
"$PROGRAM" city | "$PROGRAM" measure --memory 100 --picture city.svg | head -n 5 > out
grep -q "largest first" out
grep -q "</svg>" city.svg

# The same goes for a raster's files. This one has 20,000 spaces.
printf 'ncols 40000\nnrows 1\nxllcorner 0\nyllcorner 0\ncellsize 10\n' > row.asc
yes '1 2' | head -n 20000 >> row.asc
"$PROGRAM" measure row.asc --green 1 --csv row.csv --labels labels.asc | head -n 5 > out
grep -q '^20000,' row.csv
grep -q ' 20000 0$' labels.asc
