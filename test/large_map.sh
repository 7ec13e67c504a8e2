#!/bin/sh
# Surveys a city of 36 million cells, and then smaller ones on networks that lose nearly every
# message. It runs in an empty folder.
set -eu

"$PROGRAM" city --width 6000 --height 6000 > city.txt
"$PROGRAM" measure city.txt --workers 200 > out
green=$(tr -cd pw < city.txt | wc -c)
grep -q "with $((green)) of the map's 36000000 cells" out
grep -q "match a single machine's" out

# The dispatcher has to back off, or it would end with a tile for each of the 393,216 cells.
"$PROGRAM" city | "$PROGRAM" measure --loss 90 > out
tiles=$(sed -n 's/^tiles accepted: \([0-9]*\),.*/\1/p' out)
test "$tiles" -lt 2000

# A bad network shreds the city's tiles, unless --min-tile stops it.
smallest_tile() {
  "$PROGRAM" city | "$PROGRAM" measure "$@" > out
  sed '1,/^width/d; /^$/,$d' out | sort -n | awk 'NR == 1 { print $1 "x" $2 }'
}
test "$(smallest_tile --stalls 30)" = 6x4
test "$(smallest_tile --stalls 30 --min-tile 16)" = 12x8

# The worst loss that's allowed still finishes.
"$PROGRAM" city --width 96 --height 64 | "$PROGRAM" measure --loss 99 > out
grep -q "of the map's 6144 cells" out

# Hundreds of thousands of jobs can run at once. This takes a few seconds.
"$PROGRAM" city --width 1536 --height 1024 > city.txt
timeout 60 "$PROGRAM" measure city.txt --memory 33 --workers 300000 > out
grep -q "of the map's 1572864 cells" out
