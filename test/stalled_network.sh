#!/bin/sh
# Many workers on a stalled network don't shred the city. It runs in an empty folder.
set -eu

count_tiles() {
  timeout 60 "$PROGRAM" measure city.txt --stalls 100 --workers "$1" > out
  sed -n 's/^tiles accepted: \([0-9]*\),.*/\1/p' out
}

# Each of these numbers of workers leaves at most twice as many tiles as 8 do.
check_workers() {
  usual=$(count_tiles 8)
  for workers; do
    tiles=$(count_tiles "$workers")
    echo "$workers workers leave $tiles tiles, and 8 leave $usual"
    test "$tiles" -le $((2 * usual))
  done
}

"$PROGRAM" city > city.txt
check_workers 128 1 9 16 32 64 200 256 500 1000000

"$PROGRAM" measure city.txt --stalls 70 --workers 128 --seed 2 > out
single_cells=$(sed '1,/^width/d; /^$/,$d' out | awk '$1 == 1 && $2 == 1' | wc -l)
test "$single_cells" -eq 0

"$PROGRAM" city --width 10000 --height 10000 > city.txt
check_workers 500
