#!/bin/sh
# A bad network shreds the city's tiles, unless --min-tile stops it. It runs in an empty folder.
set -eu

smallest_tile() {
  "$PROGRAM" city | "$PROGRAM" measure "$@" > out
  sed '1,/^width/d; /^$/,$d' out | sort -n | awk 'NR == 1 { print $1 "x" $2 }'
}
test "$(smallest_tile --stalls 30)" = 6x4
test "$(smallest_tile --stalls 30 --min-tile 16)" = 12x8
