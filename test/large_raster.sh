#!/bin/sh
# Surveys a raster of 100 million cells, and checks its files' totals. It runs in an empty folder.
set -eu

"$PROGRAM" city --raster --width 10000 --height 10000 > city.asc
"$PROGRAM" measure city.asc --green 1-2 --csv spaces.csv --labels labels.asc > out
green=$(tail -n +6 city.asc | tr -cd 12 | wc -c)
grep -q "^green spaces: $(($(wc -l < spaces.csv) - 1)), with $((green)) of the map's 100000000 " out
test "$(awk -F, '{ cells += $2 } END { print cells }' spaces.csv)" -eq "$green"
test "$(tail -n +7 labels.asc | wc -l)" -eq 10000
test "$(tail -n +7 labels.asc | tr -cd ' \n' | wc -c)" -eq 100000000
