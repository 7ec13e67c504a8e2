#!/bin/sh
# Surveys a city of 36 million cells, and then one that's cut into a great many tiles. It runs in an
# empty folder.
set -eu

"$PROGRAM" city --width 6000 --height 6000 > city.txt
"$PROGRAM" measure city.txt --workers 200 > out
green=$(tr -cd pw < city.txt | wc -c)
grep -q "with $((green)) of the map's 36000000 cells" out
grep -q "match a single machine's" out

# Hundreds of thousands of jobs can run at once. This takes a few seconds.
"$PROGRAM" city --width 1536 --height 1024 > city.txt
timeout 60 "$PROGRAM" measure city.txt --memory 33 --workers 300000 > out
grep -q "of the map's 1572864 cells" out
