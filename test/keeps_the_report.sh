#!/bin/sh
# No saved file replaces the file that the report goes to. It runs in an empty folder.
set -u

printf 'ncols 3\nnrows 2\nxllcorner 500\nyllcorner 200\ncellsize 10\nNODATA_value -9\n' > town.asc
printf '10 10 50\n-9 50 41\n' >> town.asc
survey() { "$PROGRAM" measure town.asc --green 10 "$@"; }

survey --csv out > out 2> errors
[ $? = 2 ] && grep -q -e --csv errors && [ ! -s out ] || { echo "not refused: --csv out"; exit 1; }
