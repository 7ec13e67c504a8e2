#!/bin/sh
# A reader who only wants the largest spaces still gets this survey's picture. The report is far
# longer than a pipe holds. It runs in an empty folder.
set -eu

echo "an earlier picture" > city.svg
"$PROGRAM" city | "$PROGRAM" measure --memory 100 --picture city.svg | head -n 5 > out
grep -q "largest first" out
grep -q "</svg>" city.svg
