#!/bin/sh
# Surveys cities on networks that lose nearly every message. It runs in an empty folder.
set -eu

# The dispatcher has to back off, or it would end with a tile for each of the 393,216 cells.
"$PROGRAM" city | "$PROGRAM" measure --loss 90 > out
tiles=$(sed -n 's/^tiles accepted: \([0-9]*\),.*/\1/p' out)
test "$tiles" -lt 2000

# The worst loss that's allowed still finishes.
"$PROGRAM" city --width 96 --height 64 | "$PROGRAM" measure --loss 99 > out
grep -q "of the map's 6144 cells" out
