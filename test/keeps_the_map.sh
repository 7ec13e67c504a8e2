#!/bin/sh
# However the map gets to the program, and whatever --picture calls it, it's refused and the map is
# kept. Any other file is replaced. It runs in an empty folder.
set -u

map='pp.
.w#'
failed=0
for survey in \
  '"$PROGRAM" measure map' \
  '"$PROGRAM" measure symlink' \
  '"$PROGRAM" measure /dev/stdin < map' \
  '"$PROGRAM" measure < map' \
  '"$PROGRAM" measure <> map' \
  'cat map | "$PROGRAM" measure' \
  'cat map | "$PROGRAM" measure /dev/stdin'
do
  for picture in map "$PWD/map" symlink hard_link other; do
    rm -f map symlink hard_link
    echo "$map" > map
    ln -s map symlink
    ln map hard_link
    tr p w < map > other

    eval "$survey"' --picture "$picture"' > out 2>&1
    code=$?
    if [ "$picture" = other ]; then
      [ $code = 0 ] && grep -q '<svg' other
    else
      [ $code = 2 ] && grep -q 'names the map' out && [ "$(cat "$picture")" = "$map" ]
    fi || { echo "exit code $code: $survey --picture $picture"; failed=1; }
  done
done

# The report is an output too.
for survey in '"$PROGRAM" measure map' '"$PROGRAM" measure < map' 'cat map | "$PROGRAM" measure'; do
  for redirect in '1<> map' '>> map' '1<> symlink' '1<> hard_link'; do
    echo "$map" > map
    eval "$survey $redirect" 2> out
    [ $? = 2 ] && grep -q 'report would be written into the map' out && [ "$(cat map)" = "$map" ] ||
      { echo "not refused: $survey $redirect"; failed=1; }
  done
done

exit $failed
