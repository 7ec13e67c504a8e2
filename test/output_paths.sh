#!/bin/sh
# Two outputs that lead to one file are refused, however they get there. A path that leads nowhere
# costs only its own file. It runs in an empty folder.
set -u

printf 'ncols 2\nnrows 1\nxllcorner 0\nyllcorner 0\ncellsize 10\n1 2\n' > map
echo kept > old
mkdir folder
ln old hard_link
ln -s old symlink
ln -s new dangling
ln -s dangling chain
ln -s folder folder_link
ln -s loop loop
ln -s nowhere/x broken
failed=0

# Each of these takes two options, and then their paths.
refuses() {
  "$PROGRAM" measure map --green 1 "$1" "$3" "$2" "$4" > out 2> errors
  [ $? = 2 ] && grep -q 'the same file' errors && [ ! -s out ] && [ "$(cat old)" = kept ] &&
    [ ! -e new ] && [ ! -e folder/new ] || { echo "not refused: $*"; failed=1; }
}

saves_second() {
  rm -f saved
  "$PROGRAM" measure map --green 1 "$1" "$3" "$2" saved > out 2> errors
  [ $? = 3 ] && grep -q Summary out && [ -s saved ] || { echo "not saved: $*"; failed=1; }
}

for options in "--picture --csv" "--csv --labels" "--labels --picture"; do
  for other in "$PWD/old" hard_link symlink; do refuses $options old $other; done
  for other in "$PWD/new" folder/../new dangling chain; do refuses $options new $other; done
  refuses $options folder/new folder_link/new
  for path in folder nowhere/x nowhere/../x map/x map/ loop broken /dev/full "$(printf %0300d 0)"; do
    saves_second $options $path
  done
done

exit $failed
