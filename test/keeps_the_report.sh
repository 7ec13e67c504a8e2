#!/bin/sh
# No saved file replaces the file that the report goes to, however its path is spelled. It runs in an
# empty folder.
set -u

printf 'ncols 3\nnrows 2\nxllcorner 500\nyllcorner 200\ncellsize 10\nNODATA_value -9\n' > town.asc
printf '10 10 50\n-9 50 41\n' >> town.asc
survey() { "$PROGRAM" measure town.asc --green 10 "$@"; }

failed=0
complain() { echo "$*"; failed=1; }

touch out
mkdir folder
ln out hard_link
ln -s out symlink
ln -s symlink chain
ln -s . here
survey > report

for option in --csv --labels --picture; do
  survey $option saved > /dev/null
  for redirect in '>' '>>'; do
    if [ $redirect = '>>' ]; then echo earlier; fi > kept

    for path in out ./out "$PWD/out" folder/../out "/dev/..$PWD/out" here/out hard_link symlink chain; do
      echo earlier > out
      eval 'survey --trace $option "$path"' $redirect 'out 2> errors'
      [ $? = 2 ] && grep -q -e "$option names the file that the report" errors && cmp -s kept out ||
        complain "not refused: $option $path $redirect out"
    done

    # A stream's name loses nothing, since the file is written ahead of the report.
    for path in /dev/stdout /dev/fd/1 /dev/stderr /dev/fd/3; do
      echo earlier > out
      eval 'survey $option $path' $redirect 'out 2>&1 3>&1' && cat kept saved report | cmp -s - out ||
        complain "not written: $option $path $redirect out"
    done
  done

  survey $option /dev/null > /dev/null || complain "refused: $option /dev/null"
  survey $option /dev/stdout | cat > out
  cat saved report | cmp -s - out || complain "not piped: $option /dev/stdout"

  # Another file is replaced, even if it holds the same as the report's.
  : > other
  survey $option other > out && cmp -s saved other && cmp -s report out ||
    complain "not saved: $option other"
done

exit $failed
