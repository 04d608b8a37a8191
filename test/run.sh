#!/bin/sh
# Runs the built program, $PROGRAM, in an empty folder.
set -eu

"$PROGRAM" --towns 10 --seed 1 > printed.svg
"$PROGRAM" --towns 10 --seed 1 --out saved.svg
cmp printed.svg saved.svg
grep -q '10 towns' saved.svg

code=0
"$PROGRAM" --towns 11 2> err || code=$?
test "$code" = 2

# A link to a file that isn't there yet makes two names for one file. The key mustn't take the
# puzzle's place, whichever of the two is the link.
for names in "puzzle.svg key.svg" "key.svg puzzle.svg"; do
  rm -f puzzle.svg key.svg
  ln -s $names
  code=0
  "$PROGRAM" --towns 10 --seed 1 --out puzzle.svg --key key.svg 2> err || code=$?
  test "$code" = 2
  grep -q 'need separate files' err
  cmp printed.svg puzzle.svg
done

# The key can go down a pipe while the puzzle is saved, as with `--key >(command)`.
"$PROGRAM" --towns 10 --seed 1 --out beside-pipe.svg --key /dev/fd/3 3>&1 > /dev/null | cat > piped.svg
cmp printed.svg beside-pipe.svg
grep -q 'The Key' piped.svg

# The key mustn't take the place of a puzzle that's printed to a file.
code=0
"$PROGRAM" --towns 10 --seed 1 --key both.svg > both.svg 2> err || code=$?
test "$code" = 2
grep -q 'need separate files' err
test ! -s both.svg
