#!/bin/sh
# A graded puzzle has to be made within two seconds. This tries every size and grade with all three
# outputs, and checks that they agree on the grade and that the hints don't need the key.
set -eu

for towns in 6 7 8 9 10; do
  for grade in easy medium hard; do
    for seed in $(seq 0 8) 18446744073709551615; do
      timeout 2 "$PROGRAM" -n "$towns" -s "$seed" -g "$grade" -o puzzle.svg -k key.svg --hints > hints
      foot=$(head -n 1 hints)
      test "${foot##* }" = "$grade"
      grep -qF ">$foot<" puzzle.svg
      grep -qF ">$foot<" key.svg
      test "$(sed -n 2p hints)" = "Grade: $grade"
      if grep 'The key has' hints; then exit 1; fi
    done
  done
done
