#!/bin/sh
# With a chosen town, a graded puzzle still has two seconds, even if several random numbers have to
# be tried. Its outputs have to agree, and its foot has to lead back to the same page.
set -eu

for towns in 6 10; do
  for grade in easy medium hard; do
    for letter in A C F; do
      set -- -n "$towns" -g "$grade" --label "$letter"
      timeout 2 "$PROGRAM" "$@" -o puzzle.svg -k key.svg --hints > hints
      foot=$(head -n 1 hints)
      echo "$foot"
      test "$(sed -n 2p hints)" = "Grade: $grade"
      for page in puzzle.svg key.svg; do
        grep -qF ">$foot<" "$page"
        grep -q "on-given.*>$letter<" "$page"
      done

      "$PROGRAM" "$@" -s "$(echo "$foot" | cut -d ' ' -f 2)" | cmp - puzzle.svg
    done
  done
done
