#!/bin/bash
# Tries every way to say where the puzzle goes with every way to say where the key goes, and
# then each with the hints.
set -eu

"$PROGRAM" -n 4 -s 1 --out puzzle.svg --key key.svg
"$PROGRAM" -n 4 -s 1 --hints > hints.txt
grep -q 'The Key' key.svg

# Each of these sends its page to the file FILE.
puzzle_ways=(
  '--out FILE' '--out ../run/FILE' '--out FILE.link' '--out /dev/fd/3 3>FILE'
  '--out /dev/stdout >FILE' '>FILE' '>>FILE'
)
key_ways=(
  '--key FILE' '--key ../run/FILE' '--key FILE.link' '--key /dev/fd/4 4>FILE'
  '--key /dev/stdout >FILE'
)

# Runs the program in a fresh folder, where the files a and b are `missing` or `empty`.
try() {
  files=$1 arguments=$2 code=0
  rm -rf run
  mkdir run
  ln -s a run/a.link
  ln -s b run/b.link
  if [ "$files" = empty ]; then touch run/a run/b; fi

  # Reading standard error to its end also waits for any command behind a pipe.
  errors=$(cd run && eval '"$PROGRAM" -n 4 -s 1' "$arguments" 2>&1) || code=$?
}

wrong() {
  echo "$1: $arguments, with $files files, gave $code $errors" >&2
  failed=1
}

failed=0

# Pages that are sent to separate places both arrive whole.
for files in missing empty; do
  for puzzle in "${puzzle_ways[@]}" '--out >(cat >FILE)' '> >(cat >FILE)'; do
    for key in "${key_ways[@]}" '--key >(cat >FILE)' '--key /dev/fd/4 4> >(cat >FILE)'; do
      # There's only one standard output.
      if [[ $key == *stdout* && ($puzzle == *stdout* || $puzzle != --out*) ]]; then continue; fi

      try "$files" "${puzzle//FILE/a} ${key//FILE/b}"
      [ "$code" = 0 ] && cmp -s puzzle.svg run/a && cmp -s key.svg run/b || wrong "a page is lost"
    done
  done
done

# Pages that are sent to one place are refused. What's left there is nothing, or just the puzzle.
check_refused() {
  try "$@"
  [ "$code" = 2 ] && [[ $errors == *'need separate files'* ]] || wrong "it isn't refused"
  [ ! -s run/a ] || cmp -s puzzle.svg run/a || wrong "the key is in the puzzle's file"
}

for files in missing empty; do
  for puzzle in "${puzzle_ways[@]}"; do
    for key in "${key_ways[@]}"; do
      check_refused "$files" "${puzzle//FILE/a} ${key//FILE/a}"
    done
  done
done

# A link to a missing file is found out only once the puzzle is written, so the puzzle stays.
for ways in '--out a --key a.link' '--out a.link --key a'; do
  check_refused missing "$ways"
  cmp -s puzzle.svg run/a || wrong "the puzzle is lost"
done

# A key that would replace the printed puzzle is refused before anything is printed.
check_refused missing '--key a >a'
[ ! -s run/a ] || wrong "something is printed"

# Two pages down one pipe wouldn't be an SVG document.
for puzzle in '' '--out /dev/stdout' '--out /dev/fd/3'; do
  for key in '--key /dev/stdout' '--key /dev/fd/3'; do
    check_refused missing "$puzzle $key > >(cat >a) 3>&1"
  done
done

# The hints take standard output, so a page can go anywhere but there.
for files in missing empty; do
  for page in puzzle key; do
    option=--key
    if [ "$page" = puzzle ]; then option=--out; fi

    for way in FILE ../run/FILE FILE.link '/dev/fd/3 3>FILE' '>(cat >FILE)'; do
      for hints in '>b' '>>b' '> >(cat >b)'; do
        try "$files" "--hints $option ${way//FILE/a} $hints"
        [ "$code" = 0 ] && cmp -s "$page.svg" run/a && cmp -s hints.txt run/b || wrong "one is lost"
      done
    done

    for way in 'a >a' '../run/a >>a' 'a.link >a' '/dev/fd/3 >a 3>a' '/dev/stdout >a' \
      '/dev/stdout > >(cat >a)' '/dev/fd/3 > >(cat >a) 3>&1'; do
      check_refused "$files" "--hints $option $way"
      [[ $errors == *"the $page and the hints"* ]] && [ ! -s run/a ] || wrong "it's refused badly"
    done
  done

  for ways in '--out a --key a' '--out a.link --key a' '--out b --key a' '--out a --key b'; do
    check_refused "$files" "--hints $ways >b"
    [ ! -s run/b ] || wrong "something is printed"
  done
done

# Hints that can't be printed are reported.
try missing '--hints >/dev/full'
[ "$code" = 1 ] || wrong "the loss isn't reported"

exit "$failed"
