#!/bin/bash
# Tries every way to say where the puzzle goes with every way to say where the key goes.
set -eu

"$PROGRAM" -n 4 -s 1 --out puzzle.svg --key key.svg

# Each of these sends its page to the file FILE.
puzzle_ways=(
  '--out FILE' '--out ../run/FILE' '--out FILE.link' '--out /dev/fd/3 3>FILE'
  '--out /dev/stdout >FILE' '>FILE' '>>FILE'
)
key_ways=(
  '--key FILE' '--key ../run/FILE' '--key FILE.link' '--key /dev/fd/4 4>FILE'
  '--key /dev/stdout >FILE'
)

# Runs the program in a fresh folder, where the files a and b are `missing` or `empty`.
try() {
  files=$1 arguments=$2 code=0
  rm -rf run
  mkdir run
  ln -s a run/a.link
  ln -s b run/b.link
  if [ "$files" = empty ]; then touch run/a run/b; fi

  # Reading standard error to its end also waits for any command behind a pipe.
  errors=$(cd run && eval '"$PROGRAM" -n 4 -s 1' "$arguments" 2>&1) || code=$?
}

wrong() {
  echo "$1: $arguments, with $files files, gave $code $errors" >&2
  failed=1
}

failed=0

# Pages that are sent to separate places both arrive whole.
for files in missing empty; do
  for puzzle in "${puzzle_ways[@]}" '--out >(cat >FILE)' '> >(cat >FILE)'; do
    for key in "${key_ways[@]}" '--key >(cat >FILE)'; do
      # There's only one standard output.
      if [[ $key == *stdout* && ($puzzle == *stdout* || $puzzle != --out*) ]]; then continue; fi

      try "$files" "${puzzle//FILE/a} ${key//FILE/b}"
      [ "$code" = 0 ] && cmp -s puzzle.svg run/a && cmp -s key.svg run/b || wrong "a page is lost"
    done
  done
done

# Pages that are sent to one place are refused. What's left there is nothing, or just the puzzle.
check_refused() {
  try "$@"
  [ "$code" = 2 ] && [[ $errors == *'need separate files'* ]] || wrong "it isn't refused"
  [ ! -s run/a ] || cmp -s puzzle.svg run/a || wrong "the key is in the puzzle's file"
}

for files in missing empty; do
  for puzzle in "${puzzle_ways[@]}"; do
    for key in "${key_ways[@]}"; do
      check_refused "$files" "${puzzle//FILE/a} ${key//FILE/a}"
    done
  done
done

# Two pages down one pipe wouldn't be an SVG document.
for puzzle in '' '--out /dev/stdout' '--out /dev/fd/3'; do
  for key in '--key /dev/stdout' '--key /dev/fd/3'; do
    check_refused missing "$puzzle $key > >(cat >a) 3>&1"
  done
done

exit "$failed"
