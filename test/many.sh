#!/bin/sh
# The maker retries until it has a good puzzle. This checks that it gets there, at every size and
# for the largest seed, and that the puzzles differ.
set -eu

for towns in 4 5 6 7 8 9 10; do
  for seed in $(seq 0 28) 18446744073709551615; do
    timeout 20 "$PROGRAM" --towns "$towns" --seed "$seed" --out puzzle.svg --key key.svg
    test "$(grep -c "class='uncross-route'" key.svg)" = "$((2 * $(grep -c "class='uncross-route'" puzzle.svg)))"
    grep "class='uncross-route'" key.svg | cksum >> networks
  done
done

test "$(sort -u networks | wc -l)" -eq 210
