# Uncross the Airship Routes

Makes placement puzzles as SVG. A page shows a tangle of flights between towns, beside a map of
mooring towers. The reader names the towers so that every flight can be drawn straight and no two
cross. One to three towers are labeled already, as few as will leave just one answer. The key draws
the clean network beside the tangle.

## Running it

    stet build
    tmp/main > puzzle.svg
    tmp/main --towns 10 --seed 1 --out puzzle.svg --key key.svg

| Option | Meaning |
|-|-|
| `-n`, `--towns N` | 4 to 10 towns, or 8 if it's left out |
| `-s`, `--seed N` | the puzzle's number, which is random if it's left out |
| `-o`, `--out FILE` | save the puzzle in place of printing it |
| `-k`, `--key FILE` | save the key too |

Each page has its number and its count of towns at the foot. Give those two again to get the same
puzzle, or a key that you didn't save. The exit code is 2 for a wrong option, and 1 if a page can't
be written.

## How sure it is

**Proved**
- The search finds every answer to a puzzle, and nothing else. An answer gives each tower exactly
  one town, keeps the labels, and has no routes that cross.
- The crossing test, which uses only whole numbers, is right. Routes that it says cross do meet
  between their ends, and it misses none that meet there at an angle.
- A route that passes the clearance test is at least one grid square from the tower all along its
  length.

**Checked on every run,** where it's proved that no puzzle gets past without it
- The search is run on the finished puzzle, and has to find exactly one answer. That is the key.
- The line between every two towers, used or not, has to pass the clearance test for every other.
- The puzzle has to have as many towns as were asked for, and one to three labels.

**Only tested**
- The drawing. Tests read the SVG back, solve what's drawn by trying every order, and check that the
  key is uncrossed and that the puzzle page shows no more than the labels.
- That every label is needed, the network is in one piece, and the tangle has crossings.
- That the maker, which retries until it has a good puzzle, gets there. Ten towns take about 40 ms.
- The options and the saving of files.
