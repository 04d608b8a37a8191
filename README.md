# Uncross the Airship Routes

Makes placement puzzles as SVG. A page shows a tangle of flights between towns, beside a map of
mooring towers. The reader names the towers so that every flight can be drawn straight and no two
cross. One to three towers are labeled already, as few as will leave just the key's answer. The key
draws the clean network beside the tangle.

## Running it

    stet build
    tmp/main > puzzle.svg
    tmp/main --towns 10 --seed 1 --out puzzle.svg --key key.svg

| Option | Meaning |
|-|-|
| `-n`, `--towns N` | 4 to 10 towns, or 8 if it's left out |
| `-s`, `--seed N` | the puzzle's number, which is random if it's left out |
| `-o`, `--out FILE` | save the puzzle in place of printing it |
| `-k`, `--key FILE` | save the key too |

Each page has its number and its count of towns at the foot. Give those two again to get the same
puzzle, or a key that you didn't save. The exit code is 2 for a wrong option or a key that would go
where the puzzle does, and 1 if a page can't be written.

## How sure it is

The rules are in NOTES.md. src/rules.stet states the first five as the proofs use them.

**Proved**
- The search finds every answer to a puzzle, and nothing else. An answer gives each tower exactly
  one town, keeps the labels, and has no two routes that cross, touch or overlap, except at a town
  that they both serve.
- The crossing test, which uses only whole numbers, is right. Routes that it says cross do meet
  between their ends, and on a map that passes the clearance test, no others meet away from a town
  that they share.
- On such a map, the line between any two towers is at least one grid square from every other tower,
  all along its length.
- Towers are at least three squares apart.
- Turning grid positions into pixels changes nothing about which routes meet, and leaves a route two
  radii of a tower's disc from any third tower's center. The proof stops at those numbers: that the
  SVG uses them, and the towers' legs and the widths of lines, are only tested.
- The code that draws the puzzle page isn't given the answer, and never runs the search. That
  doesn't stop a reader from guessing: with four towns, the labels alone tell the answer (NOTES.md).

**Checked on every run,** where it's proved that no puzzle gets past without it
- The search is run on the finished puzzle, and has to find exactly one answer. That is the key.
- The line between every two towers, used or not, has to pass the clearance test for every other.
- The puzzle has to have as many towns as were asked for, towers near each side of the map, and one
  to three labels, or at most two on six towns or fewer.

**Only tested**
- That a number gives the puzzle that it always gave. 52 numbers are pinned at each size, with their
  names and answers.
- That no town has a usual tower, over 40 puzzles of each size and 1,000 of four towns.
- The drawing. Tests read the SVG back, and with up to eight towns solve what's drawn by trying every
  order. At every size they measure the clearance, and check that the key is uncrossed, that just the
  given towers are filled, that the puzzle's map shows no more than the labels, and that the foot is
  right.
- That a name on a map is inside the frame and nearest its own tower, on pages and on crowded maps.
  The tests don't render it, so a name's width is an estimate.
- That no fewer labels would do, the network is in one piece, every town has two flights, the map
  has its inland towers, and the tangle has its crossings. The maker retries for the last two, but no
  proof says so.
- That the maker, which retries until it has a good puzzle, gets there, and passes the checks above.
  Ten towns take about 40 ms.
- The options and the saving of files, with the pages sent to names, links, pipes and standard output.
