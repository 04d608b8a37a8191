# Uncross the Airship Routes

Makes placement puzzles as SVG. A page shows a tangle of flights between towns, beside a map of
mooring towers. The reader names the towers so that every flight can be drawn straight and no two
cross. A few towers are labeled already, which leaves just the key's answer. The key draws the clean
network beside the tangle.

Use six towns or more for a book, since smaller puzzles are the exceptions to the rule that a page
gives nothing away. Four towns are a worked example, and their labels alone tell the answer. Five give
a little away: guessing from the labels and the map's shape alone, without the flights, solved 27% of
2,000 puzzles, where chance solves 17%. Neither size is ever graded.

## Running it

    stet build
    tmp/main > puzzle.svg
    tmp/main --towns 10 --seed 1 --out puzzle.svg --key key.svg
    tmp/main --seed 7 --grade easy --out puzzle.svg --key key.svg --hints > hints.txt
    tmp/main --seed 7 --grade medium --label C > puzzle.svg

| Option | Meaning |
|-|-|
| `-n`, `--towns N` | 4 to 10 towns, or 8 if it's left out |
| `-s`, `--seed N` | the puzzle's number, which is random if it's left out |
| `-g`, `--grade WORD` | make an `easy`, `medium` or `hard` puzzle, of 6 to 10 towns |
| `--label LETTER` | label the town with this initial too |
| `-o`, `--out FILE` | save the puzzle in place of printing it |
| `-k`, `--key FILE` | save the key too |
| `--hints` | print the working in place of the puzzle. `--out` and `--key` still save their pages |

Each page has its number, its count of towns, and any grade and added label at the foot. Give those
again to get the same puzzle, or a key or hints that you didn't save. The exit code is 2 for a wrong
option or two outputs that would go to one place, and 1 if an output can't be written.

## In a book

A puzzle or a key can be pasted straight into HTML, as many as you like. Its styles apply only inside
it. It has no ids, and its classes all begin with `uncross`, so leave those names to it.

The viewer chooses the font. In Liberation Serif and DejaVu Serif, every name is at least 2 pixels
inside its frame, and clear of towers, numbers and other names. Each name has room to reach 5.5 pixels
a letter to either side of its center, up to 28 pixels. In a wider font, names may still touch. The
page asks for Georgia first, which hasn't been measured.

## Grades and hints

A step looks at all the choices left for one town or one tower, and rules out all but one. An easy
puzzle always has a step with just one choice. A medium one needs a step with two or three, and a hard
one a step with more. NOTES.md has the exact rules. A graded puzzle labels up to half its towns,
rounded up, and its maps number the towers.

An ungraded puzzle has one to three labels, as few as will do, so it's often `beyond hard`: the steps
run out, and the hints have to quote the key. Its maps have no numbers, so count the towers from top
to bottom, then left to right.

    $ tmp/main --towns 5 --seed 1 --hints
    No. 1 · 5 towns · 8 flights
    Grade: medium
    D at 4? Then C at 2, no tower for E.
    D at 5? Then E at 2, no tower for C.
    So D at 2.
    C at 5? Then no tower for E.
    So C at 4.
    E at 5: its only tower.

## A chosen town

If a caption says "Set out from Alder", `--label A` puts Alder on the map, at the tower where the key
has it. It's otherwise the same puzzle, so it may have one label over the limits above. The foot ends
with `· A labeled`, and the hints start with that town placed. If the town is labeled already,
nothing changes.

The letter chooses only the initial. Another number or grade may call that town Amber, so take the
caption's name from the finished page.

A graded puzzle always has the grade that's printed on it. So a label that would make a medium or hard
puzzle easier is refused, with exit code 2. Choose another town or number, or leave out `--seed` and
the program finds a number that suits. Another number may rename the towns, so check the caption
again. A hard puzzle of six towns has no room for another label, so there it takes a number that labels
that town already.

## How sure it is

The rules are in NOTES.md. src/rules.stet states the first five as the proofs use them, and
src/board.stet and src/steps.stet end with the terms for choices and hints.

The proofs are about the puzzle and its steps, before they're drawn or put into words. Reading the
options and passing them on, naming the towns, drawing the pages and wording the hints are only tested.

**Proved**
- The search finds every answer to a puzzle, and nothing else. An answer gives each tower exactly
  one town, keeps the labels, and has no two routes that cross, touch or overlap, except at a town
  that they both serve.
- Crossings are decided exactly, in whole numbers. Two routes count as crossing just when they meet
  away from a town that they share.
- The line between any two towers is at least one grid square from every other tower, all along its
  length.
- Towers are at least three squares apart.
- Scaling the grid up to pixels changes nothing about which routes meet, and keeps a route a tower's
  width from the center of any third tower. That's the width of its disc: room for its legs and for
  the thickness of a line is only tested.
- The code that draws the puzzle page isn't given the answer, and never runs the search. That
  doesn't stop a reader from guessing: with four towns, the labels alone tell the answer, and with
  five a guess beats chance.
- Every hint places a town where the key has it, and together they place all that aren't labeled.
- Each step covers every choice of its town or tower: it places one, and rules out the others. A choice
  is ruled out only by forced steps that leave some town or tower with no choice.
- The grade matches the hints. It's beyond hard just when they quote the key. Otherwise it's easy if
  no step rules out a choice, hard if some step rules out three or more, and medium in between. That
  the hints take the narrowest step, and quote the key only when there's no step, is only tested. So
  it isn't proved that a puzzle is as hard as its grade says.
- `--label` puts its town at the key's tower. The towers, flights, other labels and answer don't
  change, and there's still no second answer. If no town is chosen, or it's labeled already, the
  puzzle doesn't change at all.
- `--label` refuses a town of the puzzle only if it would change the grade that was asked for.
- A grade passed on for a page's foot is that puzzle's grade, and a town passed on as labeled is
  labeled.

**Checked on every run.** It's proved that no puzzle is made without passing these checks.
- Before any `--label`, the search has to find exactly one answer. That is the key.
- The line between every two towers, used or not, has to keep one square from every other tower.
- The puzzle has to have as many towns as were asked for, and towers near each side of the map.
- Before any `--label`, it has to have at least one label. An ungraded puzzle may have up to three, or
  two on six towns or fewer. A graded one may label up to half its towns, rounded up.
- A graded puzzle is worked out without its key, and has to get exactly the grade that was asked for.
  It's graded again if a label is added.

**Only tested**
- That a number gives the puzzle that it always gave. 52 numbers are pinned at each size and grade,
  with their names and answers, and so are the hints of 15 graded puzzles. The pages of those 15 and
  of 21 ungraded ones are pinned byte for byte, but are renewed when the owner asks for a new look.
- The order of the steps, their ties and their wording. Hints are compared word for word with a slow,
  separate model, which also grades the graded puzzles, and finds that none has a spare label.
- That no town has a usual tower, over 40 ungraded puzzles of each size and 1,000 of four towns. Over
  300 of each grade with six towns and with nine, that's tested too, and that no initial is favored
  for labels.
- That the grades of a number have different maps and names.
- The drawing. Tests read the SVG back, and with up to eight towns solve what's drawn by trying every
  order. At every size they measure the clearance, and check that the key is uncrossed, that just the
  given towers are filled, that the puzzle's map shows no more than the labels, and that the foot is
  right.
- That every name and number is inside its frame, nearest its own tower, and clear of towers, names and
  numbers, on pages and on crowded maps. That a tower has room for both, wherever its neighbors put
  theirs. The tests don't render them, but use the largest sizes that were measured in DejaVu.
- That a page keeps its styles to itself. Tests read its selectors, classes and elements, but don't
  open it in a browser.
- That no fewer labels would do for an ungraded puzzle. That the network is in one piece, every town
  has two flights, the map has its inland towers, and the tangle has its crossings. The maker retries
  for the last two, but no proof says so.
- That the maker, which retries until it has a good puzzle, gets there, and passes the checks above.
  Ten towns take about 40 ms. A script gives graded puzzles two seconds each, and the slowest of
  30,000 took under 0.1 s.
- The options and the saving of files, with the outputs sent to names, links, pipes and standard
  output.
