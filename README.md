# Uncross the Airship Routes

This program makes placement puzzles for a puzzle book, and draws them as SVG. A page shows a tangle
of flights between towns, beside a map of mooring towers. Each town has its own initial, and the reader
writes one in each tower, so that every flight can be drawn straight and no two cross. A few towers are
labeled already, which leaves just one answer. The program also draws a key, which has the untangled
network beside the tangle, and writes hints that work the puzzle out a step at a time.

## Making a puzzle

Build the program, and ask it for a medium puzzle of six towns. This saves the puzzle and its key, and
prints the hints.

    $ stet build
    $ tmp/main --towns 6 --seed 7 --grade medium --out puzzle.svg --key key.svg --hints
    No. 7 · 6 towns · 10 flights · medium
    Grade: medium
    A at 3? Then no tower for B.
    A at 4? Then B at 3, no tower for C.
    So A at 2.
    B at 4? Then no tower for C.
    So B at 3.
    C at 4: its only tower.

Open puzzle.svg and key.svg in a browser to see them. In the hints, "A at 3" puts town A at tower 3.

| Option | Meaning |
|-|-|
| `-n`, `--towns N` | 4 to 10 towns, or 8 if it's left out |
| `-s`, `--seed N` | the puzzle's number, which is random if it's left out |
| `-g`, `--grade WORD` | make an `easy`, `medium` or `hard` puzzle, of 6 to 10 towns |
| `--label LETTER` | label the town with this initial too |
| `-o`, `--out FILE` | save the puzzle in place of printing it |
| `-k`, `--key FILE` | save the key too |
| `--hints` | print the working in place of the puzzle. `--out` and `--key` still save their pages |

The first line of the hints is also at the foot of both pages. It has the puzzle's number, its count of
towns, and any grade and added label. Give those again to get the same puzzle, or a key or hints that
you didn't save.

The exit code is 2 for a wrong option or two outputs that would go to one place, and 1 if an output
can't be written.

## Grades

A step looks at all the choices left for one town or one tower, and rules out all but one. An easy
puzzle always has a step with just one choice. A medium one needs a step with two or three, and a hard
one a step with more. NOTES.md has the exact rules.

Without `--grade`, a puzzle has as few labels as will do, so it's often `beyond hard`: the steps run
out, and the hints have to quote the key. Towers are numbered from 1, top to bottom and then left to
right. Only a graded puzzle's maps show those numbers, so on an ungraded one you have to count.

## Labeling a chosen town

If a caption says "Set out from Alder", `--label A` puts Alder on the map, at the tower where the key
has it. It's otherwise the same puzzle. The foot ends with `· A labeled`, and the hints start with that
town placed. If the town is labeled already, nothing changes, not even the foot.

The letter chooses only the initial. Another number or grade may call that town Amber, so take the
caption's name from the finished page.

A graded puzzle always has the grade that's printed on it. So a label that would make a medium or hard
puzzle easier is refused, with exit code 2. Choose another town or number, or leave out `--seed` and
the program tries random numbers until one suits. Another number may rename the towns, as the refusal
warns, so check the caption again. A hard puzzle of six towns has no room for another label, so there
it takes a number that labels that town already.

## Putting puzzles in a book

Use six towns or more, since smaller puzzles give some of their answer away. Four towns are a worked
example, and their labels alone tell the answer. With five, guessing from the labels and the map's
shape alone, without the flights, solved 27% of 2,000 puzzles, where chance solves 17%.

You can paste as many puzzles and keys as you like straight into HTML. A page's styles apply only
inside it. It has no ids, and its classes all begin with `uncross`, so leave those names to it.

The viewer chooses the font. In Liberation Serif and DejaVu Serif, every name is at least 2 pixels
inside its frame, and clear of towers, numbers and other names. Each name has room to reach 5.5 pixels
a letter to either side of its center, up to 28 pixels. In a wider font, names may still touch. The
page asks for Georgia first, which hasn't been measured.

## What is proved

NOTES.md has the rules, and `stet prove` checks the proofs. They're about the puzzle and its steps,
before those are drawn or put into words.

**The key is the only answer.** The search finds every answer to a puzzle, and nothing else. An answer
gives each tower exactly one town, keeps the labels, and has no two routes that meet, except at a town
that they both serve. Whether they meet is decided exactly, in whole numbers, and scaling the map up to
pixels doesn't change it.

**The map has room.** Towers are at least three squares apart. The line between any two keeps a square
from the center of every other, which on the page is the width of a tower's disc.

**The hints are true.** Each places a town where the key has it, and together they place all that
aren't labeled. A step places one choice of its town or tower, and rules out each of the others by
forced steps that reach a dead end. The grade matches the widest step in the hints, and is beyond hard
just when they quote the key. That the hints take the narrowest step, and quote the key only when
there's no step, is only tested. So it isn't proved that a puzzle is as hard as its grade says.

**A chosen town changes nothing else.** `--label` adds one label, at the key's tower, unless the town
has one already. It refuses a town of the puzzle only if that would change the grade that was asked
for. The grade and the town that a foot is written from are true of its puzzle.

**The puzzle page is drawn without the answer.** The code that draws it isn't given the key, and never
runs the search. That doesn't stop a reader from guessing, with four towns or five.

Some rules hold because the program checks each puzzle as it makes it, and it's proved that no puzzle
skips those checks. The search has to find exactly one answer, and every line between towers has to
keep its square of room. The map has to have the towers that were asked for, with some near each side.
Before any `--label`, the count of labels has to be within the limits in NOTES.md. A graded puzzle is
worked out without its key, and again if a label is added, and has to get exactly the grade that was
asked for.

## What is only tested

`stet test --scripts` runs the tests.

**A number gives the puzzle that it always gave.** The tests pin 52 numbers at each size and grade,
with their names and answers, and the hints of 15 puzzles. They also pin the pages of 36 byte for byte,
but those are renewed when the owner asks for a new look.

**The puzzles are good ones.** The tests check that no label is spare, that the network is in one piece
with two flights or more at every town, and that the map has its inland towers and the tangle its
crossings. Over many puzzles, they check that no town has a usual tower, that graded puzzles favor no
initial for labels, and that the grades of a number have different maps and names. The program retries
until it has a good puzzle, and only tests show that it gets there. They allow a graded one two seconds.

**The hints are in the right order and words.** They're compared word for word with those of a slow,
separate model, which also grades the graded puzzles.

**The pages show what they should.** The tests read the SVG back, and with up to eight towns solve
what's drawn by trying every order. At every size they check the key, the labels, the foot, and the
room that routes leave around a tower's legs, and that the puzzle's map shows no more than the labels.
They check that names and numbers are in the clear, by the largest sizes that were measured in DejaVu,
and that every style stays inside its page. No test opens a page in a browser.

**The command does as it's told.** The tests try its options, and send its outputs to files, links,
pipes and standard output.
