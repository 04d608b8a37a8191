# Notes

## Rules that must always hold
1. Every tower gets exactly one town, and every town exactly one tower.
2. The key is right: it keeps the printed labels, and none of its routes cross.
3. There's no second answer. Any other way to name the towers breaks a label or crosses two routes.
4. Whether two routes cross is decided exactly, from the whole-number positions that are drawn. Routes
   that only share a tower don't cross.
5. The straight line between any two towers, whether or not the answer uses it, keeps at least one
   square of the map's grid from every other tower. That's about twice the radius of a drawn tower.
6. The puzzle page shows every route and label, and gives away nothing more of the answer. The only
   exceptions are those that README.md warns of: four towns, which are kept as a worked example, and
   five, which can't change because they're in print.
7. A number, a count of towns and a grade, or none, give the same puzzle, with the same names, in
   every later version. A key made today fits a page that's already printed.
8. A graded puzzle has exactly its printed grade, with any added label, so its steps finish it without
   the key.
9. Every hint is true: each step places a town where the key has it, and each failure shown really
   follows.
10. A page made with `--label` shows that town at the key's tower, and is otherwise the puzzle that
    its number always gave.
11. In Liberation Serif and in DejaVu Serif, every name on either page is at least 2 pixels inside its
    frame's line, and touches no other name, no number and no tower's disc.
12. A page that's pasted into an HTML book changes nothing outside itself. Several pages in one book,
    graded or not, each look as they do alone.

## Other rules
### Puzzles
- Towers are at least three squares apart, and come within two squares of each side of the map.
- A map of six or seven towers has at least one inside the others, eight or nine have two, and ten
  have three.
- The network is in one piece, and every town has at least two flights.
- Each grade of a number is an unrelated puzzle, and so is the ungraded one. The towns' names are
  chosen afresh for each.
- A graded puzzle is made within two seconds.

### Labels
These are about a puzzle before `--label` adds to it.
- Every puzzle has a label: a network that needs none is thrown away.
- An ungraded puzzle has as few labels as will do. That's at most three, or two on six towns or fewer.
- A graded puzzle labels up to half its towns, rounded up, and favors no initial. No label is spare:
  without any one, the grade would be harder.

### Steps and grades
- Labeled towns start placed, and a route is drawn once both its towns are placed.
- A *choice* puts an unplaced town at a blank tower without making drawn routes cross. A *step* takes
  all the choices of one unplaced town or one blank tower, and places one. Their count is its width.
- A step of width one is *forced*. A wider one is allowed only if all its choices but one fail. A
  choice fails if making it, and then only forced steps, leaves some town or tower without a choice.
  It's followed only to the first such moment.
- The narrowest allowed step is always taken. In every tie, towns come before towers, each in order.
  If no step is allowed, the first unplaced town is taken from the key.
- The widest step gives the grade: easy for 1, medium for 2 or 3, and hard for more. A puzzle that
  needs the key is beyond hard, as one with a second answer always does.
- The hints' `Grade:` line is that of the puzzle with any added label.

### Pages
- The tangle has the towns around a ring from A on, with at least as many crossings as towns, less
  three.
- A name on a map is centered nearer its own tower than any other, and keeps off the space straight
  above and below other towers. Within that it goes where there's most room.
- Both maps of a graded puzzle have each tower's number beside it: inside the frame, nearest that
  tower, and clear of towers and other numbers.
- On the key, a name or a number may lie over a route.
- A town that `--label` adds is drawn like any labeled one, so names and numbers near it may move to
  make room. The foot has its initial as a capital, after any grade: `· easy · B labeled`.

### Outputs
- Nothing is written if an option's value is refused. The message names the option.
- No two of the puzzle, the key and the hints can go to the same file or pipe, whether they're saved
  or printed. If the puzzle's name or the key's is a link to the other, which doesn't exist yet, the
  puzzle is written and the key is then refused. Where a pipe leads can't be seen, so
  `--key f.svg | cat > f.svg` isn't refused.
- `--out` and `--key` replace a file that's already there.
- The puzzle is written first, then the key, and then the hints. If one can't be written, those
  before it stay, and those after it aren't written.
