# Notes

## Open questions about the spec
None.

## Rules that must always hold
1. Every tower gets exactly one town, and every town exactly one tower.
2. The key is right: it keeps the printed labels, and none of its routes cross.
3. There's no second answer. Any other way to name the towers breaks a label or crosses two routes.
4. Whether two routes cross is decided exactly, from the whole-number positions that are drawn.
5. No route that I could draw passes confusingly close to a third tower.
6. The puzzle page shows every route and label, and gives away nothing more of the answer. There are
   two exceptions, so a book should use six towns or more. Four towns are kept as a worked example.
   Five give a little away, and can't change because they're in print: guessing from the labels and
   the map's shape alone solved 27% of 2,000, where chance solves 17%.
7. A number, a count of towns and a grade, or none, give the same puzzle, with the same names, in
   every later version. A key made today fits a page that's already printed.
8. A graded puzzle has one answer and exactly its printed grade, so its steps finish it without the
   key.
9. Every hint is true: each step places a town where the key has it, and each failure shown really
   follows.
10. A page made with `--label` shows that town at the key's tower, and is otherwise the puzzle that
    its number always gave. Without `--label`, the option leaves no trace on any page or hint.
11. In Liberation Serif and in DejaVu Serif, every name on either page is at least 2 pixels inside its
    frame's line, and touches no other name, no number and no tower's disc.
12. A page that's pasted into an HTML book changes nothing outside itself. Several pages in one book,
    graded or not, each look as they do alone.

## Other rules
### Puzzles
- "Confusingly close" is less than one square of the map's grid, which is about twice the radius of a
  drawn tower. A "possible route" is the straight line between any two towers, whether or not the
  answer uses it.
- Fewer than four towns are refused, since routes between three towers can't cross.
- An ungraded puzzle has one to three labels, and at most two on six towns or fewer.
- A graded puzzle has six to ten towns, and is made within two seconds. It labels up to half of them,
  rounded up, and favors no initial. No label is spare: without any one, the grade would be harder.
  A puzzle with a second answer needs the key, so it counts as beyond hard.
- Each grade of a number is an unrelated puzzle, and so is the ungraded one. The towns' names are
  chosen afresh for each.
- Every puzzle has a label: a network that needs none is thrown away.
- Routes that only share a tower don't cross.
- Every town has at least two flights.
- Towers are at least three squares apart, and come within two squares of each side of the map.
- A map of six or seven towers has at least one inside the others, eight or nine have two, and ten
  have three.

### A chosen town
- `--label` adds its label to the finished puzzle. The limits on labels, and the rule that none is
  spare, are about the puzzle before that.
- The town is drawn like any labeled one, so names and numbers near it may move to make room. It
  starts placed in the hints, and their `Grade:` line is that of the puzzle with the label.
- The foot ends with the initial, as a capital, after any grade: `· easy · B labeled`. If the town was
  labeled already, nothing changes, not even the foot.
- A label that would change a graded puzzle's grade is refused, like any value that can't be used: the
  exit code is 2, and nothing is written. So the foot's grade is always that of the page. The message
  names `--label`, and warns that another number may rename the towns. With no `--seed`, another
  random number is tried instead, until one suits.

### Steps and grades
- Towers are numbered from 1, top to bottom, then left to right. Labeled towns start placed, and a
  route is drawn once both its towns are placed.
- A *choice* puts an unplaced town at a blank tower without making drawn routes cross. A *step* takes
  all the choices of one unplaced town or one blank tower, and places one. Their count is its width.
- A step of width one is *forced*. A wider one is allowed only if all its choices but one fail. A
  choice fails if making it, and then only forced steps, leaves some town or tower without a choice.
  It's followed only to the first such moment.
- The narrowest allowed step is always taken. In every tie, towns come before towers, each in order.
  If no step is allowed, the first unplaced town is taken from the key.
- The widest step gives the grade: easy for 1, medium for 2 or 3, and hard for more. A puzzle that
  needs the key is beyond hard.

### Pages
- The tangle has the towns around a ring from A on, with at least as many crossings as towns, less
  three.
- Each town has its own initial, which is what the reader writes in a tower.
- A name on a map is centered nearer its own tower than any other, and keeps off the space straight
  above and below other towers. Within that it goes where there's most room, which on the key may be
  over a route.
- Both pages of a graded puzzle have the grade in their foot, and both maps have each tower's number
  beside it: inside the frame, nearest that tower, and clear of towers, names and other numbers. On
  the key, a number may lie over a route. An ungraded puzzle's pages have neither, though its hints
  number the towers in the same way.

### Outputs
- No two of the puzzle, the key and the hints can go to the same file or pipe, whether they're saved
  or printed. If the puzzle's name or the key's is a link to the other, which doesn't exist yet, the
  puzzle is written and the key is then refused. Where a pipe leads can't be seen, so
  `--key f.svg | cat > f.svg` isn't refused.
- `--out` and `--key` replace a file that's already there.
- The puzzle is written first, then the key, and then the hints. If one can't be written, those
  before it stay, and those after it aren't written.
