# Notes

## Open questions about the spec
- **Should four towns be offered?** Those puzzles can be answered without looking at the flights. The
  given towers are always A and B, with D opposite A, or A and C, with B opposite A. That's against
  rule 6, but mending it would change printed puzzles, against rule 7, so it's left. The alternatives
  are to start at five towns, or to make new four-town puzzles under new numbers.
- **May a name on the key lie over a route?** Taken as yes, where its tower is hemmed in. That's about
  one key in 40, or one in 14 with ten towns. The alternative is to leave such a name out, as the
  initial is in the tower.
- **How close is "confusingly close"?** Taken as less than one square of the map's grid, which is
  about twice the radius of a drawn tower. "Possible route" is taken as the straight line between
  any two towers, whether or not the answer uses it.
- **How many labels are "a few"?** Taken as one to three, and at most two on six towns or fewer.
- **How few towns?** The spec gives only the most, ten. Fewer than four are refused, since routes
  between three towers can't cross.

## Rules that must always hold
1. Every tower gets exactly one town, and every town exactly one tower.
2. The key is right: it keeps the printed labels, and none of its routes cross.
3. There's no second answer. Any other way to name the towers breaks a label or crosses two routes.
4. Whether two routes cross is decided exactly, from the whole-number positions that are drawn.
5. No route that I could draw passes confusingly close to a third tower.
6. The puzzle page shows every route and label, and gives away nothing more of the answer.
7. A number and a count of towns give the same puzzle, with the same names, in every later version.
   A key made today fits a page that's already printed.

## Other rules
- Every puzzle has a label: a network that fits its map in only one way without any is thrown away.
- Routes that only share a tower don't cross.
- Every town has at least two flights.
- Towers are at least three squares apart, and come within two squares of each side of the map.
- A map of six or seven towers has at least one inside the others, eight or nine have two, and ten
  have three.
- The tangle has the towns around a ring from A on, with at least as many crossings as towns, less
  three.
- Each town has its own initial, which is what the reader writes in a tower.
- A name on a map is inside the frame, and centered nearer its own tower than any other. Within that
  it goes where there's most room, which on the key may be over a route.
- The key can't go to the same file or pipe as the puzzle, whether that's saved or printed. If one
  name is a link to the other, which doesn't exist yet, the puzzle is written and the key is then
  refused. Where a pipe leads can't be seen, so `--key f.svg | cat > f.svg` isn't refused.
- `--out` and `--key` replace a file that's already there.
- The puzzle is written before the key, and stays if the key can't be saved.
