# Notes

## Open questions about the spec
- **How close is "confusingly close"?** Taken as less than one square of the map's grid, which is
  about twice the radius of a drawn tower. "Possible route" is taken as the straight line between
  any two towers, whether or not the answer uses it.
- **How many labels are "a few"?** Taken as one to three, and at most two on six towns or fewer.
- **How few towns?** The spec gives only the most, ten. Fewer than four are refused, since routes
  between three towers can't cross.

## Rules that must always hold
1. Every tower gets exactly one town, and every town exactly one tower.
2. The key is right: it keeps the printed labels, and none of its routes cross.
3. There's no second answer. Any other way to name the towers breaks a label or crosses two routes.
4. Whether two routes cross is decided exactly, from the whole-number positions that are drawn.
5. No route that I could draw passes confusingly close to a third tower.
6. The puzzle page shows every route and label, and gives away nothing more of the answer.
