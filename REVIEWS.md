# Reviews

## 2027-01-09, at 260f1bb: no bug found

### What was tried
- A separate checker, written from SPEC.md and NOTES.md, read back the pages of 4,400 puzzles: 200
  numbers at every size and grade, with 0 and 2^64 - 1 among them. In each, the key was the only
  answer, the routes kept clear of third towers, no label was spare, and the grade and hints were the
  checker's own, word for word.
- `--label` with every town of those puzzles, in 33,800 runs. The town was at the key's tower, the
  rest of the puzzle was unchanged, and a label was refused just when it would change the grade.
- 36,000 more random runs with `--label`. None panicked, and the slowest took 0.13 s. The two keys
  with the most crowded names were rendered, and can be read.
- Odd options: empty, repeated, out of range, and letters that aren't ASCII or even UTF-8.
- Odd outputs: hard links, links to missing files, a loop of links, a linked folder, a named pipe, a
  missing folder and a closed standard output. Each was either written whole or reported.

### For the owner to decide
README.md or NOTES.md allows each of these, or the ticket does, so none is counted as a bug.

1. **`--label` often fails on a medium or hard puzzle,** though the ticket says that it works for
   graded ones. `--towns 6 --seed 1 --grade hard --label A` exits with 2, as do C, D and F, which are
   all the unlabeled towns. With six, eight and ten towns, it refused 100%, 54% and 36% of the
   unlabeled towns if hard, and 42%, 13% and 4% if medium. This is the open question in NOTES.md.
2. **`--label A` doesn't always give Alder.** Each initial has four names, and the number and grade
   choose one: `--seed 1 --label A` labels Amber. The refusal above says to try another number, which
   will usually rename the town, so a caption that's already written goes wrong with no warning. Of 200
   runs of `--towns 6 --grade hard --label A`, 63 had Alder.
3. **An ungraded puzzle's hints are hard to use.** They name towers by numbers that aren't on its map,
   and nearly always quote the key: for 191 of the numbers 1 to 200 at the default eight towns, and
   for all 200 at ten.
4. **`--seed 1 --key f.svg | cat > f.svg` loses the puzzle,** and exits with 0. The file is left
   holding the key.
5. **The flights aren't needed with four towns, and five can be guessed a little.** Guessing from the
   labels and the map's shape alone was right in all of 2,000 puzzles of four towns, as README.md
   warns. With five it was right in 27%, where chance gives 17%. With six it was within three points of
   chance.
