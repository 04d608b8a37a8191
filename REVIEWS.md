# Reviews

## 2027-01-09, at 260f1bb: no bug found

### What was tried
- A separate checker, written from SPEC.md and NOTES.md, read back the pages of 4,400 puzzles: 200
  numbers at every size and grade, with 0 and 2^64 - 1 among them. In each, the key was the only
  answer, the routes kept clear of third towers, no label was spare, and the grade and hints were the
  checker's own, word for word.
- `--label` with every town of those puzzles, in 33,800 runs. The town was at the key's tower, the
  rest of the puzzle was unchanged, and a label was refused just when it would change the grade.
- 36,000 more random runs with `--label`. None panicked, and the slowest took 0.13 s. The two keys
  with the most crowded names were rendered, and can be read.
- Odd options: empty, repeated, out of range, and letters that aren't ASCII or even UTF-8.
- Odd outputs: hard links, links to missing files, a loop of links, a linked folder, a named pipe, a
  missing folder and a closed standard output. Each was either written whole or reported.

### For the owner to decide
README.md or NOTES.md allows each of these, or the ticket does, so none is counted as a bug.

1. **`--label` often fails on a medium or hard puzzle,** though the ticket says that it works for
   graded ones. `--towns 6 --seed 1 --grade hard --label A` exits with 2, as do C, D and F, which are
   all the unlabeled towns. With six, eight and ten towns, it refused 100%, 54% and 36% of the
   unlabeled towns if hard, and 42%, 13% and 4% if medium. This is the open question in NOTES.md.
2. **`--label A` doesn't always give Alder.** Each initial has four names, and the number and grade
   choose one: `--seed 1 --label A` labels Amber. The refusal above says to try another number, which
   will usually rename the town, so a caption that's already written goes wrong with no warning. Of 200
   runs of `--towns 6 --grade hard --label A`, 63 had Alder.
3. **An ungraded puzzle's hints are hard to use.** They name towers by numbers that aren't on its map,
   and nearly always quote the key: for 191 of the numbers 1 to 200 at the default eight towns, and
   for all 200 at ten.
4. **`--seed 1 --key f.svg | cat > f.svg` loses the puzzle,** and exits with 0. The file is left
   holding the key.
5. **The flights aren't needed with four towns, and five can be guessed a little.** Guessing from the
   labels and the map's shape alone was right in all of 2,000 puzzles of four towns, as README.md
   warns. With five it was right in 27%, where chance gives 17%. With six it was within three points of
   chance.

## 2027-01-09, at 369eb7b: one cosmetic bug

### What was tried
This looked where the review above didn't, so it didn't check the answers, grades or hints again.

- The maps' names on both pages of 66,000 puzzles (numbers 1000 to 3999, at every size and grade),
  measured with Chromium's own letter sizes in two fonts. The worst were rendered. No name on a puzzle
  page met the frame, a tower, a number or another name. Keys are below.
- The same puzzles against each other. No map came twice. A number's ungraded map is sometimes part of
  its next size's (27% from eight towns to nine), but the answers agree no more than by chance.
- 600 random graded puzzles with `--label`, each made again from its foot alone. The pages and hints
  came back byte for byte.
- About 90 more command lines: joined and repeated options, a bad value before a good one, other ways
  to write a number, `-` as a file, long and non-UTF-8 file names, appending, and a save that's cut
  short. Each did as asked or was refused with a message, and a failed save left the old file whole.
- Four runs at once to the same files, and runs that were killed part way. No page was left half
  written.

### Bugs
1. **A name on the key can cut the map's frame.** It's cosmetic, and the name can still be read.
   - Input: `--towns 6 --seed 3763 --key key.svg`, or `--seed 2211 --key key.svg`, opened in Chromium.
   - Right: NOTES.md says that "a name on a map is inside the frame".
   - Seen: Amber in the first, and Ember in the second, starts on the left side of the frame, and
     leaves a gap in its line. That's in Liberation Serif, which the page asks for, where a name is up
     to a pixel over on 135 of the 66,000 keys. With only DejaVu installed, Amber is 7 pixels over,
     and a name is over on 2,330 keys. Georgia, the page's first choice, wasn't at hand to try.
   - A mended key would differ from today's, and the ticket for `--label` has every page stay exactly
     as it is. So the owner may prefer to leave it.

### For the owner to decide
1. **Two names on the key can run together in a wide font.** With only DejaVu installed, the key of
   `--towns 6 --seed 1415 --grade hard` has Ember running into Ashby. There were 38 such pairs on the
   66,000 keys, and none in Liberation Serif. README.md says that the widths are estimates.
2. **A page that's pasted into HTML restyles the text around it.** The book's own `class="caption"`
   turned bold and widely spaced, and `title`, `footer` and `name` changed too. The puzzles themselves
   were drawn rightly, and a page in an `<img>` can't do this.
3. **A puzzle can be left beside another puzzle's key.** Four runs at once of
   `--towns 5 --out p.svg --key k.svg` did that in 65 of 200 tries, and all exited with 0. So can a
   run that's killed between its two saves. Only the numbers on the pages show it.
