// The `airships` command: reads the options, makes one puzzle, and writes out its page, its key
// and its hints.
import cli
import io
import ./edition { Edition }
import ./graded { GradedCount }
import ./hints
import ./names
import ./pages
import ./steps { Level }
import ./towers { TownCount }

// Makes an Uncross the Airship Routes puzzle, as SVG.
data Options {
  towns: Int = 8,  // how many towns (4 to 10)
  seed: u64?,      // the puzzle's number, which is random if it's left out
  grade: Level?,   // make a puzzle of this grade, with 6 towns or more
  label: Text?,    // label the town with this initial too
  out: cli.File?,  // save the puzzle here, in place of printing it
  key: cli.File?,  // save the answer key here
  hints: Bool,     // print the working, in place of the puzzle
}
  // The range isn't on the field, so that even three towns are refused in the name of --grade.
  where grade is none or GradedCount.of(towns) is not none, "--grade needs 6 to 10 towns",
    TownCount.of(towns) is not none, "--towns must be 4 to 10",
    label is none or chosen_town(label, towns) is not none,
    "--label must be the initial of a town in this puzzle"

Options is cli.Cli {
  towns as "-n --towns",
  seed as "-s --seed",
  grade as "-g --grade",
  label as "--label LETTER",
  out as "-o --out FILE",
  key as "-k --key FILE"
}

const random_seeds = 1_000_000  // Few enough digits to copy from a printed page.

fn main() -> u8 {
  options = cli.read<Options>("airships") catch e { return cli.report(e) }
  run(options) catch e {
    return match e {
      cli.Error(wrong) => cli.report(wrong)
      io.Error(failure) => io.report(1, "airships: {failure}")
    }
  }

  0
}

fn run(options: Options) {
  refuse_shared_file(options)
  made = make_edition(options)
  if options.out is not none or not options.hints {
    io.save_or_print(options.out?.path(), add => add(pages.puzzle_page(made.question)))
  }

  if options.key is some(file) {
    // A link that led nowhere before may lead to the puzzle now.
    refuse_shared_file(options)
    io.save_or_print(file.path(), add => add(pages.key_page(made)))
  }

  if options.hints { io.with_stdout(add => add(hints.text(made))) }
}

fn make_edition(options: Options) -> Edition {
  chosen = chosen_town(options.label, options.towns)
  loop {
    seed = options.seed else u64(Random.below(random_seeds))
    if edition.make(seed, options.towns, options.grade, chosen) is some(made) { return made }

    // If no number was asked for, another will do.
    if options.seed is not none {
      fail cli.invalid(
        "airships",
        "--label would make this puzzle easier than its grade: try another town, or another number, which may rename the towns",
      )
    }
  }
}

// Returns none unless the letter is the initial of one of the first `count` towns.
fn chosen_town(letter: Text?, count: Int) -> Size? {
  town = try names.town_of(try letter)
  if town < count { town } else { none }
}

fn refuse_shared_file(options: Options) {
  (out, key) = (options.out?.path(), options.key?.path())
  printed: Path = "/dev/stdout"
  if options.hints {
    refuse_if_one_file(key, out, "the puzzle and the key")
    refuse_if_one_file(out, printed, "the puzzle and the hints")
    refuse_if_one_file(key, printed, "the key and the hints")
  } else {
    refuse_if_one_file(key, out else printed, "the puzzle and the key")
  }
}

// A path is none if that output isn't wanted.
fn refuse_if_one_file(first: Path?, second: Path?, outputs: Literal) {
  if first is some(a) and second is some(b) and is_one_file(a, b) {
    fail cli.invalid("airships", "{outputs} need separate files")
  }
}

fn is_one_file(a: Path, b: Path) -> Bool {
  // Only `is_within` recognizes a file that doesn't exist yet, but it fails on a pipe.
  if io.exists(a) or io.exists(b) { io.is_same_file(a, b) } else { io.is_within(a, b) }
}
