// The `airships` command: reads the options, makes one puzzle, prints or saves it, and saves its
// key.
import cli
import io
import ./maker
import ./pages
import ./towers { TownCount }

// Makes an Uncross the Airship Routes puzzle, as SVG.
data Options {
  towns: TownCount = 8,  // how many towns
  seed: u64?,            // the puzzle's number, which is random if it's left out
  out: cli.File?,        // save the puzzle here, in place of printing it
  key: cli.File?,        // save the answer key here
}

Options is cli.Cli {
  towns as "-n --towns", seed as "-s --seed", out as "-o --out FILE", key as "-k --key FILE"
}

const random_seeds = 1_000_000  // Few enough digits to copy from a printed page.

fn main() -> u8 {
  options = cli.read<Options>("airships") catch e { return cli.report(e) }
  run(options) catch e {
    return match e {
      cli.Error(wrong) => cli.report(wrong)
      io.Error(failure) => io.report(1, "airships: {failure}")
    }
  }

  0
}

fn run(options: Options) {
  refuse_shared_file(options)
  seed = options.seed else u64(Random.below(random_seeds))
  solved = maker.make(seed, options.towns)
  io.save_or_print(options.out?.path(), add => add(pages.puzzle_page(solved.puzzle, seed)))
  if options.key is some(file) {
    // A link that led nowhere before may lead to the puzzle now.
    refuse_shared_file(options)
    io.save_or_print(file.path(), add => add(pages.key_page(solved, seed)))
  }
}

fn refuse_shared_file(options: Options) {
  out: Path = options.out?.path() else "/dev/stdout"
  if options.key is some(key) and is_one_file(key.path(), out) {
    fail cli.invalid("airships", "the puzzle and the key need separate files")
  }
}

fn is_one_file(key: Path, out: Path) -> Bool {
  // Only `is_within` recognizes a file that doesn't exist yet, but it fails on a pipe.
  if io.exists(key) or io.exists(out) { io.is_same_file(key, out) } else { io.is_within(key, out) }
}
