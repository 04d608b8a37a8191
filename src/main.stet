// The `airships` command: reads the options, makes one puzzle, and prints or saves it.
import cli
import io
import ./maker
import ./pages
import ./towers { TownCount }

// Makes an Uncross the Airship Routes puzzle, as SVG.
data Options {
  towns: TownCount = 8,  // how many towns
  seed: u64?,            // the puzzle's number, which is random if it's left out
  out: cli.File?,        // save the puzzle here, in place of printing it
}

Options is cli.Cli {
  towns as "-n --towns", seed as "-s --seed", out as "-o --out FILE"
}

const random_seeds = 1_000_000  // Few enough digits to copy from a printed page.

fn main() -> u8 {
  options = cli.read<Options>("airships") catch e { return cli.report(e) }
  seed = options.seed else u64(Random.below(random_seeds))
  solved = maker.make(seed, options.towns)
  io.save_or_print(
    options.out?.path(),
    add => add(pages.puzzle_page(solved.puzzle, seed)),
  ) catch e {
    return io.report(1, "airships: {e}")
  }

  0
}
