// Chooses the streams of random numbers that a puzzle's number stands for. Each use has its own, so
// a number's grades are unrelated, and choosing the names doesn't change a puzzle.
//
// Printed puzzles depend on every index here, and on the order in which each stream is then used.
// Changing either would break rule 7, and fail printed.tests.
import random
import ./steps { Level }

pub fn for_ungraded(seed: u64) -> random.Rng { random.stream(seed, 0) }

pub fn for_graded(seed: u64, count: Int, level: Level) -> random.Rng {
  random.stream(seed, graded_base(level) + count)
}

pub fn for_names(seed: u64, level: Level?) -> random.Rng { random.stream(seed, names_index(level)) }

table graded_base(level: Level) -> Int {
  :easy   => 100
  :medium => 200
  :hard   => 300
}

table names_index(level: Level?) -> Int {
  none    => 1
  :easy   => 2
  :medium => 3
  :hard   => 4
}
