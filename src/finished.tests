// Holds finished puzzles to the rules in NOTES.md. The numbers here come from there, and the
// measuring from the model, so that loosening the makers can't loosen these too.
import ./graded { GradedCount }
import ./model
import ./pairs
import ./puzzle { Puzzle }
import ./solver
import ./steps { Level }
import ./towers { TownCount }
import ./ungraded

table fewest_inland(count: Int) -> Int {
  4 or 5 => 0
  6 or 7 => 1
  8 or 9 => 2
  else   => 3
}

fn check_map(made: Puzzle) {
  spots = pairs.of_points(made.towers.points)
  for i, (x, y) in spots {
    expect spots[..i].all(other => (other.0 - x).pow(2) + (other.1 - y).pow(2) >= 3 * 3)
  }

  // The map runs from 0 to 18 each way.
  expect spots.any(((x, _)) => x <= 2) and spots.any(((x, _)) => x >= 16)
  expect spots.any(((_, y)) => y <= 2) and spots.any(((_, y)) => y >= 16)
  expect spots.count(spot => model.is_inland(spots, spot)) >= fewest_inland(spots.size)
}

fn check_flights(made: Puzzle) {
  count = made.size()
  flights = pairs.of_routes(made.routes)
  expect Set.of(flights).size == flights.size
  expect model.is_in_one_piece(flights, count)
  for town in 0..count {
    expect flights.count(((a, b)) => a == town or b == town) >= 2
  }

  // Towns in order along a parabola have the same crossings as they do around a ring.
  ring = List.filled_by(count, town => (Int(town), Int(town) * town))
  expect model.crossings(ring, flights) >= count - 3
}

// Tries every smaller set of towns as the labeled ones, and the empty set too.
fn check_labels(made: Puzzle, answer: [Int]) {
  expect 1 <= made.labels.size <= if made.size() <= 6 { 2 } else { 3 }

  rivals = solver.answers(Puzzle { ..made, labels: [] }).filter(other => other != answer)
  for set in 0..1 << made.size() {
    labeled =
      List.filled_by(made.size(), town => Int(town)).filter(town => ((set >> town) & 1) == 1)
    if labeled.size >= made.labels.size { continue }
    expect rivals.any(rival => labeled.all(town => rival[town] == answer[town]))
  }
}

fn check_puzzle(seed: u64, count: TownCount) {
  solved = ungraded.make(seed, count)
  check_map(solved.puzzle)
  check_flights(solved.puzzle)
  check_labels(solved.puzzle, solved.answer)
}

test "the first puzzles of each size keep the rules for maps, flights and labels" {
  set_time_limit(120s)
  check_puzzle(u64(each(0..40)), each(4..=10))
}

test "so does a puzzle with any number" (seed: u64, count: TownCount) {
  set_time_limit(120s)
  check_puzzle(seed, count)
}

test "a graded puzzle keeps the same rules for maps and flights" (
  seed: u64,
  count: GradedCount,
  level: Level,
) {
  set_time_limit(120s)
  made = graded.make(seed, count, level).puzzle
  check_map(made)
  check_flights(made)
}
