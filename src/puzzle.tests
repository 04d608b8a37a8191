// Helpers for any test that has a puzzle.
import ./model
import ./pairs

// A round trip of four towns, for the corners of a square. The towers are in reading order, so 0 is
// opposite 3. Each label is a town and its tower.
pub fn round_trip(labels: [(Int, Int)] = []) -> Puzzle {
  corners = Towers.of(pairs.to_points([(0, 0), (9, 0), (0, 9), (9, 9)]))
    else panic("a square has clear lines")
  pairs.to_puzzle(corners, [(0, 1), (1, 2), (2, 3), (0, 3)], labels)
}

pub fn answers_by_model(shown: Puzzle) -> List<List<Int>> {
  model.every_answer(
    pairs.of_points(shown.towers.points),
    pairs.of_routes(shown.routes),
    pairs.of_labels(shown.labels),
  )
}
