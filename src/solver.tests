import random
import ./pairs
import ./puzzle { answers_by_model, round_trip }
import ./towers { scatter }

test "a round trip can be turned and mirrored, until labels pin it down" {
  expect answers(round_trip([])).size == 8
  expect answers(round_trip([(0, 0)])) == [[0, 1, 3, 2], [0, 2, 3, 1]]
  expect answers(round_trip([(0, 0), (1, 2)])) == [[0, 2, 3, 1]]
}

test "a puzzle is solved only if it has exactly one answer" {
  expect Solved.of(round_trip([(0, 0), (1, 2)]))?.answer == [0, 2, 3, 1]
  expect Solved.of(round_trip([(0, 0), (2, 3)])) is none  // It can still be mirrored.
  expect Solved.of(round_trip([(0, 0), (1, 3)])) is none  // Two routes have to cross.
  expect Solved.of(round_trip([(0, 0), (1, 0)])) is none  // Two towns want one tower.
}

test "one more label leaves the same puzzle, with the same answer" {
  solved = Solved.of(round_trip([(0, 0), (1, 2)])) else panic("two labels pin it down")
  (town, tower) = each((2, 3), (3, 1))
  expect Solved.of(round_trip([(0, 0), (1, 2), (town, tower)])) == solved.with_label(town)
}

test "the search finds just what trying every order finds" {
  var rng = random.new(each(0..40))
  count = each(4..=7)
  map = scatter(edit rng, count)
  var routes = List<(Int, Int)>()
  for high in 0..count {
    for low in 0..high {
      if rng.chance(0.55) { routes.push((low, high)) }
    }
  }

  labels = List.filled_by(rng.below(3), _ => (rng.below(count), rng.below(count)))
  shown = pairs.to_puzzle(map, routes, labels)
  expect answers(shown) == answers_by_model(shown)
}
