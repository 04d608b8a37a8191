import random
import ./model
import ./towers { Towers, scatter }

// Four towers at the corners of a square, in order around it, and a round trip of four towns.
fn round_trip(labels: [(Int, Int)]) -> Puzzle {
  corners = [(0, 0), (9, 0), (9, 9), (0, 9)].map(((x, y)) => Point { x, y })
  Puzzle {
    towers: Towers.of(corners) else panic("a square has clear lines"),
    routes: [(0, 1), (1, 2), (2, 3), (0, 3)].map(((low, high)) => Route { low, high }),
    labels: labels.map(((town, tower)) => Label { town, tower }),
  }
}

test "a round trip can be turned and mirrored, until labels pin it down" {
  expect answers(round_trip([])).size == 8
  expect answers(round_trip([(0, 0)])) == [[0, 1, 2, 3], [0, 3, 2, 1]]
  expect answers(round_trip([(0, 0), (1, 3)])) == [[0, 3, 2, 1]]
}

test "a puzzle is solved only if it has exactly one answer" {
  expect Solved.of(round_trip([(0, 0), (1, 3)]))?.answer == [0, 3, 2, 1]
  expect Solved.of(round_trip([(0, 0), (2, 2)])) is none  // It can still be mirrored.
  expect Solved.of(round_trip([(0, 0), (1, 2)])) is none  // Two routes have to cross.
  expect Solved.of(round_trip([(0, 0), (1, 0)])) is none  // Two towns want one tower.
}

test "one more label leaves the same puzzle, with the same answer" {
  solved = Solved.of(round_trip([(0, 0), (1, 3)])) else panic("two labels pin it down")
  (town, tower) = each((2, 2), (3, 1))
  expect Solved.of(round_trip([(0, 0), (1, 3), (town, tower)])) == solved.with_label(town)
}

test "the search finds just what trying every order finds" {
  var rng = random.new(each(0..40))
  count = each(4..=7)
  map = scatter(edit rng, count)
  var routes = List<(Int, Int)>()
  for high in 0..count {
    for low in 0..high {
      if rng.chance(0.55) { routes.push((low, high)) }
    }
  }

  labels = List.filled_by(rng.below(3), _ => (rng.below(count), rng.below(count)))
  puzzle = Puzzle {
    towers: map,
    routes: routes.map(((low, high)) => Route { low, high }),
    labels: labels.map(((town, tower)) => Label { town, tower }),
  }

  spots = map.points.map(point => (Int(point.x), Int(point.y)))
  expect answers(puzzle) == model.every_answer(spots, routes, labels)
}
