// The start of every puzzle, graded or not: a map, a network on it, and a town for each tower.
import random
import ./network
import ./puzzle { Puzzle, Route }
import ./towers { TownCount, are_spaced, reach_each_side }

// Those of NOTES.md's rules for maps that are proved. finished.tests tries them all.
pub spec fn has_good_map(made: Puzzle) -> Bool {
  are_spaced(made.towers.points) and reach_each_side(made.towers.points)
}

// Returns a puzzle with no labels yet, and the answer that it was built from, or none if its tangle
// has too few crossings.
pub fn unlabeled(edit rng: random.Rng, count: TownCount) -> (Puzzle, List<Int>)? {
  claim if result is some((made, _)) { made.size() == count and has_good_map(made) }

  map = towers.scatter(edit rng, count)
  var answer = List.filled_by(count, tower => Int(tower))
  rng.shuffle(edit answer)
  routes = between_towns(network.untangled(edit rng, map.points), answer)
  if crossings_in_tangle(routes) < count - 3 { return none }

  // allow(slow-guard): there are at most 24 routes to check.
  (Puzzle { towers: map, routes, labels: [] }, answer)
}

// Turns routes between towers into routes between the towns at them. They're sorted, so that their
// order says nothing about the answer.
fn between_towns(routes: [Route], answer: [Int]) -> List<Route> {
  renamed = routes.map(route => {
    (a, b) = (town_at(answer, route.low), town_at(answer, route.high))
    Route { low: min(a, b), high: max(a, b) }
  })

  renamed.sorted_by(route => (route.low, route.high))
}

fn town_at(answer: [Int], tower: Int) -> Size {
  answer.find(tower) else panic("every tower has a town")
}

// The tangle has the towns in order around a ring, where two routes cross if their ends alternate.
fn crossings_in_tangle(routes: [Route]) -> Int {
  routes.sum(a => routes.count(b => a.low < b.low < a.high < b.high))
}
