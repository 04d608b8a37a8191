// Makes a puzzle: builds a network, hands out the towns, and labels towers until one answer is
// left.
import random
import ./network
import ./puzzle { Label, Puzzle, Route }
import ./solver { Solved }
import ./towers { TownCount, are_spaced, reach_each_side }

// Those of the other rules in NOTES.md that are proved. finished.tests tries them all.
spec fn is_well_made(made: Puzzle) -> Bool {
  count = made.towers.points.size
  1 <= made.labels.size <= 3 and (count > 6 or made.labels.size <= 2) and has_good_map(made)
}

pub spec fn has_good_map(made: Puzzle) -> Bool {
  are_spaced(made.towers.points) and reach_each_side(made.towers.points)
}

// The same seed and count always give the same puzzle.
pub fn make(seed: u64, count: TownCount) -> Solved {
  claim result.puzzle.size() == count
  claim is_well_made(result.puzzle)

  var rng = random.new(seed)
  loop {
    if draft(edit rng, count) is some(labeled) {
      return Solved.of(labeled) else panic("the labels exclude every answer but one")
    }
  }
}

// Returns none if this try makes a poor puzzle.
fn draft(edit rng: random.Rng, count: TownCount) -> Puzzle? {
  claim if result is some(made) { made.size() == count and is_well_made(made) }

  (unlabeled, answer) = try draft_unlabeled(edit rng, count)
  rivals = solver.answers(unlabeled).filter(other => other != answer)
  labels = fewest_labels(answer, rivals)
  if not (1 <= labels.size <= max_labels(count)) { return none }

  // allow(slow-guard): there are at most 3 labels to check.
  Puzzle { ..unlabeled, labels }
}

// Returns a puzzle with no labels yet, and the answer that it was built from, or none if its tangle
// has too few crossings.
pub fn draft_unlabeled(edit rng: random.Rng, count: TownCount) -> (Puzzle, List<Int>)? {
  claim if result is some((made, _)) { made.size() == count and has_good_map(made) }

  map = towers.scatter(edit rng, count)
  var answer = List.filled_by(count, tower => Int(tower))
  rng.shuffle(edit answer)
  routes = between_towns(network.untangled(edit rng, map.points), answer)
  if crossings_in_tangle(routes) < count - 3 { return none }

  // allow(slow-guard): there are at most 24 routes to check.
  (Puzzle { towers: map, routes, labels: [] }, answer)
}

fn max_labels(count: TownCount) -> Int {
  if count <= 6 { 2 } else { 3 }
}

// Turns routes between towers into routes between the towns at them. They're sorted, so that their
// order says nothing about the answer.
fn between_towns(routes: [Route], answer: [Int]) -> List<Route> {
  renamed = routes.map(route => {
    (a, b) = (town_at(answer, route.low), town_at(answer, route.high))
    Route { low: min(a, b), high: max(a, b) }
  })

  renamed.sorted_by(route => (route.low, route.high))
}

fn town_at(answer: [Int], tower: Int) -> Size {
  answer.find(tower) else panic("every tower has a town")
}

// The tangle has the towns in order around a ring, where two routes cross if their ends alternate.
fn crossings_in_tangle(routes: [Route]) -> Int {
  routes.sum(a => routes.count(b => a.low < b.low < a.high < b.high))
}

// Returns a smallest set of the answer's labels that every rival disagrees with.
fn fewest_labels(answer: [Int], rivals: [List<Int>]) -> List<Label> {
  var choices: List<List<Label>> = [[]]
  for town, tower in answer {
    choices.append(choices.map(labels => labels + [Label { town, tower }]))
  }

  enough = choices.filter(labels => rivals.all(rival => excludes(labels, rival)))
  enough.min_by(labels => labels.size) else panic("labeling every tower excludes every rival")
}

fn excludes(labels: [Label], rival: [Int]) -> Bool {
  labels.any(label => rival[label.town] != label.tower)
}
