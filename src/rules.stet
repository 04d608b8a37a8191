// The rules of NOTES.md in a reader's terms, and proofs that every puzzle with a key keeps them.
// They speak only of the spots that a route passes through, and use none of the program's tests for
// crossing or clearance, so a slip in one of those can't make a rule say less.
part rules_proofs

import ./geometry { meet_at, spot }
import ./puzzle { Puzzle, Route, solves }
import ./solver { Solved }
import ./towers { Towers }

// Whether a reader who has drawn all the routes would accept this placement.
pub spec fn is_answer(puzzle: Puzzle, placement: [Int]) -> Bool {
  is_one_to_one(placement, puzzle.towers.points.size)
    and (every label in puzzle.labels { placement[label.town] == label.tower })
    and (every first in puzzle.routes {
      every second in puzzle.routes {
        first == second or stay_apart(puzzle, placement, first, second)
      }
    })
}

// Each town has one tower, no two have the same one, and no tower is left over.
spec fn is_one_to_one(placement: [Int], count: Int) -> Bool {
  placement.size == count
    and (every tower in placement { 0 <= tower < count })
    and (every a in 0..count {
      every b in 0..a { placement[a] != placement[b] }
    })
    and (every tower in 0..count { placement.has(tower) })
}

// Whether two routes have no spot in common, except for a town that they both serve.
spec fn stay_apart(puzzle: Puzzle, placement: [Int], first: Route, second: Route) -> Bool {
  every s: Int {
    every t: Int {
      every whole: Int { not clash_at(puzzle, placement, first, second, s, t, whole) }
    }
  }
}

// Whether `s / whole` of the way along the first route is `t / whole` of the way along the second,
// and isn't a town on both.
spec fn clash_at(
  puzzle: Puzzle,
  placement: [Int],
  first: Route,
  second: Route,
  s: Int,
  t: Int,
  whole: Int,
) -> Bool {
  points = puzzle.towers.points
  (a, b) = (points[placement[first.low]], points[placement[first.high]])
  (c, d) = (points[placement[second.low]], points[placement[second.high]])
  whole > 0
    and 0 <= s <= whole
    and 0 <= t <= whole
    and meet_at(a, b, c, d, s, t, whole)
    and not (s == 0 and serves(second, first.low) or s == whole and serves(second, first.high))
}

spec fn serves(route: Route, town: Int) -> Bool { route.low == town or route.high == town }

// Rules 1 to 4: the key is an answer, and nothing else is.
pub proof fn key_is_the_only_answer(solved: Solved, placement: [Int]) {
  claim is_answer(solved.puzzle, placement) == (placement == solved.answer)

  solves_means_answer(solved.puzzle, placement)
}

// Rule 5: every spot on the line between two towers is at least one square from any third.
pub proof fn no_route_grazes_a_tower(
  map: Towers,
  from: Size,
  to: Size,
  third: Size,
  part: Int,
  whole: Int,
) {
  require from < map.points.size, to < map.points.size, third < map.points.size
  require from != to, third != from, third != to, 0 <= part <= whole

  spec (a, b, tower) = (map.points[from], map.points[to], map.points[third])
  spec dx = spot(a.x, b.x, part, whole) - tower.x * whole
  spec dy = spot(a.y, b.y, part, whole) - tower.y * whole
  claim dx * dx + dy * dy >= whole * whole

  geometry.clear_at_every_spot(a, b, tower, part, whole)
}
