// Shows that `solves`, which is what the search is proved against, means the same as `is_answer`.
part of rules

pub proof fn solves_means_answer(puzzle: Puzzle, placement: [Int]) {
  claim solves(puzzle, placement) == is_answer(puzzle, placement)

  if solves(puzzle, placement) {
    pigeonhole_in_range(placement, tower => tower, 0, placement.size)
  }

  if is_one_to_one(placement, puzzle.towers.points.size) {
    prove every first in puzzle.routes {
      every second in puzzle.routes {
        (first == second or stay_apart(puzzle, placement, first, second))
          == not cross(puzzle, placement, first, second)
      }
    } by {
      apart_unless_crossing(puzzle, placement, first, second)
    }
  }
}

spec fn cross(puzzle: Puzzle, placement: [Int], first: Route, second: Route) -> Bool {
  points = puzzle.towers.points
  geometry.segments_cross(
    points[placement[first.low]],
    points[placement[first.high]],
    points[placement[second.low]],
    points[placement[second.high]],
  )
}

proof fn apart_unless_crossing(puzzle: Puzzle, placement: [Int], first: Route, second: Route) {
  require is_one_to_one(placement, puzzle.towers.points.size)
  require first.high < placement.size, second.high < placement.size
  claim (first == second or stay_apart(puzzle, placement, first, second))
    == not cross(puzzle, placement, first, second)

  spec points = puzzle.towers.points
  spec (a, b) = (points[placement[first.low]], points[placement[first.high]])
  spec (c, d) = (points[placement[second.low]], points[placement[second.high]])
  if cross(puzzle, placement, first, second) {
    geometry.crossing_segments_meet(a, b, c, d)
  } else if first != second {
    prove every s: Int {
      every t: Int {
        every whole: Int { not clash_at(puzzle, placement, first, second, s, t, whole) }
      }
    } by {
      no_clash(puzzle, placement, first, second, s, t, whole)
    }
  }
}

proof fn no_clash(
  puzzle: Puzzle,
  placement: [Int],
  first: Route,
  second: Route,
  s: Int,
  t: Int,
  whole: Int,
) {
  require is_one_to_one(placement, puzzle.towers.points.size)
  require first.high < placement.size, second.high < placement.size
  require first != second, not cross(puzzle, placement, first, second)
  claim not clash_at(puzzle, placement, first, second, s, t, whole)

  spec points = puzzle.towers.points
  spec (a, b) = (points[placement[first.low]], points[placement[first.high]])
  spec (c, d) = (points[placement[second.low]], points[placement[second.high]])
  if not clash_at(puzzle, placement, first, second, s, t, whole) { return }

  // Routes that share a town are measured from that end.
  if first.low == second.low {
    geometry.clear_segments_part_at_once(a, b, d, s, t, whole)
  } else if first.low == second.high {
    geometry.clear_segments_part_at_once(a, b, c, s, whole - t, whole)
  } else if first.high == second.low {
    geometry.clear_segments_part_at_once(b, a, d, whole - s, t, whole)
  } else if first.high == second.high {
    geometry.clear_segments_part_at_once(b, a, c, whole - s, whole - t, whole)
  } else {
    spec (i, j) = (placement[first.low], placement[first.high])
    spec (k, l) = (placement[second.low], placement[second.high])
    line_is_clear(puzzle.towers, i, j, k)
    line_is_clear(puzzle.towers, i, j, l)
    line_is_clear(puzzle.towers, k, l, i)
    line_is_clear(puzzle.towers, k, l, j)
    geometry.clear_segments_meet_only_by_crossing(a, b, c, d, s, t, whole)
  }
}

proof fn line_is_clear(map: Towers, from: Int, to: Int, third: Int) {
  require 0 <= from < map.points.size, 0 <= to < map.points.size, 0 <= third < map.points.size
  require from != to, third != from, third != to
  claim geometry.keeps_clear(map.points[from], map.points[to], map.points[third])
}
