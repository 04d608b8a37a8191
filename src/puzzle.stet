// What the reader is shown, and what counts as an answer.
//
// Towns and towers are both numbered from 0. A placement is a list that has each town's tower, so
// `placement[town]` is an index into the towers. A shorter list places just the first few towns.
import ./geometry { Point, segments_cross }
import ./towers { Towers }

// Joins two towns.
pub data Route { low: Size, high: Size } where low < high

// Returns none if the route doesn't serve this town.
pub fn Route.other_end(self, town: Size) -> Size? {
  if @low == town { @high } else if @high == town { @low } else { none }
}

// Says that a town is at a tower.
pub data Label { town: Size, tower: Size }

// There are as many towns as towers.
pub data Puzzle { towers: Towers, routes: List<Route>, labels: List<Label> }
  where every route in routes { route.high < towers.points.size },
    every label in labels {
      label.town < towers.points.size and label.tower < towers.points.size
    }

pub fn Puzzle.size(self) -> Size { @towers.points.size }

pub fn Puzzle.is_labeled(self, town: Size) -> Bool { @labels.any(label => label.town == town) }

// Whether this is an answer to the puzzle.
pub spec fn solves(puzzle: Puzzle, placement: [Int]) -> Bool {
  placement.size == puzzle.size() and breaks_no_rule(puzzle, placement)
}

// Whether the towns that are placed so far have a tower each to themselves, agree with the labels,
// and have no crossing among the routes between them.
pub spec fn breaks_no_rule(puzzle: Puzzle, placement: [Int]) -> Bool {
  (every tower in placement { 0 <= tower < puzzle.size() })
    and (every a in 0..placement.size {
      every b in 0..a { placement[a] != placement[b] }
    })
    and (every label in puzzle.labels {
      if label.town < placement.size { placement[label.town] == label.tower }
    })
    and (every first in puzzle.routes {
      every second in puzzle.routes {
        if first.high < placement.size and second.high < placement.size {
          not segments_cross(
            puzzle.towers.points[placement[first.low]],
            puzzle.towers.points[placement[first.high]],
            puzzle.towers.points[placement[second.low]],
            puzzle.towers.points[placement[second.high]],
          )
        }
      }
    })
}
