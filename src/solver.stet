// Finds every answer to a puzzle, by placing one town at a time and backing up at a dead end.
import ./geometry { Point, segments_cross }
import ./puzzle { Label, Puzzle, Route, breaks_no_rule, solves }

// A puzzle with its one answer. Nothing else can be drawn as a key.
pub type Solved { pub readonly puzzle: Puzzle, pub readonly answer: List<Int> }
  claim solves(@puzzle, @answer)
  claim every other: List<Int> {
    if solves(@puzzle, other) { other == @answer }
  }

// Returns none if the puzzle has no answer, or more than one.
pub fn Solved.of(puzzle: Puzzle) -> Solved? {
  claim if result is some(solved) { solved.puzzle == puzzle }
  claim if result is none {
    every one: List<Int> {
      if solves(puzzle, one) {
        any other: List<Int> { other != one and solves(puzzle, other) }
      }
    }
  }

  found = answers(puzzle)
  answer = try found.first()
  if found.any(other => other != answer) { return none }
  Solved { puzzle, answer }
}

// The same puzzle with one more town labeled. There's no need to search again, as a label that the
// answer keeps can't let in another.
pub fn Solved.with_label(self, town: Size) -> Solved {
  require town < @puzzle.size(), not @puzzle.is_labeled(town)

  labels = @puzzle.labels + [Label { town, tower: @answer[town] }]
  Solved { puzzle: Puzzle { ..@puzzle, labels }, answer: @answer }
}

pub fn answers(puzzle: Puzzle) -> List<List<Int>> {
  claim every placement in result { solves(puzzle, placement) }
  claim every placement: List<Int> {
    if solves(puzzle, placement) { result.has(placement) }
  }

  var placed = List<Int>(), found = List<List<Int>>()
  search(puzzle, edit placed, edit found)
  found
}

// Adds the answers that begin with `placed` to `found`.
fn search(puzzle: Puzzle, edit placed: List<Int>, edit found: List<List<Int>>) {
  proved require placed.size <= puzzle.size() and breaks_no_rule(puzzle, placed)
  proved require every placement in found { solves(puzzle, placement) }
  claim placed == old placed
  claim every placement in found { solves(puzzle, placement) }
  claim every placement: List<Int> {
    if (old found).has(placement) or solves(puzzle, placement) and placed.is_prefix_of(placement) {
      found.has(placement)
    }
  }

  if placed.size == puzzle.size() {
    found.push(placed)
    return
  }

  for tower in 0..puzzle.size() {
    invariant placed == old placed
    invariant every placement: List<Int> {
      if solves(puzzle, placement) and placed.is_prefix_of(placement) {
        placement[placed.size] >= tower or found.has(placement)
      }
    }

    if placed.has(tower) { continue }
    placed.push(tower)
    if last_town_fits(puzzle, placed) { search(puzzle, edit placed, edit found) }
    _ = placed.pop()
  }
}

// Whether the town that was placed last agrees with the labels, and its routes cross no others.
fn last_town_fits(puzzle: Puzzle, placed: [Int]) -> Bool {
  town = placed.size - 1
  points = puzzle.towers.points
  puzzle.labels.all(label => label.town != town or label.tower == placed[town])
    and puzzle.routes.all(added => {
      added.high != town or puzzle.routes.all(other => {
        other.high >= town or not routes_cross(points, placed, added, other)
      })
    })
}

fn routes_cross(points: [Point], placed: [Int], first: Route, second: Route) -> Bool {
  segments_cross(
    points[placed[first.low]],
    points[placed[first.high]],
    points[placed[second.low]],
    points[placed[second.high]],
  )
}
