// A puzzle that's partly solved: which choices are left, and where one of them leads.
//
// `placed` lists the towns that are placed so far, each with its tower, beginning with the labels.
part board_proofs

import ./geometry { Point, segments_cross }
import ./puzzle { Label, Puzzle, Route, solves }

// What a step is about.
pub type Subject = town(Size) | tower(Size)

pub fn Subject.is_in(self, label: Label) -> Bool {
  match self {
    :town(town) => label.town == town
    :tower(tower) => label.tower == tower
  }
}

// The unplaced towns and then the blank towers, each in order. That's how every tie is broken.
pub fn open_subjects(puzzle: Puzzle, placed: [Label]) -> List<Subject> {
  claim every subject in result { is_unsettled(puzzle, placed, subject) }

  towns = List.filled_by(puzzle.size(), town => Subject.town(town))
  towers = List.filled_by(puzzle.size(), tower => Subject.tower(tower))
  (towns + towers).filter(subject => is_open(placed, subject))
}

// Returns none once the puzzle is finished.
pub fn first_unplaced(puzzle: Puzzle, placed: [Label]) -> Size? {
  claim if result is some(town) { is_unsettled(puzzle, placed, :town(town)) }
  claim if result is none {
    every town in 0..puzzle.size() {
      any label in placed { label.town == town }
    }
  }

  for town in 0..puzzle.size() {
    if is_open(placed, :town(town)) { return town }
  }

  none
}

fn is_open(placed: [Label], subject: Subject) -> Bool {
  not placed.any(label => subject.is_in(label))
}

// Every way to put an unplaced town at a blank tower without making drawn routes cross, in order of
// town and then of tower.
pub fn choices(puzzle: Puzzle, placed: [Label]) -> List<Label> {
  claim if has_one_tower_each(placed) { are_the_choices(puzzle, placed, result) }

  drawn = drawn_routes(puzzle, placed)
  var found = List<Label>()
  for town in 0..puzzle.size() {
    if not is_open(placed, :town(town)) { continue }
    neighbors = placed_neighbors(puzzle, placed, town)
    for tower in 0..puzzle.size() {
      invariant if has_one_tower_each(placed) {
        every label: Label {
          found.has(label)
            == ((label.town < town or label.town == town and label.tower < tower)
              and is_choice(puzzle, placed, label))
        }
      }

      proof reaching_is_a_choice(puzzle, placed, Label { town, tower }, neighbors, drawn)
      if is_open(placed, :tower(tower)) and can_reach(puzzle, tower, neighbors, drawn) {
        found.push(Label { town, tower })
      }
    }
  }

  found
}

// Whether routes from the tower to each of the neighbors would cross none of those that are drawn.
// They can't cross each other, as they share an end.
fn can_reach(puzzle: Puzzle, tower: Size, neighbors: [Label], drawn: [(Label, Label)]) -> Bool {
  claim result == is_unblocked(puzzle, tower, neighbors, drawn)

  points = puzzle.towers.points
  neighbors.all(neighbor => drawn.all(((from, to)) => {
    not segments_cross(points[tower], points[neighbor.tower], points[from.tower], points[to.tower])
  }))
}

fn drawn_routes(puzzle: Puzzle, placed: [Label]) -> List<(Label, Label)> {
  claim if has_one_tower_each(placed) { are_drawn(puzzle, placed, result) }

  puzzle.routes.filter_map(
    route => (try label_of(placed, route.low), try label_of(placed, route.high))
  )
}

fn placed_neighbors(puzzle: Puzzle, placed: [Label], town: Size) -> List<Label> {
  claim if has_one_tower_each(placed) { are_neighbors(puzzle, placed, town, result) }

  puzzle.routes.filter_map(route => label_of(placed, try route.other_end(town)))
}

fn label_of(placed: [Label], town: Size) -> Label? {
  placed.first_where(label => label.town == town)
}

// Making `choice`, and then the steps that it forces, leaves `stuck` without a choice.
pub data Failure { choice: Label, forced: List<Label>, stuck: Subject }

// Returns none if the forced steps run out first.
pub fn failure_of(puzzle: Puzzle, placed: [Label], choice: Label) -> Failure? {
  claim if has_one_tower_each(placed)
      and is_choice(puzzle, placed, choice)
      and result is some(failure) {
    failure.choice == choice and really_fails(puzzle, placed, failure)
  }

  var supposed = placed + [choice]
  loop {
    invariant if has_one_tower_each(placed) and is_choice(puzzle, placed, choice) {
      has_one_tower_each(supposed) and are_forced_from(puzzle, supposed, placed.size + 1)
    }

    (subjects, left) = (open_subjects(puzzle, supposed), choices(puzzle, supposed))
    if subjects.first_where(subject => choices_of(subject, left).is_empty()) is some(stuck) {
      proof dead_end_fails(puzzle, placed, choice, supposed, stuck)
      return Failure { choice, forced: supposed[placed.size + 1..], stuck }
    }

    next = try subjects.first_where(subject => choices_of(subject, left).size == 1)
    proof one_left_is_forced(puzzle, supposed, left, next)
    supposed.push(choices_of(next, left)[0])
  }
}

pub fn choices_of(subject: Subject, all: [Label]) -> List<Label> {
  claim every label: Label {
    result.has(label) == (all.has(label) and is_about(subject, label))
  }

  all.filter(choice => subject.is_in(choice))
}

// The rest says what these words mean in NOTES.md, for the claims. It calls none of the code above.

pub spec fn has_one_tower_each(placed: [Label]) -> Bool {
  every a in placed {
    every b in placed {
      if a.town == b.town { a.tower == b.tower }
    }
  }
}

pub spec fn is_about(subject: Subject, label: Label) -> Bool {
  subject == :town(label.town) or subject == :tower(label.tower)
}

// Whether this is an unplaced town or a blank tower.
pub spec fn is_unsettled(puzzle: Puzzle, placed: [Label], subject: Subject) -> Bool {
  number = match subject {
    :town(town) => town
    :tower(tower) => tower
  }

  number < puzzle.size() and every label in placed { not is_about(subject, label) }
}

pub spec fn is_choice(puzzle: Puzzle, placed: [Label], choice: Label) -> Bool {
  is_unsettled(puzzle, placed, :town(choice.town))
    and is_unsettled(puzzle, placed, :tower(choice.tower))
    and every neighbor in placed {
      every from in placed {
        every to in placed { not flights_cross(puzzle, choice, neighbor, from, to) }
      }
    }
}

pub spec fn are_the_choices(puzzle: Puzzle, placed: [Label], left: [Label]) -> Bool {
  every label: Label { left.has(label) == is_choice(puzzle, placed, label) }
}

// Whether there's a flight between a and b and one between c and d, and they cross.
pub spec fn flights_cross(puzzle: Puzzle, a: Label, b: Label, c: Label, d: Label) -> Bool {
  has_flight(puzzle, a.town, b.town)
    and has_flight(puzzle, c.town, d.town)
    and lines_cross(puzzle, a.tower, b.tower, c.tower, d.tower)
}

spec fn lines_cross(puzzle: Puzzle, a: Size, b: Size, c: Size, d: Size) -> Bool {
  points = puzzle.towers.points
  max(max(a, b), max(c, d)) < points.size
    and segments_cross(points[a], points[b], points[c], points[d])
}

spec fn has_flight(puzzle: Puzzle, a: Int, b: Int) -> Bool {
  any route in puzzle.routes { route.low == min(a, b) and route.high == max(a, b) }
}

// Whether this is the one choice of its town, or of its tower.
pub spec fn is_forced(puzzle: Puzzle, placed: [Label], label: Label) -> Bool {
  is_choice(puzzle, placed, label)
    and (is_only_choice(puzzle, placed, :town(label.town), label)
      or is_only_choice(puzzle, placed, :tower(label.tower), label))
}

spec fn is_only_choice(puzzle: Puzzle, placed: [Label], subject: Subject, label: Label) -> Bool {
  every other: Label {
    if is_about(subject, other) and is_choice(puzzle, placed, other) { other == label }
  }
}

spec fn is_stuck(puzzle: Puzzle, placed: [Label], subject: Subject) -> Bool {
  is_unsettled(puzzle, placed, subject) and every label: Label {
    not (is_about(subject, label) and is_choice(puzzle, placed, label))
  }
}

// Whether a reader who makes the choice finds each step forced, and then the dead end.
pub spec fn really_fails(puzzle: Puzzle, placed: [Label], failure: Failure) -> Bool {
  start = placed + [failure.choice]
  is_choice(puzzle, placed, failure.choice)
    and (every i in 0..failure.forced.size {
      is_forced(puzzle, start + failure.forced[..i], failure.forced[i])
    })
    and is_stuck(puzzle, start + failure.forced, failure.stuck)
}

// Whether the answer has these towns at these towers.
pub spec fn keeps(answer: [Int], placed: [Label]) -> Bool {
  every label in placed {
    label.town < answer.size and answer[label.town] == label.tower
  }
}
