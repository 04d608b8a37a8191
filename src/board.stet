// A puzzle that's partly solved: which choices are left, and where one of them leads.
//
// `placed` lists the towns that are placed so far, each with its tower, beginning with the labels.
import ./geometry { Point, segments_cross }
import ./puzzle { Label, Puzzle }

// What a step is about.
pub type Subject = town(Size) | tower(Size)

pub fn Subject.is_in(self, label: Label) -> Bool {
  match self {
    :town(town) => label.town == town
    :tower(tower) => label.tower == tower
  }
}

// The unplaced towns and then the blank towers, each in order. That's how every tie is broken.
pub fn open_subjects(puzzle: Puzzle, placed: [Label]) -> List<Subject> {
  towns = List.filled_by(puzzle.size(), town => Subject.town(town))
  towers = List.filled_by(puzzle.size(), tower => Subject.tower(tower))
  (towns + towers).filter(subject => is_open(placed, subject))
}

// Returns none once the puzzle is finished.
pub fn first_unplaced(puzzle: Puzzle, placed: [Label]) -> Size? {
  for town in 0..puzzle.size() {
    if is_open(placed, :town(town)) { return town }
  }

  none
}

fn is_open(placed: [Label], subject: Subject) -> Bool {
  not placed.any(label => subject.is_in(label))
}

// Every way to put an unplaced town at a blank tower without making drawn routes cross, in order of
// town and then of tower.
pub fn choices(puzzle: Puzzle, placed: [Label]) -> List<Label> {
  drawn = drawn_routes(puzzle, placed)
  var found = List<Label>()
  for town in 0..puzzle.size() {
    if not is_open(placed, :town(town)) { continue }
    neighbors = placed_neighbors(puzzle, placed, town)
    for tower, at in puzzle.towers.points {
      if is_open(placed, :tower(tower)) and can_reach(at, neighbors, drawn) {
        found.push(Label { town, tower })
      }
    }
  }

  found
}

// Whether routes from `at` to each of the neighbors would cross none of those that are drawn. They
// can't cross each other, as they share an end.
fn can_reach(at: Point, neighbors: [Point], drawn: [(Point, Point)]) -> Bool {
  neighbors.all(neighbor => drawn.all(((from, to)) => not segments_cross(at, neighbor, from, to)))
}

fn drawn_routes(puzzle: Puzzle, placed: [Label]) -> List<(Point, Point)> {
  puzzle.routes.filter_map(route => {
    (try position(puzzle, placed, route.low), try position(puzzle, placed, route.high))
  })
}

fn placed_neighbors(puzzle: Puzzle, placed: [Label], town: Size) -> List<Point> {
  puzzle.routes.filter_map(route => position(puzzle, placed, try route.other_end(town)))
}

// Returns none if the town isn't placed.
fn position(puzzle: Puzzle, placed: [Label], town: Size) -> Point? {
  label = try placed.first_where(each => each.town == town)
  puzzle.towers.points[label.tower]
}

// Making `choice`, and then the steps that it forces, leaves `stuck` without a choice.
pub data Failure { choice: Label, forced: List<Label>, stuck: Subject }

// Returns none if the forced steps run out first.
pub fn failure_of(puzzle: Puzzle, placed: [Label], choice: Label) -> Failure? {
  var supposed = placed + [choice]
  loop {
    (subjects, left) = (open_subjects(puzzle, supposed), choices(puzzle, supposed))
    if subjects.first_where(subject => choices_of(subject, left).is_empty()) is some(stuck) {
      return Failure { choice, forced: supposed[placed.size + 1..], stuck }
    }

    next = try subjects.first_where(subject => choices_of(subject, left).size == 1)
    supposed.push(choices_of(next, left)[0])
  }
}

pub fn choices_of(subject: Subject, all: [Label]) -> List<Label> {
  all.filter(choice => subject.is_in(choice))
}
