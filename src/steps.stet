// Works a puzzle out a step at a time, as a reader would, and grades it by its widest step.
import ./board { Failure, Subject, choices_of }
import ./puzzle { Label, Puzzle }
import ./solver { Solved }

// From the easiest to the hardest.
pub table Grade | words: Str {
  easy          | "easy"
  medium        | "medium"
  hard          | "hard"
  beyond_hard   | "beyond hard"
}

pub fn Grade.is_harder_than(self, other: Grade) -> Bool { Int(self) > Int(other) }

table grade_of_width(width: Int) -> Grade {
  1      => :easy
  2 or 3 => :medium
  else   => :hard
}

// All the choices of `subject` fail, except for `label`. With no failures, the step is forced.
pub data Step { subject: Subject, failures: List<Failure>, label: Label }

fn Step.width(self) -> Int { @failures.size + 1 }

pub type Hint = step(Step) | from_key(Label)

pub fn Hint.label(self) -> Label {
  match self {
    :step(step) => step.label
    :from_key(label) => label
  }
}

// This isn't given the answer, so a puzzle that it doesn't call beyond hard needs no key.
pub fn grade(puzzle: Puzzle) -> Grade {
  taken = steps_from(puzzle, puzzle.labels)
  placed = puzzle.labels + taken.map(step => step.label)
  if board.first_unplaced(puzzle, placed) is not none { return :beyond_hard }
  grade_of_width(taken.map(step => step.width()).max() else 1)
}

// Places every town, and turns to the key only where no step is allowed.
pub fn working(solved: Solved) -> List<Hint> {
  puzzle = solved.puzzle
  var hints = List<Hint>()
  loop {
    hints.append(steps_from(puzzle, placed_by(puzzle, hints)).map(step => Hint.step(step)))
    town = board.first_unplaced(puzzle, placed_by(puzzle, hints)) else return hints
    hints.push(:from_key(Label { town, tower: solved.answer[town] }))
  }
}

fn placed_by(puzzle: Puzzle, hints: [Hint]) -> List<Label> {
  puzzle.labels + hints.map(hint => hint.label())
}

// Takes steps until none is allowed.
fn steps_from(puzzle: Puzzle, placed: [Label]) -> List<Step> {
  var taken = List<Step>()
  while narrowest_step(puzzle, placed + taken.map(step => step.label)) is some(next) {
    taken.push(next)
  }

  taken
}

fn narrowest_step(puzzle: Puzzle, placed: [Label]) -> Step? {
  left = board.choices(puzzle, placed)

  // The sort is stable, so ties stay in order.
  for subject in board.open_subjects(puzzle, placed)
      .sorted_by(open => choices_of(open, left).size) {
    if step_for(puzzle, placed, subject, choices_of(subject, left)) is some(step) { return step }
  }

  none
}

// Returns none if the step isn't allowed.
fn step_for(puzzle: Puzzle, placed: [Label], subject: Subject, choices: [Label]) -> Step? {
  if choices is [only] { return Step { subject, failures: [], label: only } }

  var failures = List<Failure>(), survivor: Label? = none
  for choice in choices {
    match board.failure_of(puzzle, placed, choice) {
      some(failure) => failures.push(failure)
      none if survivor is none => survivor = choice
      none => return none
    }
  }

  Step { subject, failures, label: try survivor }
}
