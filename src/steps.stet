// Works a puzzle out a step at a time, as a reader would, and grades it by its widest step.
part steps_proofs

import ./board { Failure, Subject, choices_of, has_one_tower_each, is_about, is_choice, keeps }
import ./puzzle { Label, Puzzle, solves }
import ./solver { Solved }

// From the easiest to the hardest.
pub table Grade | words: Str {
  easy          | "easy"
  medium        | "medium"
  hard          | "hard"
  beyond_hard   | "beyond hard"
}

pub fn Grade.is_harder_than(self, other: Grade) -> Bool { Int(self) > Int(other) }

// The grades that can be asked for, and so printed at a page's foot.
pub table Level | grade: Grade {
  easy          | :easy
  medium        | :medium
  hard          | :hard
}

table grade_of_width(width: Int) -> Grade {
  1      => :easy
  2 or 3 => :medium
  else   => :hard
}

// All the choices of `subject` fail, except for `label`. With no failures, the step is forced.
pub data Step { subject: Subject, failures: List<Failure>, label: Label }

fn Step.width(self) -> Int { @failures.size + 1 }

pub type Hint = step(Step) | from_key(Label)

pub fn Hint.label(self) -> Label {
  match self {
    :step(step) => step.label
    :from_key(label) => label
  }
}

// This isn't given the answer, so a puzzle that it doesn't call beyond hard needs no key.
pub fn grade(puzzle: Puzzle) -> Grade {
  taken = steps_from(puzzle, puzzle.labels)
  placed = puzzle.labels + taken.map(step => step.label)
  if board.first_unplaced(puzzle, placed) is not none { return :beyond_hard }
  grade_of_width(taken.map(step => step.width()).max() else 1)
}

// Places every town, and turns to the key only where no step is allowed.
pub fn working(solved: Solved) -> List<Hint> {
  claim keeps(solved.answer, labels_after(solved.puzzle, result))
  claim are_justified(solved.puzzle, result)
  claim every town in 0..solved.puzzle.size() {
    any label in labels_after(solved.puzzle, result) { label.town == town }
  }

  // The numbers here are from NOTES.md.
  claim (grade(solved.puzzle) != :beyond_hard) == (every hint in result { hint is :step(_) })
  claim (grade(solved.puzzle) is :easy | :medium) == are_no_wider_than(result, 3)
  claim (grade(solved.puzzle) == :easy) == are_no_wider_than(result, 1)

  puzzle = solved.puzzle
  var hints = List<Hint>()
  loop {
    invariant keeps(solved.answer, labels_after(puzzle, hints)) and are_justified(puzzle, hints)
    invariant hints.is_empty()
      or grade(puzzle) == :beyond_hard and any hint in hints { hint is :from_key(_) }

    taken = steps_from(puzzle, placed_by(puzzle, hints))
    proof steps_extend_hints(puzzle, solved.answer, hints, taken)
    prove if hints.is_empty() { placed_by(puzzle, hints) == puzzle.labels }
    hints.append(taken.map(step => Hint.step(step)))
    town = board.first_unplaced(puzzle, placed_by(puzzle, hints)) else return hints
    proof hint_extends_hints(puzzle, hints, :from_key(Label { town, tower: solved.answer[town] }))
    hints.push(:from_key(Label { town, tower: solved.answer[town] }))
  }
}

fn placed_by(puzzle: Puzzle, hints: [Hint]) -> List<Label> {
  claim result == labels_after(puzzle, hints)

  puzzle.labels + hints.map(hint => hint.label())
}

// Takes steps until none is allowed.
fn steps_from(puzzle: Puzzle, placed: [Label]) -> List<Step> {
  claim if has_one_tower_each(placed) { follow_in_turn(puzzle, placed, result) }

  var taken = List<Step>()
  while narrowest_step(puzzle, placed + taken.map(step => step.label)) is some(next) {
    invariant if has_one_tower_each(placed) {
      has_one_tower_each(placed + taken.map(step => step.label))
        and follow_in_turn(puzzle, placed, taken)
    }

    proof one_more_step(puzzle, placed, taken, next)
    taken.push(next)
  }

  taken
}

fn narrowest_step(puzzle: Puzzle, placed: [Label]) -> Step? {
  claim if has_one_tower_each(placed) and result is some(step) {
    is_justified(puzzle, placed, step)
  }

  left = board.choices(puzzle, placed)

  // The sort is stable, so ties stay in order.
  for subject in board.open_subjects(puzzle, placed)
      .sorted_by(open => choices_of(open, left).size) {
    if step_for(puzzle, placed, subject, choices_of(subject, left)) is some(step) { return step }
  }

  none
}

// Returns none if the step isn't allowed.
fn step_for(puzzle: Puzzle, placed: [Label], subject: Subject, choices: [Label]) -> Step? {
  claim if has_one_tower_each(placed)
      and board.is_unsettled(puzzle, placed, subject)
      and are_choices_for(puzzle, placed, subject, choices)
      and result is some(step) {
    is_justified(puzzle, placed, step)
  }

  if choices is [only] { return Step { subject, failures: [], label: only } }

  var failures = List<Failure>(), survivor: Label? = none
  for at, choice in choices {
    invariant if survivor is some(label) { choices.has(label) }
    invariant if has_one_tower_each(placed) and are_choices_for(puzzle, placed, subject, choices) {
      (every failure in failures {
        choices.has(failure.choice) and board.really_fails(puzzle, placed, failure)
      })
        and every tried in choices[..at] {
          survivor == tried or any failure in failures { failure.choice == tried }
        }
    }

    match board.failure_of(puzzle, placed, choice) {
      some(failure) => failures.push(failure)
      none if survivor is none => survivor = choice
      none => return none
    }
  }

  Step { subject, failures, label: try survivor }
}

// The rest is for the claims.

// Whether the step places one choice of its town or tower, and shows how every other fails.
spec fn is_justified(puzzle: Puzzle, placed: [Label], step: Step) -> Bool {
  is_about(step.subject, step.label)
    and is_choice(puzzle, placed, step.label)
    and (every failure in step.failures {
      is_about(step.subject, failure.choice) and board.really_fails(puzzle, placed, failure)
    })
    and every other: Label {
      if is_about(step.subject, other) and is_choice(puzzle, placed, other) {
        other == step.label or any failure in step.failures { failure.choice == other }
      }
    }
}

// Whether each step is justified by the labels and the hints before it.
spec fn are_justified(puzzle: Puzzle, hints: [Hint]) -> Bool {
  every i in 0..hints.size {
    if hints[i] is :step(step) { is_justified(puzzle, labels_after(puzzle, hints[..i]), step) }
  }
}

spec fn labels_after(puzzle: Puzzle, hints: [Hint]) -> [Label] {
  puzzle.labels + hints.map(hint => hint.label())
}

spec fn are_no_wider_than(hints: [Hint], width: Int) -> Bool {
  every hint in hints { hint is :step(step) and step.failures.size < width }
}
