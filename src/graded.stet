// Makes a puzzle of a given grade: labels every tower, and takes labels away for as long as the
// puzzle gets no harder than that.
import random
import ./drafts { has_good_map }
import ./puzzle { Label, Puzzle }
import ./solver { Solved }
import ./steps { Grade, Level }
import ./streams

pub type GradedCount = Int where 6 <= it <= 10

// The limits are from NOTES.md. That no label is spare is left to graded.tests.
spec fn is_up_to_half_labeled(made: Puzzle, count: Int) -> Bool {
  2 <= 2 * made.labels.size <= count + 1
}

// The same seed, count and level always give the same puzzle.
pub fn make(seed: u64, count: GradedCount, level: Level) -> Solved {
  claim result.puzzle.size() == count and steps.grade(result.puzzle) == level.grade
  claim has_good_map(result.puzzle) and is_up_to_half_labeled(result.puzzle, count)

  var rng = streams.for_graded(seed, count, level)
  loop {
    if draft(edit rng, count, level.grade) is some(labeled) {
      return Solved.of(labeled) else panic("a puzzle that steps can finish has one answer")
    }
  }
}

// Returns none if this try is too easy, or needs too many labels or none.
fn draft(edit rng: random.Rng, count: GradedCount, grade: Grade) -> Puzzle? {
  claim if result is some(made) { made.size() == count and steps.grade(made) == grade }
  claim if result is some(made) { has_good_map(made) and is_up_to_half_labeled(made, count) }

  (unlabeled, answer) = try drafts.unlabeled(edit rng, count)
  made = with_labels(unlabeled, needed_labels(edit rng, unlabeled, answer, grade))
  if 1 <= made.labels.size <= count.ceil_div(2) and steps.grade(made) == grade {
    made
  } else {
    none
  }
}

// Returns labels that keep the puzzle within the grade, of which none is spare. One pass is enough,
// since taking a label away never makes a puzzle easier: one that's needed now stays needed.
fn needed_labels(
  edit rng: random.Rng,
  unlabeled: Puzzle,
  answer: [Int],
  grade: Grade,
) -> List<Label> {
  var labels = List.filled_by(answer.size, town => Label { town, tower: answer[town] })

  // The labels that are tried last tend to stay, so a fixed order would favor some initials.
  var order = copy labels
  rng.shuffle(edit order)
  for dropped in order {
    fewer = labels.filter(label => label != dropped)
    if not steps.grade(with_labels(unlabeled, fewer)).is_harder_than(grade) { labels = fewer }
  }

  labels
}

fn with_labels(unlabeled: Puzzle, labels: [Label]) -> Puzzle { Puzzle { ..unlabeled, labels } }
