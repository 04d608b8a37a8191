// A puzzle as it goes to print: the one that its number gives, with any chosen town labeled too.
import ./graded
import ./names
import ./puzzle { Label, Puzzle }
import ./solver { Solved }
import ./steps { Level }
import ./towers { TownCount }
import ./ungraded

// All that's printed about a puzzle, except for its answer. `level` is none if it's ungraded, and
// `added` is the chosen town, unless there's none or it was labeled already.
pub type Question {
  pub readonly puzzle: Puzzle,
  pub readonly seed: u64,
  pub readonly level: Level?,
  pub readonly added: Size?,
}
  // No foot can have a grade that isn't its puzzle's, or call a town labeled that isn't.
  claim if @level is some(asked) { steps.grade(@puzzle) == asked.grade }
  claim if @added is some(town) {
    any label in @puzzle.labels { label.town == town }
  }

pub fn Question.is_graded(self) -> Bool { @level is not none }

pub fn Question.town_names(self) -> List<Text> { names.for_seed(@seed, @level)[..@puzzle.size()] }

// The line that ends both pages and begins the hints. It has all that's needed to make them again.
pub fn Question.foot(self) -> Text {
  var line = "No. {@seed} · {@puzzle.size()} towns · {@puzzle.routes.size} flights"
  if @level is some(asked) { line.add(" · {asked.grade.words}") }
  if @added is some(town) { line.add(" · {names.initial(town)} labeled") }
  line
}

// The key and the hints are made from all of this, and the puzzle page from the question alone.
pub type Edition { pub readonly question: Question, pub readonly solved: Solved }
  claim @solved.puzzle == @question.puzzle

// Returns none if labeling the chosen town would change the grade that the pages print.
pub fn make(seed: u64, count: TownCount, level: Level?, chosen: Size?) -> Edition? {
  spec plain = numbered(seed, count, level)

  claim if result is some(printed) {
    printed.question.seed == seed and printed.question.level == level
  }

  // Rule 10: it's the puzzle that the number gives, with the chosen town at the key's tower.
  claim if result is some(printed) {
    differs_only_by(printed.solved, plain, printed.question.added)
  }

  claim if result is some(printed) and chosen is some(town) {
    printed.solved.puzzle.labels.has(Label { town, tower: plain.answer[town] })
  }

  claim if result is some(printed) {
    printed.question.added
      == if any label in plain.puzzle.labels { chosen == label.town } { none } else { chosen }
  }

  // Rule 8: it has exactly its grade, and nothing else is ever a reason to refuse it.
  claim if result is some(printed) and level is some(asked) {
    steps.grade(printed.solved.puzzle) == asked.grade
  }

  claim if result is none {
    chosen is some(town)
      and level is some(asked)
      and not plain.puzzle.is_labeled(town)
      and steps.grade(plain.with_label(town).puzzle) != asked.grade
  }

  made = numbered(seed, count, level)
  added = if chosen is some(town) and not made.puzzle.is_labeled(town) { chosen } else { none }
  solved = if added is some(town) { made.with_label(town) } else { made }
  if added is not none and level is some(asked) and steps.grade(solved.puzzle) != asked.grade {
    return none
  }

  Edition { question: Question { puzzle: solved.puzzle, seed, level, added }, solved }
}

fn numbered(seed: u64, count: TownCount, level: Level?) -> Solved {
  match level {
    some(asked) => graded.make(seed, count, asked)
    none => ungraded.make(seed, count)
  }
}

// Whether the two are the same, but for a label that puts `added` where the key has it.
spec fn differs_only_by(made: Solved, plain: Solved, added: Size?) -> Bool {
  extra = if added is some(town) { [Label { town, tower: plain.answer[town] }] } else { [] }
  made.answer == plain.answer
    and made.puzzle.towers == plain.puzzle.towers
    and made.puzzle.routes == plain.puzzle.routes
    and made.puzzle.labels == plain.puzzle.labels + extra
}
