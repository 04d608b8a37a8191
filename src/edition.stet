// A puzzle as it goes to print: the one that its number gives, with any chosen town labeled too.
import ./graded { Level }
import ./maker
import ./puzzle { Label }
import ./solver { Solved }
import ./steps
import ./towers { TownCount }

// `added` is the chosen town, unless there's none or it was labeled already.
pub data Edition { seed: u64, solved: Solved, added: Size? }

// Returns none if labeling the chosen town would change the grade that the pages print.
pub fn make(seed: u64, count: TownCount, level: Level?, chosen: Size?) -> Edition? {
  spec plain = numbered(seed, count, level)

  // Rule 10: it's the puzzle that the number gives, with the chosen town at the key's tower.
  claim if result is some(printed) {
    printed.seed == seed and differs_only_by(printed.solved, plain, printed.added)
  }

  claim if result is some(printed) and chosen is some(town) {
    printed.solved.puzzle.labels.has(Label { town, tower: plain.answer[town] })
  }

  claim if result is some(printed) {
    printed.added
      == if any label in plain.puzzle.labels { chosen == label.town } { none } else { chosen }
  }

  // Rule 8: it has exactly its grade, and nothing else is ever a reason to refuse it.
  claim if result is some(printed) and level is some(asked) {
    steps.grade(printed.solved.puzzle) == asked.grade
  }

  claim if result is none {
    chosen is some(town)
      and level is some(asked)
      and not plain.puzzle.is_labeled(town)
      and steps.grade(plain.with_label(town).puzzle) != asked.grade
  }

  made = numbered(seed, count, level)
  if chosen is some(town) and not made.puzzle.is_labeled(town) {
    solved = made.with_label(town)
    if level is some(asked) and steps.grade(solved.puzzle) != asked.grade { return none }
    return Edition { seed, solved, added: town }
  }

  Edition { seed, solved: made, added: none }
}

fn numbered(seed: u64, count: TownCount, level: Level?) -> Solved {
  match level {
    some(asked) => graded.make(seed, count, asked)
    none => maker.make(seed, count)
  }
}

// Whether the two are the same, but for a label that puts `added` where the key has it.
spec fn differs_only_by(made: Solved, plain: Solved, added: Size?) -> Bool {
  extra = if added is some(town) { [Label { town, tower: plain.answer[town] }] } else { [] }
  made.answer == plain.answer
    and made.puzzle.towers == plain.puzzle.towers
    and made.puzzle.routes == plain.puzzle.routes
    and made.puzzle.labels == plain.puzzle.labels + extra
}
