// A puzzle as it goes to print: the one that its number gives, with any chosen town labeled too.
import ./graded { Level }
import ./maker
import ./solver { Solved }
import ./steps
import ./towers { TownCount }

// `added` is the chosen town, unless there's none or it was labeled already.
pub data Edition { seed: u64, solved: Solved, added: Size? }

// Returns none if labeling the chosen town would change the grade that the pages print.
pub fn make(seed: u64, count: TownCount, level: Level?, chosen: Size?) -> Edition? {
  made = numbered(seed, count, level)
  if chosen is some(town) and not made.puzzle.is_labeled(town) {
    solved = made.with_label(town)
    if level is some(asked) and steps.grade(solved.puzzle) != asked.grade { return none }
    return Edition { seed, solved, added: town }
  }

  Edition { seed, solved: made, added: none }
}

fn numbered(seed: u64, count: TownCount, level: Level?) -> Solved {
  match level {
    some(asked) => graded.make(seed, count, asked)
    none => maker.make(seed, count)
  }
}
