import ./model_steps

// For any test that needs an edition, and whose chosen town isn't refused.
pub fn of(seed: u64, count: TownCount, level: Level? = none, chosen: Size? = none) -> Edition {
  make(seed, count, level, chosen) else panic("the chosen town would change the grade")
}

fn check_town(seed: u64, count: TownCount, level: Level?, town: Size) {
  made = numbered(seed, count, level)
  label = Label { town, tower: made.answer[town] }
  found = make(seed, count, level, town)
  if made.puzzle.labels.has(label) {
    question = Question { puzzle: made.puzzle, seed, level, added: none }
    expect found == Edition { question, solved: made }
    return
  }

  wanted = Puzzle { ..made.puzzle, labels: made.puzzle.labels + [label] }
  if level is some(asked) and model_steps.work_out(wanted, made.answer).grade != asked.name {
    expect found is none
  } else {
    solved = Solved.of(wanted) else panic("the answer is still the only one")
    question = Question { puzzle: wanted, seed, level, added: town }
    expect found == Edition { question, solved }
  }
}

test "any town of an ungraded puzzle can be labeled" {
  set_time_limit(120s)
  count = each(4..=10)
  check_town(u64(each(0..2)), count, none, each(0..count))
}

test "a town of a graded puzzle is refused just if, by the model, the grade would change" {
  set_time_limit(120s)
  count = each(6..=10)
  check_town(u64(each(0..2)), count, each(Level.all), each(0..count))
}
