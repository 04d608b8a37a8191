import ./model_steps
import ./puzzle { Label, Puzzle }

fn check_town(seed: u64, count: TownCount, level: Level?, town: Size) {
  made = numbered(seed, count, level)
  label = Label { town, tower: made.answer[town] }
  found = make(seed, count, level, town)
  if made.puzzle.labels.has(label) {
    expect found == Edition { seed, solved: made, added: none }
    return
  }

  wanted = Puzzle { ..made.puzzle, labels: made.puzzle.labels + [label] }
  if level is some(asked) and model_steps.work_out(wanted, made.answer).grade != asked.name {
    expect found is none
  } else {
    solved = Solved.of(wanted) else panic("the answer is still the only one")
    expect found == Edition { seed, solved, added: town }
  }
}

test "any town of an ungraded puzzle can be labeled" {
  set_time_limit(120s)
  count = each(4..=10)
  check_town(u64(each(0..2)), count, none, each(0..count))
}

test "a town of a graded puzzle is refused just if, by the model, the grade would change" {
  set_time_limit(120s)
  count = each(6..=10)
  check_town(u64(each(0..2)), count, each(Level.all), each(0..count))
}
