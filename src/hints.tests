import ./model_steps
import ./towers { TownCount }

fn check_hints(seed: u64, count: TownCount) {
  made = edition.of(seed, count)
  solved = made.solved
  expected = model_steps.work_out(solved.puzzle, solved.answer)
  foot = "No. {seed} · {count} towns · {solved.puzzle.routes.size} flights"
  expect text(made) == "{foot}\nGrade: {expected.grade}\n{expected.lines.join("\n")}\n"
}

test "the hints for the first puzzles of each size are the model's, word for word" {
  set_time_limit(120s)
  check_hints(u64(each(0..12)), each(4..=10))
}

test "so are those for any number" (seed: u64, count: TownCount) {
  set_time_limit(120s)
  check_hints(seed, count)
}

test "an added town is named in the first line, and the working starts with it placed" {
  set_time_limit(120s)
  (seed, count) = (u64(each(0..2)), each(4..=10))
  made = edition.of(seed, count).solved
  for town in 0..count {
    if made.puzzle.is_labeled(town) { continue }
    solved = made.with_label(town)
    expected = model_steps.work_out(solved.puzzle, made.answer)
    letter = "ABCDEFGHIJ"[town..town + 1]
    foot = "No. {seed} · {count} towns · {made.puzzle.routes.size} flights · {letter} labeled"
    expect text(edition.of(seed, count, chosen: town))
      == "{foot}\nGrade: {expected.grade}\n{expected.lines.join("\n")}\n"
    expect not expected.lines.any(line => line.contains("{letter} at"))
  }
}
