import ./maker
import ./model_steps
import ./towers { TownCount }

fn check_hints(seed: u64, count: TownCount) {
  solved = maker.make(seed, count)
  expected = model_steps.work_out(solved.puzzle, solved.answer)
  foot = "No. {seed} · {count} towns · {solved.puzzle.routes.size} flights"
  expect text(solved, seed) == "{foot}\nGrade: {expected.grade}\n{expected.lines.join("\n")}\n"
}

test "the hints for the first puzzles of each size are the model's, word for word" {
  set_time_limit(120s)
  check_hints(u64(each(0..12)), each(4..=10))
}

test "so are those for any number" (seed: u64, count: TownCount) {
  set_time_limit(120s)
  check_hints(seed, count)
}
