import ./model_steps
import ./pairs
import ./ungraded

test grade_of_width {
  1  => :easy
  2  => :medium
  3  => :medium
  4  => :hard
  10 => :hard
}

// The puzzle with its first few towns labeled as well, which makes it easier.
fn with_more_labels(solved: Solved, extra: Int) -> Solved {
  var labels = copy solved.puzzle.labels
  for town, tower in solved.answer[..extra] { labels.push_unique(Label { town, tower }) }
  Solved.of(Puzzle { ..solved.puzzle, labels }) else panic("the answer is still the only one")
}

test "the grade, and the order in which towns are placed, are the model's" {
  set_time_limit(120s)
  solved = with_more_labels(ungraded.make(u64(each(0..4)), each(4..=10)), each(0, 2, 4))
  expected = model_steps.work_out(solved.puzzle, solved.answer)
  expect grade(solved.puzzle).words == expected.grade
  expect working(solved).map(hint => pairs.of_label(hint.label())) == expected.order
}

test "the labels and the hints together are the key" {
  set_time_limit(120s)
  solved = ungraded.make(u64(each(0..10)), each(4..=10))
  placed = placed_by(solved.puzzle, working(solved)).sorted_by(label => label.town)
  expect placed.map(label => Int(label.tower)) == solved.answer
}

test "a puzzle with a second answer is beyond hard" {
  made = ungraded.make(u64(each(0..3)), each(4..=8)).puzzle
  expect grade(Puzzle { ..made, labels: made.labels[1..] }) == :beyond_hard
}
