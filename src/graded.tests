import ./geometry
import ./model_steps
import ./puzzle { answers_by_model }
import ./ungraded

const easiest_first: List<Text> = ["easy", "medium", "hard", "beyond hard"]

fn rank_by_model(shown: Puzzle, key: [Int]) -> Int {
  easiest_first.find(model_steps.work_out(shown, key).grade) else panic("that's not a grade")
}

fn check_grade(seed: u64, count: GradedCount, level: Level) {
  solved = make(seed, count, level)
  made = solved.puzzle
  expect made.size() == count and 1 <= made.labels.size and 2 * made.labels.size <= count + 1

  rank = rank_by_model(made, solved.answer)
  expect easiest_first[rank] == level.name
  for dropped in made.labels {
    fewer = made.labels.filter(label => label != dropped)
    expect rank_by_model(Puzzle { ..made, labels: fewer }, solved.answer) > rank
  }
}

test "by the model, the first puzzles have exactly their grade, few labels and none to spare" {
  set_time_limit(120s)
  check_grade(u64(each(0..6)), each(6..=10), each(Level.all))
}

test "so does a puzzle with any number" (seed: u64, count: GradedCount, level: Level) {
  set_time_limit(120s)
  check_grade(seed, count, level)
}

test "trying every order finds the key's answer and no other" {
  set_time_limit(120s)
  solved = make(u64(each(0..3)), each(6..=9), each(Level.all))
  expect answers_by_model(solved.puzzle) == [solved.answer]
}

test "no initial is favored for labels, and no town has a usual tower" {
  set_time_limit(120s)
  (count, level) = (each(6, 9), each(Level.all))
  made = List.filled_by(300, seed => make(u64(seed), count, level))
  labels = made.flat_map(solved => copy solved.puzzle.labels)
  for town in 0..count {
    // Each is within 30% of its fair share, which is over three standard deviations.
    share = 10 * count * labels.count(label => label.town == town)
    expect 7 * labels.size <= share <= 13 * labels.size
    for tower in 0..count {
      expect made.count(solved => solved.answer[town] == tower) * count <= 2 * made.size
    }
  }
}

// Puzzles that drew on the same random numbers would often have the same map.
test "no two grades of a number, or of nearby numbers, share most of their towers" {
  set_time_limit(120s)
  count = each(6..=10)
  var maps = List<List<geometry.Point>>()
  for seed in u64(0)..8 {
    maps.push(ungraded.make(seed, count).puzzle.towers.points)
    for level in Level.all { maps.push(make(seed, count, level).puzzle.towers.points) }
  }

  for i, map in maps {
    expect maps[..i].all(other => 2 * map.count(point => other.has(point)) <= count)
  }
}
