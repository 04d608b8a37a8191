import ./puzzle { answers_by_model }

test "trying every order finds the key's answer and no other" {
  solved = make(u64(each(0..10)), each(4..=8))
  expect answers_by_model(solved.puzzle) == [solved.answer]
}

test "that holds for the largest puzzles too" {
  set_time_limit(120s)
  solved = make(u64(each(0..2)), each(9, 10))
  expect answers_by_model(solved.puzzle) == [solved.answer]
}

test "a puzzle has a few labels, and needs each of them" {
  count = each(4..=10)
  made = make(u64(each(0..8)), count).puzzle
  expect 1 <= made.labels.size <= if count <= 6 { 2 } else { 3 }
  for dropped in made.labels {
    expect solver.answers(Puzzle {
      ..made,
      labels: made.labels.filter(label => label != dropped),
    }).size > 1
  }
}

test "a seed always gives the same puzzle, and the next seed another" {
  expect make(7, 8).puzzle == make(7, 8).puzzle
  expect make(7, 8).puzzle != make(8, 8).puzzle
}

test "the fewest labels are found, even where the first town would be wasted" {
  expect fewest_labels([0, 1, 2, 3], []) == []
  expect fewest_labels([0, 1, 2, 3], [[2, 1, 0, 3], [0, 1, 3, 2]]) == [Label { town: 2, tower: 2 }]
  expect fewest_labels([0, 1, 2, 3], [[1, 0, 2, 3], [0, 1, 3, 2]]).size == 2
}

// The towers are in reading order, so any habit in the answers would be one that a reader can
// learn.
test "no town has a usual tower" {
  set_time_limit(120s)
  (count, seeds) = (each(4..=10), 40)
  answers = List.filled_by(seeds, seed => make(u64(seed), count).answer)
  for town in 0..count {
    for tower in 0..count {
      // That's three times its fair share.
      expect answers.count(answer => answer[town] == tower) * count <= 3 * seeds
    }
  }

  // There are 5,040 orders or more, so an answer should hardly ever come again.
  if count >= 7 { expect Set.of(answers).size >= seeds - 2 }
}

// The orders aren't all equally common, since a try whose tangle has no crossing is thrown away.
// But turning the ring keeps its crossings, so that favors no town.
test "with four towns, all 24 orders turn up, and a town is at each tower a quarter of the time" {
  answers = List.filled_by(1000, seed => make(u64(seed), 4).answer)
  expect Set.of(answers).size == 24
  for town in 0..4 {
    for tower in 0..4 {
      expect 200 <= answers.count(answer => answer[town] == tower) <= 300
    }
  }
}
