// Shows that the code finds just the choices and dead ends that the rules describe, and that
// reasoning about them never rules out an answer.
part of board

spec fn are_drawn(puzzle: Puzzle, placed: [Label], drawn: [(Label, Label)]) -> Bool {
  (every ends in drawn {
    placed.has(ends.0) and placed.has(ends.1) and has_flight(puzzle, ends.0.town, ends.1.town)
  })
    and every from in placed {
      every to in placed {
        if from.town < to.town and has_flight(puzzle, from.town, to.town) { drawn.has((from, to)) }
      }
    }
}

spec fn are_neighbors(puzzle: Puzzle, placed: [Label], town: Int, neighbors: [Label]) -> Bool {
  (every label in neighbors { placed.has(label) and has_flight(puzzle, town, label.town) })
    and every label in placed {
      if has_flight(puzzle, town, label.town) { neighbors.has(label) }
    }
}

spec fn is_unblocked(
  puzzle: Puzzle,
  tower: Size,
  neighbors: [Label],
  drawn: [(Label, Label)],
) -> Bool {
  every neighbor in neighbors {
    every ends in drawn {
      not lines_cross(puzzle, tower, neighbor.tower, ends.0.tower, ends.1.tower)
    }
  }
}

proof fn reaching_is_a_choice(
  puzzle: Puzzle,
  placed: [Label],
  choice: Label,
  neighbors: [Label],
  drawn: [(Label, Label)],
) {
  claim if are_drawn(puzzle, placed, drawn)
      and are_neighbors(puzzle, placed, choice.town, neighbors) {
    is_choice(puzzle, placed, choice)
      == (is_unsettled(puzzle, placed, :town(choice.town))
        and is_unsettled(puzzle, placed, :tower(choice.tower))
        and is_unblocked(puzzle, choice.tower, neighbors, drawn))
  }

  prove every b in placed {
    every c in placed {
      every d in placed {
        lines_cross(puzzle, choice.tower, b.tower, c.tower, d.tower)
          == lines_cross(puzzle, choice.tower, b.tower, d.tower, c.tower)
      }
    }
  }
}

proof fn one_left_is_forced(puzzle: Puzzle, placed: [Label], left: [Label], subject: Subject) {
  claim if are_the_choices(puzzle, placed, left) and choices_of(subject, left).size == 1 {
    is_forced(puzzle, placed, choices_of(subject, left)[0])
  }
}

spec fn are_forced_from(puzzle: Puzzle, supposed: [Label], first: Size) -> Bool {
  every i in first..supposed.size { is_forced(puzzle, supposed[..i], supposed[i]) }
}

proof fn dead_end_fails(
  puzzle: Puzzle,
  placed: [Label],
  choice: Label,
  supposed: [Label],
  stuck: Subject,
) {
  require supposed.size > placed.size, supposed[..placed.size + 1] == placed + [choice]

  spec forced = supposed[placed.size + 1..]
  claim if is_choice(puzzle, placed, choice)
      and are_forced_from(puzzle, supposed, placed.size + 1)
      and is_stuck(puzzle, supposed, stuck) {
    really_fails(puzzle, placed, Failure { choice, forced, stuck })
  }
}

// Returns the choice that the answer makes for an unplaced town or a blank tower.
pub spec fn answers_choice(answer: [Int], subject: Subject) -> Label {
  match subject {
    :town(town) => Label { town, tower: Size.of(answer.get(town) else 0) else 0 }
    :tower(tower) => Label { town: Size.of(answer.find(tower) else 0) else 0, tower }
  }
}

pub proof fn answer_is_a_choice(puzzle: Puzzle, answer: [Int], placed: [Label], subject: Subject) {
  require solves(puzzle, answer), keeps(answer, placed), is_unsettled(puzzle, placed, subject)

  spec choice = answers_choice(answer, subject)
  claim is_about(subject, choice) and is_choice(puzzle, placed, choice) and keeps(answer, [choice])

  pigeonhole_in_range(answer, tower => tower, 0, answer.size)
  prove every b in placed {
    every c in placed {
      every d in placed { not flights_cross(puzzle, choice, b, c, d) }
    }
  } by {
    answer_has_no_crossing(puzzle, answer, choice, b, c, d)
  }
}

proof fn answer_has_no_crossing(
  puzzle: Puzzle,
  answer: [Int],
  a: Label,
  b: Label,
  c: Label,
  d: Label,
) {
  require solves(puzzle, answer), keeps(answer, [a, b, c, d])
  claim not flights_cross(puzzle, a, b, c, d)
}

proof fn forced_steps_keep_answer(
  puzzle: Puzzle,
  answer: [Int],
  start: [Label],
  forced: [Label],
  count: Int,
) {
  require solves(puzzle, answer), keeps(answer, start), 0 <= count <= forced.size
  require every i in 0..forced.size { is_forced(puzzle, start + forced[..i], forced[i]) }
  claim keeps(answer, start + forced[..count])
  decreases count

  if count > 0 {
    forced_steps_keep_answer(puzzle, answer, start, forced, count - 1)
    spec (before, next) = (start + forced[..count - 1], forced[count - 1])

    // The step is the one choice of its town or of its tower, and the answer makes a choice for
    // both.
    answer_is_a_choice(puzzle, answer, before, :town(next.town))
    answer_is_a_choice(puzzle, answer, before, :tower(next.tower))
  }
}

pub proof fn answer_never_fails(puzzle: Puzzle, answer: [Int], placed: [Label], failure: Failure) {
  require solves(puzzle, answer), keeps(answer, placed), really_fails(puzzle, placed, failure)
  claim not keeps(answer, [failure.choice])

  if keeps(answer, [failure.choice]) {
    spec start = placed + [failure.choice]
    forced_steps_keep_answer(puzzle, answer, start, failure.forced, failure.forced.size)
    answer_is_a_choice(puzzle, answer, start + failure.forced, failure.stuck)
  }
}
