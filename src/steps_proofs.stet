// Shows that justified steps add up to justified hints, and never stray from the answer.
part of steps

spec fn are_choices_for(
  puzzle: Puzzle,
  placed: [Label],
  subject: Subject,
  choices: [Label],
) -> Bool {
  every label: Label {
    choices.has(label) == (is_about(subject, label) and is_choice(puzzle, placed, label))
  }
}

spec fn follow_in_turn(puzzle: Puzzle, placed: [Label], taken: [Step]) -> Bool {
  every i in 0..taken.size {
    is_justified(puzzle, placed + taken[..i].map(step => step.label), taken[i])
  }
}

proof fn one_more_step(puzzle: Puzzle, placed: [Label], taken: [Step], next: Step) {
  spec before = placed + taken.map(step => step.label)
  claim if has_one_tower_each(before)
      and follow_in_turn(puzzle, placed, taken)
      and is_justified(puzzle, before, next) {
    has_one_tower_each(placed + (taken + [next]).map(step => step.label))
      and follow_in_turn(puzzle, placed, taken + [next])
  }

  prove placed + (taken + [next]).map(step => step.label) == before + [next.label]
  prove every i in 0..=taken.size { (taken + [next])[..i] == taken[..i] }
}

// The answer's own choice can't fail, so it's the one that's left.
proof fn step_keeps_answer(puzzle: Puzzle, answer: [Int], placed: [Label], step: Step) {
  require solves(puzzle, answer), keeps(answer, placed), is_justified(puzzle, placed, step)
  claim keeps(answer, [step.label])

  board.answer_is_a_choice(puzzle, answer, placed, step.subject)
  prove every failure in step.failures { not keeps(answer, [failure.choice]) } by {
    board.answer_never_fails(puzzle, answer, placed, failure)
  }
}

proof fn hint_extends_hints(puzzle: Puzzle, hints: [Hint], next: Hint) {
  require are_justified(puzzle, hints)
  require if next is :step(step) { is_justified(puzzle, labels_after(puzzle, hints), step) }
  claim are_justified(puzzle, hints + [next])
  claim labels_after(puzzle, hints + [next]) == labels_after(puzzle, hints) + [next.label()]
}

proof fn steps_extend_hints(puzzle: Puzzle, answer: [Int], hints: [Hint], taken: [Step]) {
  spec placed = labels_after(puzzle, hints)
  spec all = hints + taken.map(step => Hint.step(step))

  require solves(puzzle, answer), keeps(answer, placed), are_justified(puzzle, hints)
  require follow_in_turn(puzzle, placed, taken)

  claim labels_after(puzzle, all) == placed + taken.map(step => step.label)
  claim keeps(answer, labels_after(puzzle, all)) and are_justified(puzzle, all)

  decreases taken.size

  if taken.last() is some(last) {
    spec earlier = taken[..taken.size - 1]
    spec before = hints + earlier.map(step => Hint.step(step))
    steps_extend_hints(puzzle, answer, hints, earlier)
    step_keeps_answer(puzzle, answer, labels_after(puzzle, before), last)
  }
}
