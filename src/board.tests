import ./model_steps { words }
import ./pairs
import ./puzzle { round_trip }
import ./ungraded

const trip = round_trip([(0, 0)])

fn at(town: Size, tower: Size) -> Label { Label { town, tower } }

test "towns come before towers, and those that are placed are left out" {
  expect open_subjects(trip, [at(0, 0), at(2, 1)]) == [:town(1), :town(3), :tower(2), :tower(3)]
}

test "a route only gets in the way once both its towns are placed" {
  expect choices(trip, [at(0, 0), at(1, 3)]).size == 4
  expect choices(trip, [at(0, 0), at(1, 3), at(2, 1)]) == []
}

test "a choice fails only if forced steps alone reach a dead end" {
  expect failure_of(trip, [at(0, 0), at(1, 3)], at(2, 1))
    == Failure { choice: at(2, 1), forced: [], stuck: :town(3) }

  // B can't be opposite A, but it takes another guess to see that.
  expect failure_of(trip, [at(0, 0)], at(1, 3)) is none

  // This one leads to an answer.
  expect failure_of(trip, [at(0, 0), at(1, 1)], at(2, 3)) is none
}

fn in_words(failure: Failure) -> Text {
  end = match failure.stuck {
    :town(town) => "no tower for {"ABCDEFGHIJ"[town..town + 1]}"
    :tower(tower) => "no town for {tower + 1}"
  }

  (failure.forced.map(label => words(pairs.of_label(label))) + [end]).join(", ")
}

test "the choices, and how each fails, are the model's, however many towns are placed" {
  set_time_limit(120s)
  solved = ungraded.make(u64(each(0..3)), each(4..=10))
  var placed = List<Label>()
  for town, tower in solved.answer {
    position = model_steps.start_of(Puzzle { ..solved.puzzle, labels: placed })
    found = choices(solved.puzzle, placed)
    expect pairs.of_labels(found) == position.choices()
    for choice in found {
      expect failure_of(solved.puzzle, placed, choice).map(failure => in_words(failure))
        == position.failure(pairs.of_label(choice))
    }

    placed.push(at(town, tower))
  }
}
