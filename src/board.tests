import ./model_steps { words }
import ./puzzle { Route }
import ./towers { Towers }
import ./ungraded

// A round trip of four towns, for the corners of a square, with A at the top left.
fn round_trip() -> Puzzle {
  corners = [(0, 0), (9, 0), (0, 9), (9, 9)].map(((x, y)) => Point { x, y })
  Puzzle {
    towers: Towers.of(corners) else panic("a square has clear lines"),
    routes: [(0, 1), (1, 2), (2, 3), (0, 3)].map(((low, high)) => Route { low, high }),
    labels: [at(0, 0)],
  }
}

fn at(town: Size, tower: Size) -> Label { Label { town, tower } }

fn pair(label: Label) -> (Int, Int) { (label.town, label.tower) }

test "towns come before towers, and those that are placed are left out" {
  expect open_subjects(round_trip(), [at(0, 0), at(2, 1)])
    == [:town(1), :town(3), :tower(2), :tower(3)]
}

test "a route only gets in the way once both its towns are placed" {
  expect choices(round_trip(), [at(0, 0), at(1, 3)]).size == 4
  expect choices(round_trip(), [at(0, 0), at(1, 3), at(2, 1)]) == []
}

test "a choice fails only if forced steps alone reach a dead end" {
  expect failure_of(round_trip(), [at(0, 0), at(1, 3)], at(2, 1))
    == Failure { choice: at(2, 1), forced: [], stuck: :town(3) }

  // B can't be opposite A, but it takes another guess to see that.
  expect failure_of(round_trip(), [at(0, 0)], at(1, 3)) is none

  // This one leads to an answer.
  expect failure_of(round_trip(), [at(0, 0), at(1, 1)], at(2, 3)) is none
}

fn in_words(failure: Failure) -> Text {
  end = match failure.stuck {
    :town(town) => "no tower for {"ABCDEFGHIJ"[town..town + 1]}"
    :tower(tower) => "no town for {tower + 1}"
  }

  (failure.forced.map(label => words(pair(label))) + [end]).join(", ")
}

test "the choices, and how each fails, are the model's, however many towns are placed" {
  set_time_limit(120s)
  solved = ungraded.make(u64(each(0..3)), each(4..=10))
  var placed = List<Label>()
  for town, tower in solved.answer {
    position = model_steps.start_of(Puzzle { ..solved.puzzle, labels: placed })
    found = choices(solved.puzzle, placed)
    expect found.map(choice => pair(choice)) == position.choices()
    for choice in found {
      expect failure_of(solved.puzzle, placed, choice).map(failure => in_words(failure))
        == position.failure(pair(choice))
    }

    placed.push(at(town, tower))
  }
}
