// A slow and plain reading of the rules for steps, which calls none of the program's code. It works
// in the reader's own words, such as "C" for a town, "5" for a tower and "C at 5" for a choice.
import ./model
import ./pairs
import ./puzzle { Puzzle }

// `towers` are in the order of their numbers, and `placed` has the tower of each town, if any.
pub data Position { towers: List<(Int, Int)>, routes: List<(Int, Int)>, placed: List<Int?> }

pub fn start_of(shown: Puzzle) -> Position {
  Position {
    towers: pairs.of_points(shown.towers.points),
    routes: pairs.of_routes(shown.routes),
    placed: List.filled_by(shown.size(), town => {
      shown.labels.first_where(label => label.town == town).map(label => Int(label.tower))
    }),
  }
}

fn Position.after(self, choice: (Int, Int)) -> Position {
  var next = copy self
  next.placed[choice.0] = choice.1
  next
}

fn Position.is_choice(self, town: Int, tower: Int) -> Bool {
  if @placed[town] is not none or @placed.has(tower) { return false }
  placed = @after((town, tower)).placed
  drawn = @routes.filter(((a, b)) => placed[a] is not none and placed[b] is not none)

  // No drawn route goes to an unplaced town, so it doesn't matter where that is.
  not model.has_crossing(placed.map(at => @towers[at else 0]), drawn)
}

fn initial(town: Int) -> Text { "ABCDEFGHIJ"[town..town + 1] }

pub fn words(choice: (Int, Int)) -> Text { "{initial(choice.0)} at {choice.1 + 1}" }

// An unplaced town or a blank tower, with what's said if it has no choice, or just one.
data Open { choices: List<(Int, Int)>, if_none: Text, if_one: Text }

fn Position.open(self) -> List<Open> {
  numbers = List.filled_by(@towers.size, number => Int(number))
  fits = numbers.map(town => numbers.map(tower => @is_choice(town, tower)))
  var found = List<Open>()
  for town in numbers.filter(town => @placed[town] is none) {
    found.push(Open {
      choices: numbers.filter(tower => fits[town][tower]).map(tower => (town, tower)),
      if_none: "no tower for {initial(town)}",
      if_one: "its only tower",
    })
  }

  for tower in numbers.filter(tower => not @placed.has(tower)) {
    found.push(Open {
      choices: numbers.filter(town => fits[town][tower]).map(town => (town, tower)),
      if_none: "no town for {tower + 1}",
      if_one: "the only town that fits",
    })
  }

  found
}

pub fn Position.choices(self) -> List<(Int, Int)> {
  Set.of(@open().flat_map(open => open.choices)).keys().sorted()
}

// How a choice fails, as in "F at 5, no tower for D", or none if it doesn't.
pub fn Position.failure(self, choice: (Int, Int)) -> Text? {
  next = @after(choice)
  all = next.open()
  if all.first_where(open => open.choices.size == 0) is some(stuck) { return stuck.if_none }
  forced = (try all.first_where(open => open.choices.size == 1)).choices[0]
  "{words(forced)}, {try next.failure(forced)}"
}

// The choice that the next step places, and the lines that say why. There's one for each choice.
fn Position.step(self) -> ((Int, Int), List<Text>)? {
  all = @open()
  for width in 1..=@towers.size {
    for open in all.filter(each => each.choices.size == width) {
      if width == 1 {
        return (open.choices[0], ["{words(open.choices[0])}: {open.if_one}."])
      }

      var lines = List<Text>(), left = List<(Int, Int)>()
      for choice in open.choices {
        match @failure(choice) {
          some(how) => lines.push("{words(choice)}? Then {how}.")
          none => left.push(choice)
        }
      }

      if left.size == 1 { return (left[0], lines + ["So {words(left[0])}."]) }
    }
  }

  none
}

pub data Working { grade: Text, order: List<(Int, Int)>, lines: List<Text> }

pub fn work_out(shown: Puzzle, key: [Int]) -> Working {
  var position = start_of(shown), order = List<(Int, Int)>(), lines = List<Text>()
  var widest = 0, used_key = false
  while position.placed.find_where(at => at is none) is some(town) {
    if position.step() is some((choice, reasons)) {
      order.push(choice)
      lines.append(reasons)
      widest = max(widest, reasons.size)
    } else {
      order.push((town, key[town]))
      lines.push("The key has {words((town, key[town]))}.")
      used_key = true
    }

    position = position.after(order[order.size - 1])
  }

  by_width = if widest > 3 { "hard" } else if widest > 1 { "medium" } else { "easy" }
  Working { grade: if used_key { "beyond hard" } else { by_width }, order, lines }
}
