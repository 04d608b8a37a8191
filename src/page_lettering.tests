// Rule 11, and the other rules for names and numbers, on whole pages as they're read back.
import ./drawing
import ./edition { Edition }
import ./ink { Lettered }
import ./model
import ./pages { both_pages }
import ./panels { Panel, map_of, tangle_of, town_of, words_of }
import ./steps { Level }
import ./towers { TownCount }

// A name is meant for the disc that has its initial, and the numbers go in reading order.
fn lettering_on(panel: Panel) -> List<Lettered> {
  var all = List<Lettered>()
  for name in panel.names {
    (_, tower) = panel.labels().first_where(((town, _)) => town == town_of(name.words))
      else panic("no disc has this name's initial")
    all.push(Lettered { ink: model.name_ink(name.words, name.at), disc: panel.discs[tower] })
  }

  in_order = panel.discs.sorted_by(((x, y)) => (y, x))
  for i, number in panel.numbers {
    all.push(Lettered { ink: model.number_ink(number.words, number.at), disc: in_order[i] })
  }

  all
}

fn check_lettering(made: Edition) {
  numbered = if made.question.level is none { 0 } else { made.question.puzzle.size() }
  for svg in both_pages(made) {
    (tangle, map) = (tangle_of(svg), map_of(svg))
    expect words_of(map.numbers) == List.filled_by(numbered, tower => "{tower + 1}")
    ink.check_panel(tangle.side(), tangle.discs, lettering_on(tangle))
    ink.check_map(map.side(), map.discs, lettering_on(map))
  }
}

test "on both pages, each name is inside its frame, nearest its own tower and in the clear" {
  check_lettering(edition.of(u64(each(0..5)), each(4..=10)))
}

test "both graded maps number the towers in reading order, each number by its tower and in the clear" {
  set_time_limit(120s)
  check_lettering(edition.of(u64(each(0..5)), each(6..=10), each(Level.all)))
}

test "those rules hold with any number, any grade and any chosen town" (
  seed: u64,
  count: TownCount,
  level: Level?,
  town: Size,
) {
  set_time_limit(120s)
  asked = if count < 6 { none } else { level }
  check_lettering(
    edition.make(seed, count, asked, town % count) else edition.of(seed, count, asked)
  )
}

// These have shown bugs, so keep them all.
test "they hold where names are hard to fit" {
  cases: List<(u64, Int, Level?)> = [
    (1566, 10, none),  // A tower is hemmed in at the map's side.
    (2347, 6, none),   // So is one here.
    (1212, 10, none),  // The only room for a name is toward another tower.
    (1629, 8, none),   // So it is here.
    (3763, 6, none),   // Amber is next to the frame.
    (2211, 8, none),   // So is Ember.
    (1415, 6, :hard),  // Ember is next to Ashby.
    (78, 10, :hard),   // The map is crowded.
    (58, 4, none),     // The map has the fewest towns.
  ]
  (seed, count, level) = each(cases)
  check_lettering(edition.of(seed, count, level))
}

test "in a tangle of any size, there's room at every town for the widest name" {
  count = each(4..=10)
  ring = drawing.tangle(List.filled(count, "Cobalt"), []).text()
  tangle = tangle_of("<g class='uncross-tangle'>{ring}</g>")
  expect tangle.names.size == count and tangle.discs.size == count

  ink.check_panel(tangle.side(), tangle.discs, List.filled_by(count, town => {
    Lettered { ink: model.name_ink("Cobalt", tangle.names[town].at), disc: tangle.discs[town] }
  }))
}
