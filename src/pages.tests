// Tests of the puzzle that a page shows, which is read back from its SVG.
import html
import ./model
import ./names
import ./pairs
import ./panels { Panel, kind_of, leg_ends, map_of, number, position, tangle_of, town_of, words_of }
import ./steps { Level }
import ./styles { half_stroke, style_of }

const grid_line_count = 19  // Each way, for 18 squares.

// The puzzle page and the key.
pub fn both_pages(made: Edition) -> List<Text> { [puzzle_page(made.question), key_page(made)] }

// The farthest that any tower's ink gets from its center.
fn tower_reach(svg: Str) -> F64 {
  map = map_of(svg)
  var reach = 0.0
  legs = map.shapes.filter(tag => kind_of(tag) == "struts")
  for i, disc in map.all_of("circle") {
    reach = max(reach, F64(number(disc, "r")) + half_stroke(svg, disc))
    for end in leg_ends(legs[i]) {
      reach = max(reach, model.distance(end, map.discs[i]) + half_stroke(svg, legs[i]))
    }
  }

  reach
}

// Accounts for every element of the puzzle page's map.
fn check_nothing_more_on(map: Panel, question: Question) {
  (towers, labels) = (question.puzzle.size(), question.puzzle.labels.size)
  numbers = if question.level is none { 0 } else { towers }
  wanted = [
    ("g", 2),                            // The map and its grid.
    ("rect", 1),                         // The frame.
    ("path", grid_line_count + towers),  // The grid, and each tower's legs.
    ("circle", towers),
    ("text", 2 * labels + numbers),              // A label is an initial and a name.
    ("style", if numbers > 0 { 1 } else { 0 }),  // The numbers bring their own.
  ]

  for (element, count) in wanted { expect map.all_of(element).size == count }
  expect map.shapes.size == wanted.sum(((_, count)) => count)
}

test "the puzzle as it's drawn has one answer, which is the key's" {
  (seed, count) = (u64(each(0..5)), each(4..=8))
  made = edition.of(seed, count)
  svg = puzzle_page(made.question)
  (tangle, map) = (tangle_of(svg), map_of(svg))

  expect tangle.discs.size == count and map.discs.size == count
  expect model.every_answer(map.discs, tangle.flights(), map.labels()) == [made.solved.answer]
}

test "the page shows a tangle, and a map with the labels and nothing more" {
  (seed, count) = (u64(each(0..5)), each(4..=10))
  question = edition.of(seed, count).question
  (shown, svg) = (question.puzzle, puzzle_page(question))
  (tangle, map) = (tangle_of(svg), map_of(svg))

  expect tangle.flights() == pairs.of_routes(shown.routes)
  expect model.has_crossing(tangle.discs, tangle.flights())
  expect map.lines.is_empty()
  expect map.labels().sorted() == pairs.of_labels(shown.labels)
  expect words_of(map.names) == map.labels().map(((town, _)) => tangle.names[town].words)

  // Not even the order of the shapes in the file depends on the answer.
  expect tangle.flights().is_sorted() and map.discs.map(((x, y)) => (y, x)).is_sorted()
}

test "the key draws the same flights uncrossed, on the same towers, beside the same tangle" {
  (seed, count) = (u64(each(0..5)), each(4..=10))
  made = edition.of(seed, count)
  (unsolved, key) = (puzzle_page(made.question), key_page(made))
  (tangle, blank, clean) = (tangle_of(unsolved), map_of(unsolved), map_of(key))

  expect tangle_of(key) == tangle
  expect clean.discs.sorted() == blank.discs.sorted()

  // Each town is written once, on a tower of its own.
  expect clean.labels() == List.filled_by(count, town => (Int(town), Int(town)))
  expect words_of(clean.names) == words_of(tangle.names)
  expect blank.initials.all(given => clean.initials.has(given))
  expect clean.flights() == tangle.flights()
  expect not model.has_crossing(clean.discs, clean.flights())
}

test "as they're drawn, all possible routes keep a square from a third tower, and leave paper between" {
  (seed, count) = (u64(each(0..5)), each(4..=10))
  made = edition.of(seed, count)
  for svg in both_pages(made) {
    (tangle, map) = (tangle_of(svg), map_of(svg))
    grid = map.grid_lines()
    square = grid[1] - grid[0]
    expect grid == List.filled_by(grid_line_count, line => grid[0] + line * square)

    // The towers are just where the crossings were decided.
    expect map.discs.sorted()
      == made.solved.puzzle.towers.points.map(point => (grid[point.x], grid[point.y])).sorted()
    expect model.closest_pass(map.discs) > 0.9999 * F64(square)

    // Even at that distance, the paper between a route and a tower is twice as wide as the route.
    half_route = half_stroke(svg, tangle.all_of("line")[0])
    expect F64(square) - tower_reach(svg) - half_route >= 4.0 * half_route
    expect map.all_of("circle").all(disc => 2 * number(disc, "r") <= square)

    // A flight that ran behind a third town in the tangle would read as two.
    expect tangle.all_of("circle")
      .all(disc => F64(2 * number(disc, "r")) <= model.closest_pass(tangle.discs))
  }
}

test "the filled towers on both pages are just those that were given" {
  (seed, count) = (u64(each(0..5)), each(4..=10))
  made = edition.of(seed, count)
  given = map_of(puzzle_page(made.question)).initials.map(initial => initial.at)
  for svg in both_pages(made) {
    map = map_of(svg)
    for disc in map.all_of("circle") {
      at = position(disc, "cx", "cy")
      paint = style_of(svg, disc, "fill")
      expect (paint != "#fff") == given.has(at)

      // An initial in its tower's own color couldn't be read.
      letters = map.all_of("text").filter(text => position(text, "x", "y") == at)
      expect letters.all(letter => style_of(svg, letter, "fill") != paint)
    }
  }
}

test "nothing on the puzzle's map tells one blank tower from another" {
  (seed, count) = (u64(each(0..5)), each(4..=10))
  question = edition.of(seed, count).question
  map = map_of(puzzle_page(question))
  check_nothing_more_on(map, question)

  looks = map.all_of("circle")
    .map(disc => disc.attributes.filter(((name, _)) => name != "cx" and name != "cy"))
  expect Set.of(looks).size == 2  // blank and given
}

test "the tangle has the towns evenly around a ring from A on, and enough crossings" {
  (seed, count) = (u64(each(0..5)), each(4..=10))
  tangle = tangle_of(puzzle_page(edition.of(seed, count).question))
  middle = tangle.side() / 2
  radius = F64(middle - tangle.discs[0].1)
  for town, (x, y) in tangle.discs {
    angle = (360.0 * F64(town) / F64(count)).to_radians()
    expect (F64(x - middle) - radius * angle.sin()).abs() < 1.0
    expect (F64(middle - y) - radius * angle.cos()).abs() < 1.0
    expect tangle.town_at((x, y)) == town and town_of(tangle.names[town].words) == town
  }

  expect model.crossings(tangle.discs, tangle.flights()) >= count - 3
}

test "both pages have the tangle beside the map, and say at the foot how to make them again" {
  (seed, count) = (each(u64(0), 407, u64.max_value()), each(4..=10))
  made = edition.of(seed, count)
  for svg in both_pages(made) {
    (tangle, map) = (tangle_of(svg), map_of(svg))
    expect svg.contains(">No. {seed} · {count} towns · {tangle.lines.size} flights</text>")

    :start(sheet) = html.tokens(svg)[0] else panic("a page begins with its svg tag")
    (wide, high) = position(sheet, "width", "height")
    expect sheet.get("viewBox") == "0 0 {wide} {high}"

    (left, right, side) = (tangle.corner(), map.corner(), map.side())
    expect 0 <= left.0 and left.0 + side <= right.0 and right.0 + side <= wide
    expect 0 <= left.1 == right.1 and right.1 + side <= high

    reach = tower_reach(svg)
    for (x, y) in map.discs + tangle.discs { expect F64(min(min(x, y), side - max(x, y))) > reach }
  }
}

test "both graded pages end their foot with the grade, and have that grade's names" {
  (seed, count, level) = (each(u64(7), u64.max_value()), each(6..=10), each(Level.all))
  for svg in both_pages(edition.of(seed, count, level)) {
    tangle = tangle_of(svg)
    flights = tangle.lines.size
    expect svg.contains(">No. {seed} · {count} towns · {flights} flights · {level.name}</text>")
    expect words_of(tangle.names) == names.for_seed(seed, level)[..count]
    expect map_of(svg).names.all(name => words_of(tangle.names).has(name.words))
  }
}

test "a graded puzzle as it's drawn has one answer, and its map shows no more than the labels" {
  (seed, count, level) = (u64(each(0..2)), each(6..=8), each(Level.all))
  made = edition.of(seed, count, level)
  svg = puzzle_page(made.question)
  (tangle, map) = (tangle_of(svg), map_of(svg))
  expect model.every_answer(map.discs, tangle.flights(), map.labels()) == [made.solved.answer]
  expect map.labels().sorted() == pairs.of_labels(made.question.puzzle.labels)
  check_nothing_more_on(map, made.question)
}

test "both pages gain an added town at the key's tower, and its initial at the foot, and no more" {
  set_time_limit(120s)

  // An easy puzzle keeps its grade whichever town is added.
  (count, is_graded) = each((4, false), (7, false), (10, false), (6, true), (10, true))
  level: Level? = if is_graded { :easy } else { none }
  seed = u64(each(0..2))
  made = edition.of(seed, count, level)
  plain = both_pages(made)
  key = map_of(plain[1])
  for town in 0..count {
    if made.question.puzzle.is_labeled(town) { continue }
    initial = key.initials[town]
    for i, svg in both_pages(edition.of(seed, count, level, town)) {
      (map, before) = (map_of(svg), map_of(plain[i]))
      expect map.given() == (before.given() + [(Int(town), initial.at)]).sorted()
      expect Set.of(map.initials) == Set.of(before.initials + [initial])
      expect Set.of(words_of(map.names)) == Set.of(words_of(before.names + [key.names[town]]))
      expect map.discs == before.discs and map.lines == before.lines
      expect words_of(map.numbers) == words_of(before.numbers)
      expect tangle_of(svg) == tangle_of(plain[i])

      foot =
        plain[i].cut_text("class=\"uncross-footer\"").1?.cut('<').0 else panic("a page has no foot")
      expect svg.contains("{foot} · {initial.words} labeled</text>")
    }
  }
}
