// These tests read a page back as its reader would, from the drawn shapes alone.
import html
import ./model
import ./names
import ./pairs
import ./steps { Level }
import ./towers { TownCount }

data Panel {
  discs: List<(Int, Int)> = [],
  initials: List<(Text, (Int, Int))> = [],  // Each letter, and where it's written.
  lines: List<((Int, Int), (Int, Int))> = [],
  names: List<Text> = [],
  numbers: List<(Text, (Int, Int))> = [],  // Each tower's number, and where it's written.
  shapes: List<html.Tag> = [],             // Every element, in the order that it's drawn.
}

fn position(tag: html.Tag, x: Str, y: Str) -> (Int, Int) { (number(tag, x), number(tag, y)) }

fn number(tag: html.Tag, attribute: Str) -> Int {
  tag.get(attribute)?.to_int() else panic("{attribute} isn't a whole number")
}

// An element's classes, without the prefix that they all have.
fn kind_of(tag: html.Tag) -> Text? { tag.get("class")?.replace("uncross-", "") }

fn read_panel(svg: Str, which: Str) -> Panel {
  tokens = html.tokens(svg)
  var panel = Panel {}, open_groups = 0
  for i, token in tokens {
    if open_groups > 0 and token is :end(name) and name == "g" { open_groups -= 1 }
    :start(tag) = token else continue
    if open_groups == 0 and kind_of(tag) != which { continue }
    if tag.name == "g" { open_groups += 1 }
    panel.shapes.push(tag)
    if tag.name == "circle" { panel.discs.push(position(tag, "cx", "cy")) }
    if tag.name == "line" {
      panel.lines.push((position(tag, "x1", "y1"), position(tag, "x2", "y2")))
    }

    if tag.name == "text" and kind_of(tag) is some(kind) and tokens[i + 1] is :text(words) {
      if kind.starts_with("initial") { panel.initials.push((words, position(tag, "x", "y"))) }
      if kind == "name" { panel.names.push(words) }
      if kind == "number" { panel.numbers.push((words, position(tag, "x", "y"))) }
    }
  }

  panel
}

fn town_of(initial: Str) -> Int { Int(initial[0]) - Int(u8('A')) }

fn Panel.town_at(self, spot: (Int, Int)) -> Int {
  written = @initials.first_where(((_, at)) => at == spot) else panic("a line ends at no town")
  town_of(written.0)
}

fn Panel.flights(self) -> List<(Int, Int)> {
  @lines.map(((from, to)) => (@town_at(from), @town_at(to)))
}

// Each named town, with its tower.
fn Panel.labels(self) -> List<(Int, Int)> {
  @initials.map(
    ((initial, at)) => (
      town_of(initial),
      Int(@discs.find(at) else panic("a letter is on no tower")),
    )
  )
}

fn Panel.all_of(self, name: Str) -> List<html.Tag> { @shapes.filter(tag => tag.name == name) }

// Each selector in a page's style sheets, with what it sets.
fn style_rules(svg: Str) -> List<(Text, Text)> {
  tokens = html.tokens(svg)
  var rules = List<(Text, Text)>()
  for i, token in tokens {
    if token is :start(tag) and tag.name == "style" and tokens[i + 1] is :text(sheet) {
      for rule in sheet.trim().trim_suffix("}").split('}') {
        (selectors, some(body)) = rule.cut('\{') else panic("a rule has no body")
        for selector in selectors.split(',') { rules.push((selector.trim(), body.trim())) }
      }
    }
  }

  rules
}

// What the page's style sheet sets for a shape, by the last rule that names one of its classes.
fn style_of(svg: Str, tag: html.Tag, property: Str) -> Text? {
  classes = (tag.get("class") else "").words().map(class => ".uncross .{class}")
  var found: Text? = none
  for (selector, body) in style_rules(svg) {
    if not classes.has(selector) { continue }
    for setting in body.split(';') {
      if setting.trim().strip_prefix("{property}: ") is some(value) { found = value }
    }
  }

  found
}

// How far a shape's outline spreads to each side.
fn half_stroke(svg: Str, tag: html.Tag) -> F64 {
  (style_of(svg, tag, "stroke-width")?.to_float() else panic("a stroke has no width")) / 2.0
}

// The numbers in a path, without its commands.
fn path_numbers(tag: html.Tag) -> List<Int> {
  var spaced = ""
  for c in (tag.get("d") else "").chars {
    spaced.add(if c.is_digit() { "{c}" } else if c == '-' { " -" } else { " " })
  }

  spaced.words().map(word => word.to_int() else panic("a path has a stray sign"))
}

// Where the grid's lines are, which is the same across as down.
fn Panel.grid_lines(self) -> List<Int> {
  @all_of("path").filter(tag => tag.get("class") is none).map(tag => path_numbers(tag)[0])
}

// The ends of each tower's four legs, which are drawn as a move and a line, twice.
fn leg_ends(struts: html.Tag) -> List<(Int, Int)> {
  var ends = List<(Int, Int)>(), x = 0, y = 0
  for step in path_numbers(struts).chunks(2) {
    x += step[0]
    y += step[1]
    ends.push((x, y))
  }

  ends
}

// The farthest that any tower's ink gets from its center.
fn Panel.tower_reach(self, svg: Str) -> F64 {
  var reach = 0.0
  legs = @shapes.filter(tag => kind_of(tag) == "struts")
  for i, disc in @all_of("circle") {
    reach = max(reach, F64(number(disc, "r")) + half_stroke(svg, disc))
    for end in leg_ends(legs[i]) {
      reach = max(reach, model.distance(end, @discs[i]) + half_stroke(svg, legs[i]))
    }
  }

  reach
}

// The puzzle page and the key.
fn both_pages(made: Edition) -> List<Text> { [puzzle_page(made.question), key_page(made)] }

test "the puzzle as it's drawn has one answer, which is the maker's" {
  (seed, count) = (u64(each(0..5)), each(4..=8))
  made = edition.of(seed, count)
  svg = puzzle_page(made.question)
  (tangle, map) = (read_panel(svg, "tangle"), read_panel(svg, "map"))

  expect tangle.discs.size == count and map.discs.size == count
  expect model.every_answer(map.discs, tangle.flights(), map.labels()) == [made.solved.answer]
}

test "the page shows a tangle, and a map with the labels and nothing more" {
  (seed, count) = (u64(each(0..5)), each(4..=10))
  question = edition.of(seed, count).question
  (shown, svg) = (question.puzzle, puzzle_page(question))
  (tangle, map) = (read_panel(svg, "tangle"), read_panel(svg, "map"))

  expect tangle.flights() == pairs.of_routes(shown.routes)
  expect model.has_crossing(tangle.discs, tangle.flights())
  expect map.lines.is_empty()
  expect map.labels().sorted() == pairs.of_labels(shown.labels)
  expect map.names == map.labels().map(((town, _)) => tangle.names[town])

  // Not even the order of the shapes in the file depends on the answer.
  expect tangle.flights().is_sorted() and map.discs.map(((x, y)) => (y, x)).is_sorted()
}

test "the key draws the same flights uncrossed, on the same towers, beside the same tangle" {
  (seed, count) = (u64(each(0..5)), each(4..=10))
  made = edition.of(seed, count)
  (question, key) = (puzzle_page(made.question), key_page(made))
  (tangle, blank, clean) =
    (read_panel(question, "tangle"), read_panel(question, "map"), read_panel(key, "map"))

  expect read_panel(key, "tangle") == tangle
  expect clean.discs.sorted() == blank.discs.sorted()

  // Each town is written once, on a tower of its own.
  expect clean.labels() == List.filled_by(count, town => (Int(town), Int(town)))
  expect clean.names == tangle.names
  expect blank.initials.all(given => clean.initials.has(given))
  expect clean.flights() == tangle.flights()
  expect not model.has_crossing(clean.discs, clean.flights())
}

test "as they're drawn, all possible routes keep a square from a third tower, and leave paper between" {
  (seed, count) = (u64(each(0..5)), each(4..=10))
  made = edition.of(seed, count)
  for svg in both_pages(made) {
    (tangle, map) = (read_panel(svg, "tangle"), read_panel(svg, "map"))
    grid = map.grid_lines()
    square = grid[1] - grid[0]
    expect grid == List.filled_by(19, line => grid[0] + line * square)

    // The towers are just where the crossings were decided.
    expect map.discs.sorted()
      == made.solved.puzzle.towers.points.map(point => (grid[point.x], grid[point.y])).sorted()
    expect model.closest_pass(map.discs) > 0.9999 * F64(square)

    // Even at that distance, the paper between a route and a tower is twice as wide as the route.
    half_route = half_stroke(svg, tangle.all_of("line")[0])
    expect F64(square) - map.tower_reach(svg) - half_route >= 4.0 * half_route
    expect map.all_of("circle").all(disc => 2 * number(disc, "r") <= square)

    // A flight that ran behind a third town in the tangle would read as two.
    expect tangle.all_of("circle")
      .all(disc => F64(2 * number(disc, "r")) <= model.closest_pass(tangle.discs))
  }
}

test "the filled towers on both pages are just those that were given" {
  (seed, count) = (u64(each(0..5)), each(4..=10))
  made = edition.of(seed, count)
  question = puzzle_page(made.question)
  given = read_panel(question, "map").initials.map(((_, at)) => at)
  for svg in [question, key_page(made)] {
    map = read_panel(svg, "map")
    for disc in map.all_of("circle") {
      at = position(disc, "cx", "cy")
      paint = style_of(svg, disc, "fill")
      expect (paint != "#fff") == given.has(at)

      // An initial in its tower's own color couldn't be read.
      letters = map.all_of("text").filter(text => position(text, "x", "y") == at)
      expect letters.all(letter => style_of(svg, letter, "fill") != paint)
    }
  }
}

// Where each of `names` is written.
fn Panel.name_spots(self) -> List<(Int, Int)> {
  @all_of("text").filter(tag => kind_of(tag) == "name").map(text => position(text, "x", "y"))
}

fn Panel.name_at(self, name: Str) -> (Int, Int) {
  @name_spots()[@names.find_where(other => other == name) else panic("no such name")]
}

fn check_names_on(svg: Str) {
  (tangle, map) = (read_panel(svg, "tangle"), read_panel(svg, "map"))
  for panel in [tangle, map] {
    var drawn = panel.numbers.map(((digits, at)) => model.number_ink(digits, at))
    for name in panel.names {
      ink = model.name_ink(name, panel.name_at(name))
      expect ink.is_in_frame(number(panel.all_of("rect")[0], "width"))
      expect model.nearest_towers(panel.discs, ink.at).map(at => panel.town_at(at))
        == [town_of(name)]
      expect panel.discs.all(disc => ink.is_clear_of_disc(disc))
      expect drawn.all(other => ink.is_clear_of(other))
      drawn.push(ink)
    }
  }
}

fn check_names(seed: u64, count: Int, level: Level? = none) {
  for svg in both_pages(edition.of(seed, count, level)) { check_names_on(svg) }
}

test "on both pages, each name is inside its frame, nearest its own tower and in the clear" {
  check_names(u64(each(0..5)), each(4..=10))
}

test "so it is with any number, any grade and any chosen town" (
  seed: u64,
  count: TownCount,
  level: Level?,
  town: Size,
) {
  set_time_limit(120s)
  asked = if count < 6 { none } else { level }
  made = edition.make(seed, count, asked, town % count) else edition.of(seed, count, asked)
  for svg in both_pages(made) { check_names_on(svg) }
}

test "so it is on the pages that the owner tried" {
  cases: List<(u64, Int, Level?)> = [
    (3763, 6, none),
    (2211, 8, none),
    (1415, 6, :hard),
    (78, 10, :hard),
    (58, 4, none),
  ]
  (seed, count, level) = each(cases)
  check_names(seed, count, level)
}

test "a name stays inside the frame, where its tower is hemmed in at the map's side" {
  (seed, count) = each((1566, 10), (2347, 6))
  check_names(u64(seed), count)
}

test "a name stays nearest its own tower, where the only room is toward another" {
  (seed, count) = each((1212, 10), (1629, 8))
  check_names(u64(seed), count)
}

// In DejaVu Serif, each of these two reaches 26 pixels to either side.
test "Amber and Ember keep 2 pixels inside the frame's line" {
  (seed, count, name) = each((u64(3763), 6, "Amber"), (u64(2211), 8, "Ember"))
  (x, _) = read_panel(key_page(edition.of(seed, count)), "map").name_at(name)
  expect x - 26 >= 3
}

// In DejaVu Serif, Ashby reaches 23 pixels to either side.
test "Ember and Ashby read as two names" {
  map = read_panel(key_page(edition.of(1415, 6, :hard)), "map")
  (ember, ashby) = (map.name_at("Ember"), map.name_at("Ashby"))
  expect (ember.0 - ashby.0).abs() > 26 + 23 or (ember.1 - ashby.1).abs() > 18
}

test "nothing on the puzzle's map tells one blank tower from another" {
  (seed, count) = (u64(each(0..5)), each(4..=10))
  question = edition.of(seed, count).question
  (shown, map) = (question.puzzle, read_panel(puzzle_page(question), "map"))

  // Every element is accounted for: the panel, the grid, the towers and two texts for each label.
  expect map.all_of("g").size == 2 and map.all_of("rect").size == 1
  expect map.all_of("path").size == 19 + count and map.all_of("text").size == 2 * shown.labels.size
  expect map.shapes.size == 3 + 19 + 2 * count + 2 * shown.labels.size

  looks = map.all_of("circle")
    .map(disc => disc.attributes.filter(((name, _)) => name != "cx" and name != "cy"))
  expect Set.of(looks).size == 2  // blank and given
}

test "the tangle has the towns evenly around a ring from A on, and enough crossings" {
  (seed, count) = (u64(each(0..5)), each(4..=10))
  tangle = read_panel(puzzle_page(edition.of(seed, count).question), "tangle")
  middle = number(tangle.all_of("rect")[0], "width") / 2
  radius = F64(middle - tangle.discs[0].1)
  for town, (x, y) in tangle.discs {
    angle = (360.0 * F64(town) / F64(count)).to_radians()
    expect (F64(x - middle) - radius * angle.sin()).abs() < 1.0
    expect (F64(middle - y) - radius * angle.cos()).abs() < 1.0
    expect tangle.town_at((x, y)) == town and town_of(tangle.names[town]) == town
  }

  expect model.crossings(tangle.discs, tangle.flights()) >= count - 3
}

// The top left corner of a panel on its page. A panel is only ever moved, and never stretched.
fn Panel.corner(self) -> (Int, Int) {
  moved = @shapes[0].get("transform")?.strip_prefix("translate(")?.strip_suffix(")") else ""
  [x, y] = moved.words().map(word => word.to_int() else panic("a panel is moved oddly"))
    else panic("a panel isn't just moved")
  (x, y)
}

test "both pages have the tangle beside the map, and say at the foot how to make them again" {
  (seed, count) = (each(u64(0), 407, u64.max_value()), each(4..=10))
  made = edition.of(seed, count)
  for svg in both_pages(made) {
    (tangle, map) = (read_panel(svg, "tangle"), read_panel(svg, "map"))
    expect svg.contains(">No. {seed} · {count} towns · {tangle.lines.size} flights</text>")

    :start(sheet) = html.tokens(svg)[0] else panic("a page begins with its svg tag")
    (wide, high) = position(sheet, "width", "height")
    expect sheet.get("viewBox") == "0 0 {wide} {high}"

    (left, right, side) = (tangle.corner(), map.corner(), number(map.all_of("rect")[0], "width"))
    expect 0 <= left.0 and left.0 + side <= right.0 and right.0 + side <= wide
    expect 0 <= left.1 == right.1 and right.1 + side <= high

    reach = map.tower_reach(svg)
    for (x, y) in map.discs + tangle.discs { expect F64(min(min(x, y), side - max(x, y))) > reach }
  }
}

test "both graded pages end their foot with the grade, and have that grade's names" {
  (seed, count, level) = (each(u64(7), u64.max_value()), each(6..=10), each(Level.all))
  for svg in both_pages(edition.of(seed, count, level)) {
    tangle = read_panel(svg, "tangle")
    flights = tangle.lines.size
    expect svg.contains(">No. {seed} · {count} towns · {flights} flights · {level.name}</text>")
    expect tangle.names == names.for_seed(seed, level)[..count]
    expect read_panel(svg, "map").names.all(name => tangle.names.has(name))
  }
}

test "both graded maps number the towers in reading order, each number by its tower and in the clear" {
  set_time_limit(120s)
  count = each(6..=10)
  for svg in both_pages(edition.of(u64(each(0..5)), count, each(Level.all))) {
    map = read_panel(svg, "map")
    in_order = map.discs.sorted_by(((x, y)) => (y, x))
    var drawn = map.discs.map(at => model.tower_ink(at))
    for i, at in map.name_spots() { drawn.push(model.name_ink(map.names[i], at)) }

    expect map.numbers.size == count
    for i, (digits, at) in map.numbers {
      expect digits == "{i + 1}" and model.nearest_towers(map.discs, at) == [in_order[i]]
      expect model.number_ink(digits, at).is_in_frame(number(map.all_of("rect")[0], "width"))
      expect drawn.all(other => model.number_ink(digits, at).is_clear_of(other))
      drawn.push(model.number_ink(digits, at))
    }
  }
}

test "a graded puzzle as it's drawn has one answer, and its map shows no more than the labels" {
  (seed, count, level) = (u64(each(0..2)), each(6..=8), each(Level.all))
  made = edition.of(seed, count, level)
  svg = puzzle_page(made.question)
  (tangle, map) = (read_panel(svg, "tangle"), read_panel(svg, "map"))
  expect model.every_answer(map.discs, tangle.flights(), map.labels()) == [made.solved.answer]

  // Beside what an ungraded map has, there are only the numbers and their style.
  labels = made.solved.puzzle.labels
  expect map.labels().sorted() == pairs.of_labels(labels)
  expect map.shapes.size == 3 + 19 + 2 * count + 2 * labels.size + 1 + count
}

// Each filled tower's town and position, in order of town.
fn Panel.given(self) -> List<(Int, (Int, Int))> {
  filled = @all_of("circle").filter(disc => kind_of(disc) == "given")
  filled.map(disc => position(disc, "cx", "cy")).map(at => (@town_at(at), at)).sorted()
}

test "both pages gain an added town at the key's tower, and its initial at the foot, and no more" {
  set_time_limit(120s)

  // An easy puzzle keeps its grade whichever town is added.
  (count, is_graded) = each((4, false), (7, false), (10, false), (6, true), (10, true))
  level: Level? = if is_graded { :easy } else { none }
  seed = u64(each(0..2))
  made = edition.of(seed, count, level)
  plain = both_pages(made)
  key = read_panel(plain[1], "map")
  for town in 0..count {
    if made.question.puzzle.is_labeled(town) { continue }
    (letter, at) = key.initials[town]
    for i, svg in both_pages(edition.of(seed, count, level, town)) {
      (map, before) = (read_panel(svg, "map"), read_panel(plain[i], "map"))
      expect map.given() == (before.given() + [(Int(town), at)]).sorted()
      expect Set.of(map.initials) == Set.of(before.initials + [(letter, at)])
      expect Set.of(map.names) == Set.of(before.names + [key.names[town]])
      expect map.discs == before.discs and map.lines == before.lines
      expect map.numbers.map(((digits, _)) => digits) == before.numbers.map(((digits, _)) => digits)
      expect read_panel(svg, "tangle") == read_panel(plain[i], "tangle")

      foot =
        plain[i].cut_text("class=\"uncross-footer\"").1?.cut('<').0 else panic("a page has no foot")
      expect svg.contains("{foot} · {letter} labeled</text>")
    }
  }
}

test "in a tangle of any size, there's room at every town for the widest name" {
  ring = drawing.tangle(List.filled(each(4..=10), "Cobalt"), []).text()
  panel = read_panel("<g class='uncross-tangle'>{ring}</g>", "tangle")
  inks = panel.name_spots().map(at => model.name_ink("Cobalt", at))
  expect inks.size == panel.discs.size >= 4
  for i, ink in inks {
    expect ink.is_in_frame(panel_size) and panel.discs.all(disc => ink.is_clear_of_disc(disc))
    expect inks[..i].all(other => ink.is_clear_of(other))
  }
}

test "a pasted page leaves the book's captions, titles and other drawings alone" {
  for svg in both_pages(edition.of(1415, 6, :hard)) {
    selectors = style_rules(svg).map(((selector, _)) => selector)
    for theirs in [".caption", ".title", ".name", ".number", ".footer", "text"] {
      expect not selectors.has(theirs)
    }
  }
}

// Both pages of an ungraded puzzle, and both of a graded one.
fn each_kind_of_page(seed: u64) -> List<Text> {
  both_pages(edition.of(seed, 5)) + both_pages(edition.of(seed, 6, :easy))
}

fn tags_of(svg: Str) -> List<html.Tag> {
  html.tokens(svg).filter_map(token => if token is :start(tag) { tag } else { none })
}

test "every style rule picks only what's inside a page" (seed: u64) {
  set_time_limit(120s)
  for svg in each_kind_of_page(seed) {
    root = tags_of(svg)[0].get("class") else "no class"
    expect not style_rules(svg).is_empty()
    for (selector, _) in style_rules(svg) {
      // With just names and spaces after the root, it can't step out to a sibling or a parent.
      expect selector.starts_with(".{root} ")
      expect selector.bytes.all(c => c is 'a'..='z' | '-' | '.' | ' ')
    }
  }
}

// An id belongs to the whole book, and would take over its links and references to that name.
test "a page only draws, and has no id or class that a book might use" (seed: u64) {
  set_time_limit(120s)
  for svg in each_kind_of_page(seed) {
    for tag in tags_of(svg) {
      expect tag.name is "svg" | "title" | "style" | "g" | "rect" | "circle" | "line" | "path"
        | "text"
      expect tag.get("id") is none
      expect (tag.get("class") else "").words().all(class => class.starts_with("uncross"))
    }
  }
}

// The style rules of `sheets` that could pick something on a page, in order.
fn rules_that_reach(svg: Str, sheets: Str) -> List<(Text, Text)> {
  var used = Set<Text>()
  for tag in tags_of(svg) {
    used.add(tag.name)
    for class in (tag.get("class") else "").words() { used.add(".{class}") }
  }

  style_rules(sheets).filter(((selector, _)) => selector.words().all(part => used.has(part)))
}

test "another page in the book only repeats a page's own rules" (first: u64, second: u64) {
  set_time_limit(120s)
  for svg in each_kind_of_page(first) {
    own = rules_that_reach(svg, svg)
    for other in each_kind_of_page(second) {
      // The numbers' rules come last, and only a graded page has them.
      theirs = rules_that_reach(svg, other)
      expect theirs == own.first_items(theirs.size)
    }
  }
}
