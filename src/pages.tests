// These tests read a page back as its reader would, from the drawn shapes alone.
import html
import ./maker
import ./model

data Panel {
  discs: List<(Int, Int)> = [],
  initials: List<(Text, (Int, Int))> = [],  // Each letter, and where it's written.
  lines: List<((Int, Int), (Int, Int))> = [],
  names: List<Text> = [],
}

fn position(tag: html.Tag, x: Str, y: Str) -> (Int, Int) { (number(tag, x), number(tag, y)) }

fn number(tag: html.Tag, attribute: Str) -> Int {
  tag.get(attribute)?.to_int() else panic("{attribute} isn't a whole number")
}

fn read_panel(svg: Str, id: Str) -> Panel {
  tokens = html.tokens(svg)
  var panel = Panel {}, current = ""
  for i, token in tokens {
    :start(tag) = token else continue
    if tag.get("id") is some(next) { current = next }
    if current != id { continue }
    if tag.name == "circle" { panel.discs.push(position(tag, "cx", "cy")) }
    if tag.name == "line" {
      panel.lines.push((position(tag, "x1", "y1"), position(tag, "x2", "y2")))
    }

    if tag.name == "text" and tag.get("class") is some(kind) and tokens[i + 1] is :text(words) {
      if kind.starts_with("initial") { panel.initials.push((words, position(tag, "x", "y"))) }
      if kind == "name" { panel.names.push(words) }
    }
  }

  panel
}

fn town_of(initial: Str) -> Int { Int(initial[0]) - Int(u8('A')) }

fn Panel.town_at(self, spot: (Int, Int)) -> Int {
  written = @initials.first_where(((_, at)) => at == spot) else panic("a line ends at no town")
  town_of(written.0)
}

fn Panel.flights(self) -> List<(Int, Int)> {
  @lines.map(((from, to)) => (@town_at(from), @town_at(to)))
}

// Each named town, with its tower.
fn Panel.labels(self) -> List<(Int, Int)> {
  @initials.map(
    ((initial, at)) => (
      town_of(initial),
      Int(@discs.find(at) else panic("a letter is on no tower")),
    )
  )
}

test "the puzzle as it's drawn has one answer, which is the maker's" {
  (seed, count) = (u64(each(0..5)), each(4..=8))
  solved = maker.make(seed, count)
  svg = puzzle_page(solved.puzzle, seed)
  (tangle, map) = (read_panel(svg, "tangle"), read_panel(svg, "map"))

  expect tangle.discs.size == count and map.discs.size == count
  expect model.every_answer(map.discs, tangle.flights(), map.labels()) == [solved.answer]
}

test "the page shows a tangle, and a map with the labels and nothing more" {
  (seed, count) = (u64(each(0..5)), each(4..=10))
  shown = maker.make(seed, count).puzzle
  svg = puzzle_page(shown, seed)
  (tangle, map) = (read_panel(svg, "tangle"), read_panel(svg, "map"))

  expect tangle.flights() == shown.routes.map(route => (Int(route.low), Int(route.high)))
  expect model.has_crossing(tangle.discs, tangle.flights())
  expect map.lines.is_empty()
  expect map.labels().sorted() == shown.labels.map(label => (Int(label.town), Int(label.tower)))
  expect map.names == map.labels().map(((town, _)) => tangle.names[town])

  // Not even the order of the shapes in the file depends on the answer.
  expect tangle.flights().is_sorted() and map.discs.map(((x, y)) => (y, x)).is_sorted()
}

test "the key draws the same flights uncrossed, on the same towers, beside the same tangle" {
  (seed, count) = (u64(each(0..5)), each(4..=10))
  solved = maker.make(seed, count)
  (question, key) = (puzzle_page(solved.puzzle, seed), key_page(solved, seed))
  (tangle, blank, clean) =
    (read_panel(question, "tangle"), read_panel(question, "map"), read_panel(key, "map"))

  expect read_panel(key, "tangle") == tangle
  expect clean.discs.sorted() == blank.discs.sorted()

  // Each town is written once, on a tower of its own.
  expect clean.labels() == List.filled_by(count, town => (Int(town), Int(town)))
  expect clean.names == tangle.names
  expect blank.initials.all(given => clean.initials.has(given))
  expect clean.flights() == tangle.flights()
  expect not model.has_crossing(clean.discs, clean.flights())
}
