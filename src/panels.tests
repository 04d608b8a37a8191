// Reads a page's SVG back as its reader would, from the drawn shapes alone.
import html

// A text, and where its center is.
pub data Writing { words: Text, at: (Int, Int) }

pub fn words_of(written: [Writing]) -> List<Text> { written.map(writing => writing.words) }

// The tangle or the map. Each list is in the order that it's drawn.
pub data Panel {
  shapes: List<html.Tag> = [],  // Every element, beginning with the panel's own group.
  discs: List<(Int, Int)> = [],
  lines: List<((Int, Int), (Int, Int))> = [],
  initials: List<Writing> = [],
  names: List<Writing> = [],
  numbers: List<Writing> = [],
}

pub fn tangle_of(svg: Str) -> Panel { read_panel(svg, "tangle") }

pub fn map_of(svg: Str) -> Panel { read_panel(svg, "map") }

fn read_panel(svg: Str, which: Str) -> Panel {
  tokens = html.tokens(svg)
  var panel = Panel {}, open_groups = 0
  for i, token in tokens {
    if open_groups > 0 and token is :end(name) and name == "g" { open_groups -= 1 }
    :start(tag) = token else continue
    if open_groups == 0 and kind_of(tag) != which { continue }
    if tag.name == "g" { open_groups += 1 }
    panel.shapes.push(tag)
    if tag.name == "circle" { panel.discs.push(position(tag, "cx", "cy")) }
    if tag.name == "line" {
      panel.lines.push((position(tag, "x1", "y1"), position(tag, "x2", "y2")))
    }

    if tag.name == "text" and kind_of(tag) is some(kind) and tokens[i + 1] is :text(words) {
      writing = Writing { words, at: position(tag, "x", "y") }
      if kind.starts_with("initial") { panel.initials.push(writing) }
      if kind == "name" { panel.names.push(writing) }
      if kind == "number" { panel.numbers.push(writing) }
    }
  }

  panel
}

pub fn Panel.all_of(self, name: Str) -> List<html.Tag> { @shapes.filter(tag => tag.name == name) }

// The width of its frame, which is square.
pub fn Panel.side(self) -> Int { number(@all_of("rect")[0], "width") }

// Its top left corner on the page. A panel is only ever moved, and never stretched.
pub fn Panel.corner(self) -> (Int, Int) {
  moved = @shapes[0].get("transform")?.strip_prefix("translate(")?.strip_suffix(")") else ""
  [x, y] = moved.words().map(word => word.to_int() else panic("a panel is moved oddly"))
    else panic("a panel isn't just moved")
  (x, y)
}

// Where the grid's lines are, which is the same across as down.
pub fn Panel.grid_lines(self) -> List<Int> {
  @all_of("path").filter(tag => tag.get("class") is none).map(tag => path_numbers(tag)[0])
}

// The town whose initial begins these words.
pub fn town_of(words: Str) -> Int { Int(words[0]) - Int(u8('A')) }

pub fn Panel.town_at(self, spot: (Int, Int)) -> Int {
  initial = @initials.first_where(writing => writing.at == spot) else panic("no town is there")
  town_of(initial.words)
}

pub fn Panel.flights(self) -> List<(Int, Int)> {
  @lines.map(((from, to)) => (@town_at(from), @town_at(to)))
}

// Each named town, with its tower.
pub fn Panel.labels(self) -> List<(Int, Int)> {
  @initials.map(initial => {
    tower = @discs.find(initial.at) else panic("a letter is on no tower")
    (town_of(initial.words), Int(tower))
  })
}

// Each filled tower's town and position, in order of town.
pub fn Panel.given(self) -> List<(Int, (Int, Int))> {
  filled = @all_of("circle").filter(disc => kind_of(disc) == "given")
  filled.map(disc => position(disc, "cx", "cy")).map(at => (@town_at(at), at)).sorted()
}

// Every element of a page, in its panels or not.
pub fn tags_of(svg: Str) -> List<html.Tag> {
  html.tokens(svg).filter_map(token => if token is :start(tag) { tag } else { none })
}

// An element's classes, without the prefix that they all have.
pub fn kind_of(tag: html.Tag) -> Text? { tag.get("class")?.replace("uncross-", "") }

pub fn number(tag: html.Tag, attribute: Str) -> Int {
  tag.get(attribute)?.to_int() else panic("{attribute} isn't a whole number")
}

pub fn position(tag: html.Tag, x: Str, y: Str) -> (Int, Int) { (number(tag, x), number(tag, y)) }

// The ends of a tower's four legs, which are drawn as a move and a line, twice.
pub fn leg_ends(struts: html.Tag) -> List<(Int, Int)> {
  var ends = List<(Int, Int)>(), x = 0, y = 0
  for step in path_numbers(struts).chunks(2) {
    x += step[0]
    y += step[1]
    ends.push((x, y))
  }

  ends
}

// The numbers in a path, without its commands.
fn path_numbers(tag: html.Tag) -> List<Int> {
  var spaced = ""
  for c in (tag.get("d") else "").chars {
    spaced.add(if c.is_digit() { "{c}" } else if c == '-' { " -" } else { " " })
  }

  spaced.words().map(word => word.to_int() else panic("a path has a stray sign"))
}
