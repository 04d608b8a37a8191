// Draws the two panels of a page: the tangle and the map. Each is a square with its corner at 0, 0.
import markup
import ./geometry { Point, grid_size, keeps_clear, spot }
import ./lettering { Pixel, Sheet, around }
import ./puzzle { Label, Route }
import ./solver { Solved }
import ./towers { tower_number }

// This is apart from the page's style sheet, so that a page with no numbers has no trace of them.
const number_style: Html = embed "number_style.svg"

const square = 26  // Pixels to a square of the grid. It's whole, so drawing rounds no position.
const margin = 40
pub const panel_size = grid_size * square + 2 * margin

const disc_radius = 13  // Half a square, so a route always passes a disc with paper to spare.
const ring_radius = 185

// The tangle's names stand outside its ring, on an ellipse, as they're wider than they're high.
// These leave the widest name clear of its disc and of the frame, with any count of towns.
const names_x_radius = ring_radius + 50
const names_y_radius = ring_radius + 32

// How a disc that has a town is painted. It's filled if the town was given, by a label.
table Paint | disc_class: Str | initial_class: Str {
  plain     | "uncross-town"  | "uncross-on-town"
  filled    | "uncross-given" | "uncross-on-given"
}

// The towns stand around a ring in alphabetical order, which says nothing about their towers.
pub fn tangle(names: [Text], routes: [Route]) -> Html {
  center = Pixel { x: panel_size / 2, y: panel_size / 2 }
  spots =
    List.filled_by(names.size, town => around(center, ring_radius, ring_radius, town, names.size))
  var towns = List<Html>()
  for town, name in names {
    towns.push(town_disc(spots[town], name, :plain))
    towns.push(name_text(around(center, names_x_radius, names_y_radius, town, names.size), name))
  }

  lines = route_lines(spots, routes)
  """
    <rect class="uncross-panel" width="{panel_size}" height="{panel_size}" rx="10"/>
    {lines}{towns}
    """
}

// The map as the reader first sees it, with only the labeled towers named.
pub fn unsolved_map(names: [Text], points: [Point], labels: [Label], is_numbered: Bool) -> Html {
  spots = points.map(point => pixel_of(point))
  var sheet = Sheet.new(panel_size, spots)
  var parts: List<Html> = [grid()]
  for tower, at in spots {
    if labels.first_where(label => label.tower == tower) is some(label) {
      parts.push(named_tower(edit sheet, at, names[label.town], :filled))
    } else {
      parts.push(blank_tower(at))
    }
  }

  if is_numbered { parts.append(tower_numbers(edit sheet, points)) }
  Html.join(parts)
}

// The map with every tower named and every route drawn.
pub fn solved_map(names: [Text], solved: Solved, is_numbered: Bool) -> Html {
  spots = solved.answer.map(tower => pixel_of(solved.puzzle.towers.points[tower]))
  var sheet = Sheet.new(panel_size, spots)
  for route in solved.puzzle.routes { sheet.add_line(spots[route.low], spots[route.high]) }

  var parts: List<Html> = [grid()]
  parts.append(route_lines(spots, solved.puzzle.routes))
  for town, at in spots {
    paint: Paint = if solved.puzzle.is_labeled(town) { :filled } else { :plain }
    parts.push(named_tower(edit sheet, at, names[town], paint))
  }

  if is_numbered {
    parts.append(tower_numbers(edit sheet, solved.puzzle.towers.points))
  }

  Html.join(parts)
}

fn blank_tower(at: Pixel) -> Html {
  "{struts(at)}<circle class='uncross-blank' cx='{at.x}' cy='{at.y}' r='{disc_radius}'/>\n"
}

fn named_tower(edit sheet: Sheet, at: Pixel, name: Str, paint: Paint) -> Html {
  name_at = sheet.add_name(at, name)
  "{struts(at)}{town_disc(at, name, paint)}{name_text(name_at, name)}"
}

fn tower_numbers(edit sheet: Sheet, points: [Point]) -> List<Html> {
  var parts: List<Html> = [number_style]
  for tower, point in points {
    number = "{tower_number(tower)}"
    at = sheet.add_number(pixel_of(point), number)
    parts.push("<text class='uncross-number' x='{at.x}' y='{at.y}' dy='4.5'>{number}</text>\n")
  }

  parts
}

pub fn pixel_of(point: Point) -> Pixel {
  Pixel { x: margin + point.x * square, y: margin + point.y * square }
}

// The map is drawn as an exact enlargement, so routes meet on the page just where they do on the
// grid.
pub proof fn drawing_keeps_meetings(
  a: Point,
  b: Point,
  c: Point,
  d: Point,
  s: Int,
  t: Int,
  whole: Int,
) {
  claim geometry.meet_at(a, b, c, d, s, t, whole)
    == (spot(pixel_of(a).x, pixel_of(b).x, s, whole) == spot(pixel_of(c).x, pixel_of(d).x, t, whole)
      and spot(pixel_of(a).y, pixel_of(b).y, s, whole)
        == spot(pixel_of(c).y, pixel_of(d).y, t, whole))
}

// In pixels, a route that keeps clear stays two of a disc's radii from that tower's center.
pub proof fn drawing_keeps_clearance(a: Point, b: Point, tower: Point, part: Int, whole: Int) {
  require keeps_clear(a, b, tower), 0 <= part <= whole

  spec dx = spot(pixel_of(a).x, pixel_of(b).x, part, whole) - pixel_of(tower).x * whole
  spec dy = spot(pixel_of(a).y, pixel_of(b).y, part, whole) - pixel_of(tower).y * whole
  spec least = 2 * disc_radius * whole
  claim dx * dx + dy * dy >= least * least

  geometry.clear_at_every_spot(a, b, tower, part, whole)
}

fn grid() -> Html {
  (first, last) = (margin, margin + grid_size * square)
  var lines = List<Html>()
  for at in first..=last by square {
    lines.push("<path d='M{at} {first}V{last}M{first} {at}H{last}'/>")
  }

  """
    <rect class="uncross-panel uncross-land" width="{panel_size}" height="{panel_size}" rx="10"/>
    <g class="uncross-grid">{lines}</g>

    """
}

// `spots` has the position of each town.
fn route_lines(spots: [Pixel], routes: [Route]) -> List<Html> {
  routes.map(route => route_line(spots[route.low], spots[route.high]))
}

fn route_line(from: Pixel, to: Pixel) -> Html {
  "<line class='uncross-route' x1='{from.x}' y1='{from.y}' x2='{to.x}' y2='{to.y}'/>\n"
}

// A tower's four legs, as they look from above.
fn struts(at: Pixel) -> Html {
  "<path class='uncross-struts' d='M{at.x - 11} {at.y - 11}l22 22m0 -22l-22 22'/>\n"
}

fn town_disc(at: Pixel, name: Str, paint: Paint) -> Html {
  """
    <circle class="{paint.disc_class}" cx="{at.x}" cy="{at.y}" r="{disc_radius}"/>
    <text class="uncross-initial {paint.initial_class}" x="{at.x}" y="{at.y}" dy="5.5">{name[..1]}</text>

    """
}

fn name_text(center: Pixel, name: Str) -> Html {
  "<text class='uncross-name' x='{center.x}' y='{center.y}' dy='5'>{name}</text>\n"
}
