// Finds room beside each tower for its name and its number, away from the routes and each other.
import math { tau }

pub data Pixel { x: Int, y: Int }

// The viewer chooses the font, so lettering gets the room that it takes in DejaVu, which is wider
// than Liberation. To each side of its center, a name reaches up to 5.5 pixels a letter, and 28 in
// all.
const letter_width = 11
const name_max_half_width = 28
const name_half_height = 9
const digit_width = 9
const digit_half_height = 6

const directions = 24
const tower_reach = 13  // From a tower's center to the tips of its legs, across or down.
const spacing = 4       // The least space between lettering and a tower or other lettering.
const edge_spacing = 5  // This leaves 2 pixels inside the frame's line, even in a round corner.
const ample_room = 8    // With this much space around a name, more is no better.

// One of `count` evenly spaced spots on an ellipse, clockwise from the top.
pub fn around(center: Pixel, x_radius: Int, y_radius: Int, index: Int, count: Int) -> Pixel {
  angle = tau * F64(index) / F64(count)
  Pixel {
    x: center.x + nearest(F64(x_radius) * angle.sin()),
    y: center.y - nearest(F64(y_radius) * angle.cos()),
  }
}

// One of the `directions`, clockwise from straight up, as a step across and down. Only the ratio of
// the two matters, and the step is long so that rounding them hardly changes it.
fn direction(index: Int) -> Pixel {
  length = 100
  around(Pixel { x: 0, y: 0 }, length, length, index, directions)
}

fn nearest(value: F64) -> Int { value.round().to_int() else panic("a position is finite") }

fn squared_distance(a: Pixel, b: Pixel) -> Int { (a.x - b.x).pow(2) + (a.y - b.y).pow(2) }

data Area { center: Pixel, half_width: Int, half_height: Int }

// The space between two areas, which is negative if they overlap.
fn Area.gap(self, other: Area) -> Int {
  max(
    (@center.x - other.center.x).abs() - @half_width - other.half_width,
    (@center.y - other.center.y).abs() - @half_height - other.half_height,
  )
}

// A tower, with the spots straight above and below it. Other towers' lettering keeps off this, so
// that those which are lettered first can't leave a later one with no room.
fn plot(tower: Pixel) -> Area {
  Area {
    center: tower,
    half_width: name_max_half_width,
    half_height: tower_reach + spacing + 2 * name_half_height,
  }
}

// What has been drawn so far on a square panel. `taken` has the names and the numbers.
pub type Sheet {
  size: Int,
  towers: List<Pixel>,
  taken: List<Area> = [],
  route_dots: List<Area> = [],
}

pub fn Sheet.new(size: Int, towers: [Pixel]) -> Sheet { Sheet { size, towers } }

// A line is kept as a row of dots, much closer together than a name is high.
pub fn Sheet.add_line(edit self, from: Pixel, to: Pixel) {
  steps = 1 + max((to.x - from.x).abs(), (to.y - from.y).abs()) / 3
  for step in 0..=steps {
    center = Pixel {
      x: from.x + (to.x - from.x) * step / steps,
      y: from.y + (to.y - from.y) * step / steps,
    }

    @route_dots.push(Area { center, half_width: 1, half_height: 1 })
  }
}

// Returns the center of the name: below its tower if there's room, and else where there's most.
// It may have to lie over a route, but over nothing else.
pub fn Sheet.add_name(edit self, tower: Pixel, name: Str) -> Pixel {
  half_width = min((name.size * letter_width).ceil_div(2), name_max_half_width)
  @take_roomiest(@spots_beside(tower, half_width, name_half_height, directions / 2))
}

// Returns the center of the number: above its tower if there's room, and else where there's most.
// It may have to lie over a route, but over nothing else. Add all the names first. Only a tower's
// own name can reach the spots straight above and below it, so one of those is still free.
pub fn Sheet.add_number(edit self, tower: Pixel, number: Str) -> Pixel {
  @take_roomiest(
    @spots_beside(tower, (number.size * digit_width).ceil_div(2), digit_half_height, 0)
  )
}

// The free spots around a tower, clockwise from `first_direction`. They lie along a rectangle, so
// that each just clears the tower.
fn Sheet.spots_beside(
  self,
  tower: Pixel,
  half_width: Int,
  half_height: Int,
  first_direction: Int,
) -> List<Area> {
  var choices = List<Area>()
  for turn in 0..directions {
    way = direction(first_direction + turn)

    // Dividing by the longer part takes the direction out to a side of the rectangle.
    longer = max(way.x.abs(), way.y.abs())
    center = Pixel {
      x: tower.x + (tower_reach + spacing + half_width) * way.x / longer,
      y: tower.y + (tower_reach + spacing + half_height) * way.y / longer,
    }

    area = Area { center, half_width, half_height }
    if @is_free(tower, area) and @is_nearest(tower, center) { choices.push(area) }
  }

  choices
}

fn Sheet.is_free(self, tower: Pixel, area: Area) -> Bool {
  @room_to_edge(area) >= edge_spacing
    and @taken.all(other => area.gap(other) >= spacing)
    and @towers.all(other => other == tower or area.gap(plot(other)) >= spacing)
}

fn Sheet.take_roomiest(edit self, choices: [Area]) -> Pixel {
  best = choices.min_by(area => -min(@room(area), ample_room))
    else panic("the map's margin and spacing leave room beside every tower")
  @taken.push(best)
  best.center
}

fn Sheet.is_nearest(self, tower: Pixel, to: Pixel) -> Bool {
  @towers.all(other => other == tower or squared_distance(tower, to) < squared_distance(other, to))
}

// The space between an area and the nearest lettering or route, or the panel's edge.
fn Sheet.room(self, area: Area) -> Int {
  var room = @room_to_edge(area)
  for other in @taken { room = min(room, area.gap(other)) }
  for dot in @route_dots { room = min(room, area.gap(dot)) }
  room
}

fn Sheet.room_to_edge(self, area: Area) -> Int {
  min(
    min(area.center.x, @size - area.center.x) - area.half_width,
    min(area.center.y, @size - area.center.y) - area.half_height,
  )
}
