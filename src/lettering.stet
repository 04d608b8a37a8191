// Finds room beside each tower for its name and its number, away from the routes and each other.
import math { tau }

pub data Pixel { x: Int, y: Int }

// A name's box. The widths are estimates, as the viewer chooses the font.
const letter_width = 8
const half_height = 7

const directions = 24
const tower_reach = 19  // From a tower's center to just past its legs.
const ample_room = 8    // With this much space around a name, more is no better.

// A number is in smaller type, and always has this much space from a tower or other lettering.
const digit_width = 7
const digit_half_height = 6
const number_margin = 4

// One of `count` evenly spaced spots on an ellipse, clockwise from the top.
pub fn around(center: Pixel, x_radius: Int, y_radius: Int, index: Int, count: Int) -> Pixel {
  angle = tau * F64(index) / F64(count)
  Pixel {
    x: center.x + nearest(F64(x_radius) * angle.sin()),
    y: center.y - nearest(F64(y_radius) * angle.cos()),
  }
}

fn nearest(value: F64) -> Int { value.round().to_int() else panic("a position is finite") }

fn squared_distance(a: Pixel, b: Pixel) -> Int { (a.x - b.x).pow(2) + (a.y - b.y).pow(2) }

data Area { center: Pixel, half_width: Int, half_height: Int }

// The space between two areas, which is negative if they overlap.
fn Area.gap(self, other: Area) -> Int {
  max(
    (@center.x - other.center.x).abs() - @half_width - other.half_width,
    (@center.y - other.center.y).abs() - @half_height - other.half_height,
  )
}

// What has been drawn so far on a square panel. `taken` has the towers and the lettering.
pub type Sheet { size: Int, towers: List<Pixel>, taken: List<Area>, route_dots: List<Area> = [] }

pub fn Sheet.new(size: Int, towers: [Pixel]) -> Sheet {
  Sheet {
    size,
    towers,
    taken: towers.map(center => Area { center, half_width: 13, half_height: 13 }),
  }
}

// A line is kept as a row of dots, much closer together than a name is high.
pub fn Sheet.add_line(edit self, from: Pixel, to: Pixel) {
  steps = 1 + max((to.x - from.x).abs(), (to.y - from.y).abs()) / 3
  for step in 0..=steps {
    center = Pixel {
      x: from.x + (to.x - from.x) * step / steps,
      y: from.y + (to.y - from.y) * step / steps,
    }

    @route_dots.push(Area { center, half_width: 1, half_height: 1 })
  }
}

// Returns the center of the name: below its tower if there's room, and else where there's most.
// It may have to lie over a route, but it stays on the panel and nearest its own tower.
pub fn Sheet.add_name(edit self, tower: Pixel, name: Str) -> Pixel {
  @take_roomiest(@spots_beside(tower, name.size * letter_width / 2, half_height, directions / 2))
}

// Returns the center of the number: above its tower if there's room, and else where there's most.
// It may have to lie over a route, but over nothing else. Add all the names first. Only a tower's
// own name can reach the spots straight above and below it, so one of those is still free.
pub fn Sheet.add_number(edit self, tower: Pixel, number: Str) -> Pixel {
  spots = @spots_beside(tower, (number.size * digit_width).ceil_div(2), digit_half_height, 0)
  @take_roomiest(spots.filter(area => @taken.all(other => area.gap(other) >= number_margin)))
}

// The spots around a tower that are on the panel and nearest it, clockwise from `first_direction`.
fn Sheet.spots_beside(
  self,
  tower: Pixel,
  half_wide: Int,
  half_high: Int,
  first_direction: Int,
) -> List<Area> {
  var choices = List<Area>()
  for turn in 0..directions {
    center = around(
      tower,
      tower_reach + half_wide + 2,
      tower_reach + half_high + 3,
      first_direction + turn,
      directions,
    )
    area = Area { center, half_width: half_wide, half_height: half_high }
    if @room_to_edge(area) >= 0 and @is_nearest(tower, center) { choices.push(area) }
  }

  choices
}

fn Sheet.take_roomiest(edit self, choices: [Area]) -> Pixel {
  best = choices.min_by(area => -min(@room(area), ample_room))
    else panic("the map's margin and spacing leave room beside every tower")
  @taken.push(best)
  best.center
}

fn Sheet.is_nearest(self, tower: Pixel, to: Pixel) -> Bool {
  @towers.all(other => other == tower or squared_distance(tower, to) < squared_distance(other, to))
}

// The space between an area and the nearest thing to it, which may be the panel's edge.
fn Sheet.room(self, area: Area) -> Int {
  var room = @room_to_edge(area)
  for other in @taken { room = min(room, area.gap(other)) }
  for dot in @route_dots { room = min(room, area.gap(dot)) }
  room
}

fn Sheet.room_to_edge(self, area: Area) -> Int {
  min(
    min(area.center.x, @size - area.center.x) - area.half_width,
    min(area.center.y, @size - area.center.y) - area.half_height,
  )
}
