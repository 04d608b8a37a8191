// Finds room beside each tower for its town's name, away from the routes and the other names.
import math { tau }

pub data Pixel { x: Int, y: Int }

// A name's box. The widths are estimates, as the viewer chooses the font.
const letter_width = 8
const half_height = 7

const directions = 24
const tower_reach = 19  // From a tower's center to just past its legs.
const ample_room = 8    // With this much space around a name, more is no better.

// One of `count` evenly spaced spots on an ellipse, clockwise from the top.
pub fn around(center: Pixel, x_radius: Int, y_radius: Int, index: Int, count: Int) -> Pixel {
  angle = tau * F64(index) / F64(count)
  Pixel {
    x: center.x + nearest(F64(x_radius) * angle.sin()),
    y: center.y - nearest(F64(y_radius) * angle.cos()),
  }
}

fn nearest(value: F64) -> Int { value.round().to_int() else panic("a position is finite") }

fn squared_distance(a: Pixel, b: Pixel) -> Int { (a.x - b.x).pow(2) + (a.y - b.y).pow(2) }

data Area { center: Pixel, half_width: Int, half_height: Int }

// The space between two areas, which is negative if they overlap.
fn Area.gap(self, other: Area) -> Int {
  max(
    (@center.x - other.center.x).abs() - @half_width - other.half_width,
    (@center.y - other.center.y).abs() - @half_height - other.half_height,
  )
}

// What has been drawn so far on a square panel.
pub type Sheet { size: Int, towers: List<Pixel>, taken: List<Area> }

pub fn Sheet.new(size: Int, towers: [Pixel]) -> Sheet {
  Sheet {
    size,
    towers,
    taken: towers.map(center => Area { center, half_width: 13, half_height: 13 }),
  }
}

// A line is kept as a row of dots, much closer together than a name is high.
pub fn Sheet.add_line(edit self, from: Pixel, to: Pixel) {
  steps = 1 + max((to.x - from.x).abs(), (to.y - from.y).abs()) / 3
  for step in 0..=steps {
    center = Pixel {
      x: from.x + (to.x - from.x) * step / steps,
      y: from.y + (to.y - from.y) * step / steps,
    }

    @taken.push(Area { center, half_width: 1, half_height: 1 })
  }
}

// Returns the center of the name: below its tower if there's room, and else where there's most.
// It may have to lie over a route, but it stays on the panel and nearest its own tower.
pub fn Sheet.add_name(edit self, tower: Pixel, name: Str) -> Pixel {
  half_width = name.size * letter_width / 2
  var choices = List<Area>()
  for turn in 0..directions {
    direction = directions / 2 + turn
    center = around(
      tower,
      tower_reach + half_width + 2,
      tower_reach + half_height + 3,
      direction,
      directions,
    )
    area = Area { center, half_width, half_height }
    if @room_to_edge(area) >= 0 and @is_nearest(tower, center) { choices.push(area) }
  }

  best = choices.min_by(area => -min(@room(area), ample_room))
    else panic("the map's margin and spacing leave room below every tower")
  @taken.push(best)
  best.center
}

fn Sheet.is_nearest(self, tower: Pixel, to: Pixel) -> Bool {
  @towers.all(other => other == tower or squared_distance(tower, to) < squared_distance(other, to))
}

// The space between an area and the nearest thing to it, which may be the panel's edge.
fn Sheet.room(self, area: Area) -> Int {
  var room = @room_to_edge(area)
  for other in @taken { room = min(room, area.gap(other)) }
  room
}

fn Sheet.room_to_edge(self, area: Area) -> Int {
  min(
    min(area.center.x, @size - area.center.x) - area.half_width,
    min(area.center.y, @size - area.center.y) - area.half_height,
  )
}
