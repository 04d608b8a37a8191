// The map of mooring towers, on which no possible route passes close to a third tower.
import random
import ./geometry { Point, grid_size, keeps_clear, squared_distance, turn }

pub type TownCount = Int where 4 <= it <= 10

const min_spacing = 3  // In squares. This leaves room to draw a tower and write its name.

// Whether the line between any two of the points keeps clear of all the others.
pub fn has_clear_lines(points: [Point]) -> Bool {
  every a in 0..points.size {
    every b in 0..points.size {
      every c in 0..points.size {
        a == b or c == a or c == b or keeps_clear(points[a], points[b], points[c])
      }
    }
  }
}

pub type Towers { pub readonly points: List<Point> }
  claim has_clear_lines(@points)

// Returns none if some possible route would pass too close to a third tower.
pub fn Towers.of(take points: List<Point>) -> Towers? {
  claim (result is not none) == has_clear_lines(old points)
  claim if result is some(towers) { towers.points == old points }

  if has_clear_lines(points) { Towers { points } } else { none }
}

// These two take their numbers from NOTES.md and not from the code, so that they can't change with
// it.
pub spec fn are_spaced(points: [Point]) -> Bool {
  every a in 0..points.size {
    every b in 0..a {
      (dx, dy) = (points[a].x - points[b].x, points[a].y - points[b].y)
      dx * dx + dy * dy >= 3 * 3
    }
  }
}

pub spec fn reach_each_side(points: [Point]) -> Bool {
  (any point in points { point.x <= 2 })
    and (any point in points { grid_size - point.x <= 2 })
    and (any point in points { point.y <= 2 })
    and (any point in points { grid_size - point.y <= 2 })
}

// What a reader calls a tower. They're in reading order: top to bottom, then left to right.
pub fn tower_number(tower: Size) -> Int { tower + 1 }

// Returns towers that fill the map, in reading order.
pub fn scatter(edit rng: random.Rng, count: TownCount) -> Towers {
  claim result.points.size == count
  claim are_spaced(result.points) and reach_each_side(result.points)

  loop {
    points = try_points(edit rng, count)
    if points.size == count and fills_map(points) and has_inland_towers(points) {
      spec unsorted = points
      in_order = points.sorted_by(point => (point.y, point.x))
      proof permutation_all_pairs(in_order, unsorted, (a, b) => squared_distance(a, b) >= 3 * 3)
      return Towers.of(in_order) else panic("each point had room when it was added")
    }
  }
}

// Adds points at random, until there are `count` or the map has no room for another.
fn try_points(edit rng: random.Rng, count: TownCount) -> List<Point> {
  claim are_spaced(result)

  var free = List<Point>(), points = List<Point>()
  for y in 0..=grid_size {
    for x in 0..=grid_size { free.push(Point { x, y }) }
  }

  while points.size < count and rng.choice(free) is some(chosen) {
    invariant every spot in free {
      every point in points { squared_distance(point, spot) >= 3 * 3 }
    }

    free.retain(spot => leaves_room(points, chosen, spot))
    points.push(chosen)
  }

  points
}

// Whether a spot that had room beside `points` still does once `added` joins them.
fn leaves_room(points: [Point], added: Point, spot: Point) -> Bool {
  squared_distance(added, spot) >= min_spacing * min_spacing and points.all(point => {
    keeps_clear(point, added, spot)
      and keeps_clear(point, spot, added)
      and keeps_clear(added, spot, point)
  })
}

// Whether the points come within two squares of each side of the map.
fn fills_map(points: [Point]) -> Bool {
  points.any(point => point.x <= 2)
    and points.any(point => point.x >= grid_size - 2)
    and points.any(point => point.y <= 2)
    and points.any(point => point.y >= grid_size - 2)
}

// Towers that all stand in a ring make a dull puzzle, as any answer can be turned around the ring.
// So a map of six has one inside the others, eight has two, and ten has three.
fn has_inland_towers(points: [Point]) -> Bool {
  points.count(point => not is_on_rim(points, point)) >= (points.size - 4) / 2
}

fn is_on_rim(points: [Point], point: Point) -> Bool {
  points.any(next => next != point and points.all(other => turn(point, next, other) >= 0))
}
