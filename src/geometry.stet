// Exact geometry on the map's grid. Nothing here divides or rounds.
part geometry_proofs

pub const grid_size = 18  // The map is this many squares wide and high.
pub const clearance = 1   // How many squares a route has to keep from a third tower.

pub type Coordinate = Int where 0 <= it <= grid_size
pub data Point { x: Coordinate, y: Coordinate }

// Twice the signed area of the triangle. The sign tells which side of the line a-b that c is on.
pub fn turn(a: Point, b: Point, c: Point) -> Int {
  (b.x - a.x) * (c.y - a.y) - (b.y - a.y) * (c.x - a.x)
}

fn is_opposite(first: Int, second: Int) -> Bool { first < 0 < second or second < 0 < first }

// Whether the segments a-b and c-d pass through each other. Two that only touch, as at a shared
// end, don't.
pub fn segments_cross(a: Point, b: Point, c: Point, d: Point) -> Bool {
  is_opposite(turn(a, b, c), turn(a, b, d)) and is_opposite(turn(c, d, a), turn(c, d, b))
}

pub fn squared_distance(a: Point, b: Point) -> Int {
  (b.x - a.x) * (b.x - a.x) + (b.y - a.y) * (b.y - a.y)
}

// Whether all of the segment a-b is at least `clearance` away from the tower.
pub fn keeps_clear(a: Point, b: Point, tower: Point) -> Bool {
  limit = clearance * clearance
  length = squared_distance(a, b)
  along = (b.x - a.x) * (tower.x - a.x) + (b.y - a.y) * (tower.y - a.y)
  if along <= 0 { return squared_distance(a, tower) >= limit }
  if along >= length { return squared_distance(b, tower) >= limit }
  turn(a, b, tower) * turn(a, b, tower) >= limit * length
}
