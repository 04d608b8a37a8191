// These lemmas tie the formulas to what they mean. They name a spot on the segment a-b by the
// fraction of the way from a to b, as `part / whole`.
part of geometry

// One coordinate of such a spot, multiplied by `whole` to keep it a whole number.
spec fn spot(from: Int, to: Int, part: Int, whole: Int) -> Int { from * whole + (to - from) * part }

// Whether the spot `s / whole` along a-b is the spot `t / whole` along c-d.
spec fn meet_at(a: Point, b: Point, c: Point, d: Point, s: Int, t: Int, whole: Int) -> Bool {
  spot(a.x, b.x, s, whole) == spot(c.x, d.x, t, whole)
    and spot(a.y, b.y, s, whole) == spot(c.y, d.y, t, whole)
}

// Segments that are said to cross do share a spot, which is strictly inside both.
pub proof fn crossing_segments_meet(a: Point, b: Point, c: Point, d: Point) {
  require segments_cross(a, b, c, d)

  spec s = turn(c, d, a).abs()
  spec t = turn(a, b, c).abs()
  spec whole = (turn(a, b, c) - turn(a, b, d)).abs()
  claim 0 < s < whole and 0 < t < whole and meet_at(a, b, c, d, s, t, whole)
}

// Segments that share a spot strictly inside both are said to cross, unless they lie on one line.
pub proof fn meeting_segments_cross(
  a: Point,
  b: Point,
  c: Point,
  d: Point,
  s: Int,
  t: Int,
  whole: Int,
) {
  require 0 < s < whole, 0 < t < whole, meet_at(a, b, c, d, s, t, whole)
  require turn(a, b, c) != 0
  claim segments_cross(a, b, c, d)

  // `turn` changes evenly along one segment, and is zero where that meets the other's line.
  zero_between(turn(a, b, c), turn(a, b, d), t, whole)
  zero_between(turn(c, d, a), turn(c, d, b), s, whole)
}

proof fn zero_between(from: Int, to: Int, part: Int, whole: Int) {
  require 0 < part < whole, spot(from, to, part, whole) == 0
  claim from < 0 < to or to < 0 < from or from == 0 == to
}

// Every spot on a segment that keeps clear is at least one square from the tower.
pub proof fn clear_at_every_spot(a: Point, b: Point, tower: Point, part: Int, whole: Int) {
  require keeps_clear(a, b, tower), 0 <= part <= whole

  spec dx = spot(a.x, b.x, part, whole) - tower.x * whole
  spec dy = spot(a.y, b.y, part, whole) - tower.y * whole
  claim dx * dx + dy * dy >= whole * whole

  spec length = squared_distance(a, b)
  spec along = (b.x - a.x) * (tower.x - a.x) + (b.y - a.y) * (tower.y - a.y)
  spec gap = dx * dx + dy * dy

  // The nearest spot is a, or b, or the foot of the perpendicular from the tower.
  if along <= 0 {
    no_nearer_than_end(squared_distance(a, tower), length, along, part, whole)
  } else if along >= length {
    spec rest = whole - part
    no_nearer_than_end(squared_distance(b, tower), length, length - along, rest, whole)
  } else {
    // By Lagrange's identity, `gap * length` is the sum of the squares of these two.
    spec offset = dx * (b.x - a.x) + dy * (b.y - a.y)
    spec across = dx * (b.y - a.y) - dy * (b.x - a.x)
    no_nearer_than_line(gap, length, turn(a, b, tower), across, offset, whole)
  }
}

proof fn no_nearer_than_end(end: Int, length: Int, along: Int, part: Int, whole: Int) {
  require end >= 1, length >= 0, along <= 0, 0 <= part <= whole
  claim whole * whole * end + part * part * length - 2 * part * whole * along >= whole * whole
}

proof fn no_nearer_than_line(
  gap: Int,
  length: Int,
  area: Int,
  across: Int,
  offset: Int,
  whole: Int,
) {
  require length > 0, area * area >= length, across == whole * area
  require gap * length == across * across + offset * offset
  claim gap >= whole * whole
}
