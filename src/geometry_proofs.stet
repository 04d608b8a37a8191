// These lemmas tie the formulas to what they mean. They name a spot on the segment a-b by the
// fraction of the way from a to b, as `part / whole`.
part of geometry

// One coordinate of such a spot, multiplied by `whole` to keep it a whole number.
pub spec fn spot(from: Int, to: Int, part: Int, whole: Int) -> Int {
  from * whole + (to - from) * part
}

// Whether the spot `s / whole` along a-b is the spot `t / whole` along c-d.
pub spec fn meet_at(a: Point, b: Point, c: Point, d: Point, s: Int, t: Int, whole: Int) -> Bool {
  spot(a.x, b.x, s, whole) == spot(c.x, d.x, t, whole)
    and spot(a.y, b.y, s, whole) == spot(c.y, d.y, t, whole)
}

// Segments that are said to cross do share a spot, which is strictly inside both.
pub proof fn crossing_segments_meet(a: Point, b: Point, c: Point, d: Point) {
  require segments_cross(a, b, c, d)

  spec s = turn(c, d, a).abs()
  spec t = turn(a, b, c).abs()
  spec whole = (turn(a, b, c) - turn(a, b, d)).abs()
  claim 0 < s < whole and 0 < t < whole and meet_at(a, b, c, d, s, t, whole)
}

// Segments that share a spot strictly inside both are said to cross, unless they lie on one line.
pub proof fn meeting_segments_cross(
  a: Point,
  b: Point,
  c: Point,
  d: Point,
  s: Int,
  t: Int,
  whole: Int,
) {
  require 0 < s < whole, 0 < t < whole, meet_at(a, b, c, d, s, t, whole)
  require turn(a, b, c) != 0
  claim segments_cross(a, b, c, d)

  // `turn` changes evenly along one segment, and is zero where that meets the other's line.
  zero_between(turn(a, b, c), turn(a, b, d), t, whole)
  zero_between(turn(c, d, a), turn(c, d, b), s, whole)
}

proof fn zero_between(from: Int, to: Int, part: Int, whole: Int) {
  require 0 < part < whole, spot(from, to, part, whole) == 0
  claim from < 0 < to or to < 0 < from or from == 0 == to
}

// Every spot on a segment that keeps clear is at least one square from the tower.
pub proof fn clear_at_every_spot(a: Point, b: Point, tower: Point, part: Int, whole: Int) {
  require keeps_clear(a, b, tower), 0 <= part <= whole

  spec dx = spot(a.x, b.x, part, whole) - tower.x * whole
  spec dy = spot(a.y, b.y, part, whole) - tower.y * whole
  claim dx * dx + dy * dy >= whole * whole

  spec length = squared_distance(a, b)
  spec along = (b.x - a.x) * (tower.x - a.x) + (b.y - a.y) * (tower.y - a.y)
  spec gap = dx * dx + dy * dy

  // The nearest spot is a, or b, or the foot of the perpendicular from the tower.
  if along <= 0 {
    no_nearer_than_end(squared_distance(a, tower), length, along, part, whole)
  } else if along >= length {
    spec rest = whole - part
    no_nearer_than_end(squared_distance(b, tower), length, length - along, rest, whole)
  } else {
    // By Lagrange's identity, `gap * length` is the sum of the squares of these two.
    spec offset = dx * (b.x - a.x) + dy * (b.y - a.y)
    spec across = dx * (b.y - a.y) - dy * (b.x - a.x)
    no_nearer_than_line(gap, length, turn(a, b, tower), across, offset, whole)
  }
}

proof fn no_nearer_than_end(end: Int, length: Int, along: Int, part: Int, whole: Int) {
  require end >= 1, length >= 0, along <= 0, 0 <= part <= whole
  claim whole * whole * end + part * part * length - 2 * part * whole * along >= whole * whole
}

proof fn no_nearer_than_line(
  gap: Int,
  length: Int,
  area: Int,
  across: Int,
  offset: Int,
  whole: Int,
) {
  require length > 0, area * area >= length, across == whole * area
  require gap * length == across * across + offset * offset
  claim gap >= whole * whole
}

// So no spot on it is the tower itself.
proof fn misses_tower(a: Point, b: Point, tower: Point, part: Int, whole: Int) {
  require keeps_clear(a, b, tower), 0 <= part <= whole, whole > 0
  claim spot(a.x, b.x, part, whole) != tower.x * whole
    or spot(a.y, b.y, part, whole) != tower.y * whole

  clear_at_every_spot(a, b, tower, part, whole)
}

// Segments that keep clear of each other's ends can't touch or overlap. If they share any spot at
// all, they're said to cross.
pub proof fn clear_segments_meet_only_by_crossing(
  a: Point,
  b: Point,
  c: Point,
  d: Point,
  s: Int,
  t: Int,
  whole: Int,
) {
  require keeps_clear(a, b, c), keeps_clear(a, b, d), keeps_clear(c, d, a), keeps_clear(c, d, b)
  require 0 <= s <= whole, 0 <= t <= whole, whole > 0, meet_at(a, b, c, d, s, t, whole)
  claim segments_cross(a, b, c, d)

  // The spot is at no end.
  misses_tower(a, b, c, s, whole)
  misses_tower(a, b, d, s, whole)
  misses_tower(c, d, a, t, whole)
  misses_tower(c, d, b, t, whole)

  if turn(a, b, c) != 0 {
    meeting_segments_cross(a, b, c, d, s, t, whole)
  } else {
    no_overlap(a, b, c, d, s, t, whole)
  }
}

// How far along the line a-b the point is, multiplied by the distance from a to b.
spec fn along_line(a: Point, b: Point, point: Point) -> Int {
  (b.x - a.x) * (point.x - a.x) + (b.y - a.y) * (point.y - a.y)
}

// If c were on the line a-b, then d would be too. They'd be beyond opposite ends of a-b, which puts
// a between them.
proof fn no_overlap(a: Point, b: Point, c: Point, d: Point, s: Int, t: Int, whole: Int) {
  require keeps_clear(a, b, c), keeps_clear(a, b, d), keeps_clear(c, d, a)
  require 0 < s < whole, 0 < t < whole, meet_at(a, b, c, d, s, t, whole)
  claim turn(a, b, c) != 0

  if turn(a, b, c) == 0 {
    zero_between(turn(a, b, c), turn(a, b, d), t, whole)
    misses_tower(c, d, a, t, whole)
    spec length = squared_distance(a, b)
    spec (from, to) = (along_line(a, b, c), along_line(a, b, d))
    prove length > 0
    on_opposite_sides(from, to, length, s, t, whole)

    // Measured from a, c and d are in proportion to how far along the line they are.
    prove from * (d.x - a.x) == to * (c.x - a.x)
    prove from * (d.y - a.y) == to * (c.y - a.y)
    if from < to {
      misses_tower(c, d, a, -from, to - from)
    } else {
      misses_tower(c, d, a, from, from - to)
    }
  }
}

proof fn on_opposite_sides(from: Int, to: Int, length: Int, s: Int, t: Int, whole: Int) {
  require length > 0, from <= 0 or from >= length, to <= 0 or to >= length
  require 0 < s < whole, 0 < t < whole, spot(from, to, t, whole) == s * length
  claim from <= 0 < to or to <= 0 < from
}

// Segments from one tower, which keep clear of each other's far ends, share no spot but that tower.
pub proof fn clear_segments_part_at_once(a: Point, b: Point, c: Point, s: Int, t: Int, whole: Int) {
  require keeps_clear(a, b, c), keeps_clear(a, c, b)
  require 0 <= s <= whole, 0 <= t <= whole, meet_at(a, b, a, c, s, t, whole)
  claim s == 0 and t == 0

  // Otherwise the shorter one would end on the longer.
  if s <= t and t > 0 { misses_tower(a, b, c, s, t) }
  if t < s { misses_tower(a, c, b, t, s) }
}
