// A slow and plain reading of the spec, which calls none of the program's geometry or search.

// Whether two straight routes have any spot in common, even if they only touch. It solves for the
// fractions of the way along each at which their lines meet.
pub fn share_a_spot(a: (Int, Int), b: (Int, Int), c: (Int, Int), d: (Int, Int)) -> Bool {
  (ux, uy) = (b.0 - a.0, b.1 - a.1)
  (vx, vy) = (d.0 - c.0, d.1 - c.1)
  (wx, wy) = (c.0 - a.0, c.1 - a.1)
  whole = ux * vy - uy * vx
  (s, t) = (wx * vy - wy * vx, wx * uy - wy * ux)
  if whole == 0 {
    return t == 0 and max(min(a, b), min(c, d)) <= min(max(a, b), max(c, d))
  }

  0 <= s * whole.sign() <= whole.abs() and 0 <= t * whole.sign() <= whole.abs()
}

// Whether two of the routes meet away from a town. `spots` has the position of each town.
pub fn has_crossing(spots: [(Int, Int)], routes: [(Int, Int)]) -> Bool {
  for i, (a, b) in routes {
    for (c, d) in routes[..i] {
      if a == c or a == d or b == c or b == d { continue }
      if share_a_spot(spots[a], spots[b], spots[c], spots[d]) { return true }
    }
  }

  false
}

// How many pairs of the routes meet away from a town.
pub fn crossings(spots: [(Int, Int)], routes: [(Int, Int)]) -> Int {
  var total = 0
  for i, route in routes {
    total += routes[..i].count(other => has_crossing(spots, [route, other]))
  }

  total
}

// Whether some three of the other towers make a triangle around this one, which then splits it into
// three parts that add up to the whole.
pub fn is_inland(towers: [(Int, Int)], tower: (Int, Int)) -> Bool {
  others = towers.filter(other => other != tower)
  for i, a in others {
    for j, b in others[..i] {
      for c in others[..j] {
        if area(tower, a, b) + area(tower, b, c) + area(tower, c, a) == area(a, b, c) {
          return true
        }
      }
    }
  }

  false
}

// Twice a triangle's area, by the shoelace formula.
fn area(a: (Int, Int), b: (Int, Int), c: (Int, Int)) -> Int {
  (a.0 * (b.1 - c.1) + b.0 * (c.1 - a.1) + c.0 * (a.1 - b.1)).abs()
}

pub fn distance(a: (Int, Int), b: (Int, Int)) -> F64 {
  F64((a.0 - b.0).pow(2) + (a.1 - b.1).pow(2)).sqrt()
}

// Measures in floating point, so that it shares no formula with the code.
fn distance_from_segment(a: (Int, Int), b: (Int, Int), tower: (Int, Int)) -> F64 {
  (dx, dy) = (F64(b.0 - a.0), F64(b.1 - a.1))
  (tx, ty) = (F64(tower.0 - a.0), F64(tower.1 - a.1))
  part = ((tx * dx + ty * dy) / (dx * dx + dy * dy)).clamp(0.0, 1.0)
  ((tx - part * dx).powi(2) + (ty - part * dy).powi(2)).sqrt()
}

// The nearest that the line between any two of the towers comes to a third.
pub fn closest_pass(towers: [(Int, Int)]) -> F64 {
  var closest = F64.infinity()
  for i, a in towers {
    for j, b in towers[..i] {
      for k, tower in towers {
        if k != i and k != j { closest = min(closest, distance_from_segment(a, b, tower)) }
      }
    }
  }

  closest
}

// A box on the page, by its center and how far it reaches across and down.
pub data Ink { at: (Int, Int), reach: (Int, Int) }

// A tower's disc, with its outline and its legs.
pub fn tower_ink(at: (Int, Int)) -> Ink { Ink { at, reach: (14, 14) } }

// The most that a name or a number covers in DejaVu, which is larger than Liberation. These were
// measured in a browser, so they mustn't be fitted to the code.
pub fn name_ink(name: Str, at: (Int, Int)) -> Ink {
  Ink { at, reach: (min((11 * name.size).ceil_div(2), 28), 9) }
}

pub fn number_ink(number: Str, at: (Int, Int)) -> Ink {
  Ink { at, reach: (if number.size == 1 { 5 } else { 9 }, 6) }
}

pub fn Ink.is_clear_of(self, other: Ink) -> Bool {
  (@at.0 - other.at.0).abs() > @reach.0 + other.reach.0
    or (@at.1 - other.at.1).abs() > @reach.1 + other.reach.1
}

// A town in the tangle has no legs. Its disc is 14 pixels in radius, with its outline.
pub fn Ink.is_clear_of_disc(self, center: (Int, Int)) -> Bool {
  across = max((@at.0 - center.0).abs() - @reach.0, 0)
  down = max((@at.1 - center.1).abs() - @reach.1, 0)
  distance((0, 0), (across, down)) > 14.0
}

// Whether it's all at least 2 pixels inside the line around a square panel. That line is 1.5 wide,
// and its corners have a radius of 10.
pub fn Ink.is_in_frame(self, side: Int) -> Bool {
  across = max(10 + @reach.0 - min(@at.0, side - @at.0), 0)
  down = max(10 + @reach.1 - min(@at.1, side - @at.1), 0)
  distance((0, 0), (across, down)) <= 10.0 - 0.75 - 2.0
}

// The towers that a reader could take a name to belong to, which is more than one if there's a tie.
pub fn nearest_towers(towers: [(Int, Int)], at: (Int, Int)) -> List<(Int, Int)> {
  towers.filter(tower => towers.all(other => distance(at, tower) <= distance(at, other)))
}

pub fn is_in_one_piece(routes: [(Int, Int)], count: Int) -> Bool {
  var reached = Set.of([0])
  for _ in 0..count {
    for (a, b) in routes {
      if reached.has(a) or reached.has(b) { reached.extend([a, b]) }
    }
  }

  reached.size == count
}

// Tries every way to give each town a tower, and returns those that work, in sorted order. Each
// label is a town and its tower.
pub fn every_answer(
  towers: [(Int, Int)],
  routes: [(Int, Int)],
  labels: [(Int, Int)],
) -> List<List<Int>> {
  var found = List<List<Int>>(), order = List.filled_by(towers.size, i => Int(i))
  loop {
    if labels.all(((town, tower)) => order[town] == tower)
        and not has_crossing(order.map(tower => towers[tower]), routes) {
      found.push(order)
    }

    if not next_order(edit order) { return found }
  }
}

// Steps to the next permutation in sorted order, or returns false after the last.
fn next_order(edit order: List<Int>) -> Bool {
  for i in reverse 0..order.size - 1 {
    pivot = order[i]
    if pivot > order[i + 1] { continue }
    order.swap(i, order.find_last_where(item => item > pivot) else panic("the next item is larger"))
    order[i + 1..].reverse()
    return true
  }

  false
}

test "with no routes and no labels, every order is an answer" {
  expect every_answer([(0, 0), (4, 0), (0, 4), (4, 4)], [], []).size == 24
}

test "a square's diagonals cross once, and only a tower inside it is inland" {
  towers = [(0, 0), (9, 0), (9, 9), (0, 9), (4, 2)]
  expect crossings(towers, [(0, 1), (0, 2), (1, 3), (2, 3)]) == 1
  expect towers.filter(tower => is_inland(towers, tower)) == [(4, 2)]
}

test "the closest pass is found, whichever tower it's at" {
  var towers: List<(Int, Int)> = [(0, 0), (18, 0), (9, 2)]
  towers.swap(2, each(0..3))
  expect closest_pass(towers) == 2.0
}
