// A slow and plain reading of the spec, which calls none of the program's geometry or search.

// Whether two straight routes have any spot in common, even if they only touch. It solves for the
// fractions of the way along each at which their lines meet.
pub fn share_a_spot(a: (Int, Int), b: (Int, Int), c: (Int, Int), d: (Int, Int)) -> Bool {
  (ux, uy) = (b.0 - a.0, b.1 - a.1)
  (vx, vy) = (d.0 - c.0, d.1 - c.1)
  (wx, wy) = (c.0 - a.0, c.1 - a.1)
  whole = ux * vy - uy * vx
  (s, t) = (wx * vy - wy * vx, wx * uy - wy * ux)
  if whole == 0 {
    return t == 0 and max(min(a, b), min(c, d)) <= min(max(a, b), max(c, d))
  }

  0 <= s * whole.sign() <= whole.abs() and 0 <= t * whole.sign() <= whole.abs()
}

// Whether two of the routes meet away from a town. `spots` has the position of each town.
pub fn has_crossing(spots: [(Int, Int)], routes: [(Int, Int)]) -> Bool {
  for i, (a, b) in routes {
    for (c, d) in routes[..i] {
      if a == c or a == d or b == c or b == d { continue }
      if share_a_spot(spots[a], spots[b], spots[c], spots[d]) { return true }
    }
  }

  false
}

// Tries every way to give each town a tower, and returns those that work, in sorted order. Each
// label is a town and its tower.
pub fn every_answer(
  towers: [(Int, Int)],
  routes: [(Int, Int)],
  labels: [(Int, Int)],
) -> List<List<Int>> {
  var found = List<List<Int>>(), order = List.filled_by(towers.size, i => Int(i))
  loop {
    if labels.all(((town, tower)) => order[town] == tower)
        and not has_crossing(order.map(tower => towers[tower]), routes) {
      found.push(order)
    }

    if not next_order(edit order) { return found }
  }
}

// Steps to the next permutation in sorted order, or returns false after the last.
fn next_order(edit order: List<Int>) -> Bool {
  for i in reverse 0..order.size - 1 {
    pivot = order[i]
    if pivot > order[i + 1] { continue }
    order.swap(i, order.find_last_where(item => item > pivot) else panic("the next item is larger"))
    order[i + 1..].reverse()
    return true
  }

  false
}

test "with no routes and no labels, every order is an answer" {
  expect every_answer([(0, 0), (4, 0), (0, 4), (4, 4)], [], []).size == 24
}
