import ./model
import ./towers { scatter }

fn reaches_every_tower(routes: [Route], count: Int) -> Bool {
  var reached = Set.of([0])
  for _ in 0..count {
    for route in routes {
      if reached.has(route.low) or reached.has(route.high) {
        reached.extend([route.low, route.high])
      }
    }
  }

  reached.size == count
}

test "a network is in one piece, with no crossing, no repeated route and no dead end" {
  var rng = random.new(each(0..100))
  count = each(4..=10)
  points = scatter(edit rng, count).points
  routes = untangled(edit rng, points)
  pairs = routes.map(route => (Int(route.low), Int(route.high)))

  expect not model.has_crossing(points.map(point => (Int(point.x), Int(point.y))), pairs)
  expect Set.of(pairs).size == pairs.size
  expect reaches_every_tower(routes, count)
  for tower in 0..count { expect routes_at(routes, tower) >= 2 }
}
