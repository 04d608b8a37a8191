import ./model
import ./towers { scatter }

test "a network is in one piece, with no crossing, no repeated route and no dead end" {
  var rng = random.new(each(0..100))
  count = each(4..=10)
  points = scatter(edit rng, count).points
  routes = untangled(edit rng, points)
  pairs = routes.map(route => (Int(route.low), Int(route.high)))

  expect not model.has_crossing(points.map(point => (Int(point.x), Int(point.y))), pairs)
  expect Set.of(pairs).size == pairs.size
  expect model.is_in_one_piece(pairs, count)
  for tower in 0..count { expect routes_at(routes, tower) >= 2 }
}
