import ./model
import ./pairs
import ./towers { scatter }

test "a network is in one piece, with no crossing, no repeated route and no dead end" {
  var rng = random.new(each(0..100))
  count = each(4..=10)
  points = scatter(edit rng, count).points
  routes = untangled(edit rng, points)
  ends = pairs.of_routes(routes)

  expect not model.has_crossing(pairs.of_points(points), ends)
  expect Set.of(ends).size == ends.size
  expect model.is_in_one_piece(ends, count)
  for tower in 0..count { expect routes_at(routes, tower) >= 2 }
}
