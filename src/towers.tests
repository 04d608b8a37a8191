import ./model
import ./pairs

test "a map is refused if a line grazes a third tower, whichever one that is" {
  var points: List<Point> = [Point { x: 0, y: 0 }, Point { x: 18, y: 1 }, Point { x: 9, y: 1 }]
  points.swap(2, each(0..3))
  expect Towers.of(points) is none
}

test "a map is accepted if every line keeps a square away" {
  expect Towers.of([Point { x: 0, y: 0 }, Point { x: 18, y: 0 }, Point { x: 9, y: 1 }]) is not none
}

test "scattered towers are apart, and a square or more from every line" {
  var rng = random.new(each(0..20))
  count = each(4..=10)
  points = scatter(edit rng, count).points
  expect points.size == count
  for i, a in points {
    for b in points[..i] { expect squared_distance(a, b) >= 9 }
  }

  // On this grid, a distance that's under 1 is under 0.9993.
  expect model.closest_pass(pairs.of_points(points)) > 0.9999
}

test "the rim is the towers that no others surround" {
  points = pairs.to_points([(0, 0), (18, 0), (9, 5), (9, 18)])
  expect points.map(point => is_on_rim(points, point)) == [true, true, false, true]
}
