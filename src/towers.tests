test "a map is refused if a line grazes a third tower, whichever one that is" {
  var points: List<Point> = [Point { x: 0, y: 0 }, Point { x: 18, y: 1 }, Point { x: 9, y: 1 }]
  points.swap(2, each(0..3))
  expect Towers.of(points) is none
}

test "a map is accepted if every line keeps a square away" {
  expect Towers.of([Point { x: 0, y: 0 }, Point { x: 18, y: 0 }, Point { x: 9, y: 1 }]) is not none
}

// Measures in floating point, so that it shares no formula with the code.
fn distance_from_segment(a: Point, b: Point, tower: Point) -> F64 {
  (dx, dy) = (F64(b.x - a.x), F64(b.y - a.y))
  (tx, ty) = (F64(tower.x - a.x), F64(tower.y - a.y))
  part = ((tx * dx + ty * dy) / (dx * dx + dy * dy)).clamp(0.0, 1.0)
  ((tx - part * dx).powi(2) + (ty - part * dy).powi(2)).sqrt()
}

test "scattered towers are apart, and a square or more from every line" {
  var rng = random.new(each(0..20))
  count = each(4..=10)
  points = scatter(edit rng, count).points
  expect points.size == count
  for i, a in points {
    for b in points[..i] {
      expect squared_distance(a, b) >= 9
      for tower in points {
        // On this grid, a distance that's under 1 is under 0.9993.
        if tower != a and tower != b { expect distance_from_segment(a, b, tower) > 0.9999 }
      }
    }
  }
}

test "the rim is the towers that no others surround" {
  points = [(0, 0), (18, 0), (9, 5), (9, 18)].map(((x, y)) => Point { x, y })
  expect points.map(point => is_on_rim(points, point)) == [true, true, false, true]
}
