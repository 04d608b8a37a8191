fn at(x: Coordinate, y: Coordinate) -> Point { Point { x, y } }

test "segments cross only when they pass through each other" {
  expect segments_cross(at(0, 0), at(4, 4), at(0, 4), at(4, 0))
  expect not segments_cross(at(0, 0), at(4, 0), at(0, 1), at(4, 1))  // parallel
  expect not segments_cross(at(0, 0), at(4, 4), at(4, 4), at(8, 0))  // a shared end
  expect not segments_cross(at(0, 0), at(1, 1), at(0, 4), at(4, 0))  // stops short
}

test "the narrowest miss on the grid is told from the narrowest crossing" {
  expect not segments_cross(at(0, 0), at(18, 17), at(1, 1), at(0, 18))
  expect segments_cross(at(0, 0), at(18, 17), at(1, 1), at(18, 0))
}

test "exactly one square away is clear, and any less isn't" {
  expect keeps_clear(at(0, 0), at(8, 0), at(4, 1))
  expect keeps_clear(at(0, 0), at(8, 6), at(3, 1))
  expect not keeps_clear(at(0, 0), at(18, 1), at(1, 1))
  expect not keeps_clear(at(0, 0), at(8, 0), at(4, 0))
}

test "a tower on the line is clear if it's past the end" {
  expect keeps_clear(at(2, 0), at(8, 0), at(9, 0))
  expect keeps_clear(at(2, 0), at(8, 0), at(1, 0))
  expect not keeps_clear(at(2, 0), at(8, 0), at(8, 0))
}

test "neither test depends on the order of the ends" (a: Point, b: Point, c: Point, d: Point) {
  expect segments_cross(a, b, c, d) == segments_cross(b, a, c, d)
  expect segments_cross(a, b, c, d) == segments_cross(c, d, a, b)
  expect keeps_clear(a, b, c) == keeps_clear(b, a, c)
}
