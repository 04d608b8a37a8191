import random
import ./drawing { panel_size, pixel_of }
import ./geometry { Coordinate, Point, grid_size }
import ./ink { Lettered }
import ./model

const tower = Pixel { x: 100, y: 100 }

test "a name goes below its tower if there's room" {
  var sheet = Sheet.new(200, [tower])
  expect sheet.add_name(tower, "Alder") == Pixel { x: 100, y: 126 }
}

test "a name keeps off the routes" {
  var sheet = Sheet.new(200, [tower])
  for x in [0, 100, 200] { sheet.add_line(tower, Pixel { x, y: 200 }) }
  for x in [0, 200] { sheet.add_line(tower, Pixel { x, y: 100 }) }
  expect sheet.add_name(tower, "Alder").y < 100 - name_half_height
}

test "a name keeps off the panel's edge and other names" {
  var sheet = Sheet.new(135, [tower])
  first = sheet.add_name(tower, "Alder")
  second = sheet.add_name(tower, "Brill")
  for name in [first, second] { expect name.x + 28 < 135 and name.y + 9 < 135 }
  expect (first.x - second.x).abs() > 56 or (first.y - second.y).abs() > 18
}

test "a number goes above its tower if there's room, and keeps off a route" {
  var sheet = Sheet.new(200, [tower])
  var crossed = copy sheet
  crossed.add_line(tower, Pixel { x: 100, y: 0 })
  expect sheet.add_number(tower, "7") == Pixel { x: 100, y: 77 }
  expect (crossed.add_number(tower, "7").x - 100).abs() > digit_width
}

// The spots straight above and below a tower that are free for lettering of this size.
fn Sheet.ends(self, at: Pixel, half_width: Int, half_height: Int) -> List<Area> {
  @spots_beside(at, half_width, half_height, 0).filter(area => area.center.x == at.x)
}

// Tries all the lettering that a neighbor could have, wherever it stands on the grid.
test "a tower's neighbors can't take the spots above and below it, nor its own name both" {
  (square, middle) = (26, Pixel { x: 300, y: 300 })
  alone = Sheet.new(600, [middle])
  (for_name, for_number) = (alone.ends(middle, 28, 9), alone.ends(middle, 9, 6))
  expect for_name.size == 2 and for_number.size == 2

  (half_width, half_height) = each((22, 9), (28, 9), (5, 6), (9, 6))
  for own in alone.spots_beside(middle, half_width, half_height, 0) {
    expect for_number.any(end => end.gap(own) >= spacing)
  }

  for across in -5..=5 {
    for down in -5..=5 {
      if across * across + down * down < 3 * 3 { continue }
      neighbor = Pixel { x: middle.x + across * square, y: middle.y + down * square }
      var sheet = Sheet.new(600, [middle, neighbor])
      sheet.taken = sheet.spots_beside(neighbor, half_width, half_height, 0)
      expect sheet.ends(middle, 28, 9) == for_name and sheet.ends(middle, 9, 6) == for_number
    }
  }
}

test "the frame leaves those spots free, even in a corner of the grid" {
  corner = Pixel { x: each(40, 508), y: each(40, 508) }
  sheet = Sheet.new(548, [corner])
  expect sheet.ends(corner, 28, 9).size == 2 and sheet.ends(corner, 9, 6).size == 2
}

// A tower, and after it up to nine others that crowd it but keep their three squares apart.
fn crowd_around(edit rng: random.Rng, first: Point) -> List<Point> {
  var points: List<Point> = [first]
  for _ in 0..40 {
    x = Coordinate.of(first.x + rng.between(-6, 6)) else continue
    y = Coordinate.of(first.y + rng.between(-6, 6)) else continue
    if points.size < 10
        and points.all(other => geometry.squared_distance(other, Point { x, y }) >= 3 * 3) {
      points.push(Point { x, y })
    }
  }

  points
}

fn Pixel.pair(self) -> (Int, Int) { (@x, @y) }

// Gives every tower this name and this number, with a route from the first to each of the others.
fn check_crowd(crowd: [Pixel], name: Str, number: Str) {
  var sheet = Sheet.new(panel_size, crowd), all = List<Lettered>()
  for other in crowd[1..] { sheet.add_line(crowd[0], other) }
  for disc in crowd {
    at = sheet.add_name(disc, name)
    all.push(Lettered { ink: model.name_ink(name, at.pair()), disc: disc.pair() })
  }

  for disc in crowd {
    at = sheet.add_number(disc, number)
    all.push(Lettered { ink: model.number_ink(number, at.pair()), disc: disc.pair() })
  }

  ink.check_map(panel_size, crowd.map(disc => disc.pair()), all)
}

test "anywhere on a crowded map, each name and number is in the frame, by its tower and in the clear" {
  set_time_limit(120s)
  (name, number) = (each("Gale", "Alder", "Cobalt"), each("8", "10"))
  var rng = random.new(u64(each(0..4)))
  for y in 0..=grid_size {
    for x in 0..=grid_size {
      crowd = crowd_around(edit rng, Point { x, y })
      check_crowd(crowd.map(point => pixel_of(point)), name, number)
    }
  }
}
