import random
import ./geometry { Coordinate, squared_distance }
import ./model

// A tower, and after it up to nine others that crowd it but keep their three squares apart.
fn crowd_around(edit rng: random.Rng, tower: Point) -> List<Point> {
  var points: List<Point> = [tower]
  for _ in 0..40 {
    x = Coordinate.of(tower.x + rng.between(-6, 6)) else continue
    y = Coordinate.of(tower.y + rng.between(-6, 6)) else continue
    if points.size < 10 and points.all(other => squared_distance(other, Point { x, y }) >= 3 * 3) {
      points.push(Point { x, y })
    }
  }

  points
}

test "anywhere on a crowded map, each name is in the frame, nearest its tower and in the clear" {
  set_time_limit(120s)
  name = each("Gale", "Alder", "Cobalt")
  var rng = random.new(u64(each(0..4)))
  for y in 0..=grid_size {
    for x in 0..=grid_size {
      towers = crowd_around(edit rng, Point { x, y }).map(point => pixel_of(point))
      var sheet = Sheet.new(panel_size, towers)
      for other in towers[1..] { sheet.add_line(towers[0], other) }

      spots = towers.map(tower => (tower.x, tower.y))
      var drawn = spots.map(center => model.tower_ink(center))
      for tower in towers {
        at = sheet.add_name(tower, name)
        ink = model.name_ink(name, (at.x, at.y))
        expect ink.is_in_frame(panel_size)
        expect model.nearest_towers(spots, ink.at) == [(tower.x, tower.y)]
        expect drawn.all(other => ink.is_clear_of(other))
        drawn.push(ink)
      }
    }
  }
}

test "anywhere on a crowded map, each number is in the frame, nearest its tower and in the clear" {
  set_time_limit(120s)
  (name, number) = (each("Gale", "Alder", "Cobalt"), each("8", "10"))
  var rng = random.new(u64(each(0..2)))
  for y in 0..=grid_size {
    for x in 0..=grid_size {
      crowd = crowd_around(edit rng, Point { x, y }).map(point => pixel_of(point))
      var sheet = Sheet.new(panel_size, crowd)
      for other in crowd[1..] { sheet.add_line(crowd[0], other) }

      spots = crowd.map(tower => (tower.x, tower.y))
      var drawn = spots.map(center => model.tower_ink(center))
      for tower in crowd {
        at = sheet.add_name(tower, name)
        drawn.push(model.name_ink(name, (at.x, at.y)))
      }

      for tower in crowd {
        at = sheet.add_number(tower, number)
        ink = model.number_ink(number, (at.x, at.y))
        expect ink.is_in_frame(panel_size)
        expect model.nearest_towers(spots, ink.at) == [(tower.x, tower.y)]
        expect drawn.all(other => ink.is_clear_of(other))
        drawn.push(ink)
      }
    }
  }
}
