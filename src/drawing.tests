import random
import ./geometry { Coordinate, squared_distance }
import ./model

// A tower, and after it up to nine others that crowd it but keep their three squares apart.
fn crowd_around(edit rng: random.Rng, tower: Point) -> List<Point> {
  var points: List<Point> = [tower]
  for _ in 0..40 {
    x = Coordinate.of(tower.x + rng.between(-6, 6)) else continue
    y = Coordinate.of(tower.y + rng.between(-6, 6)) else continue
    if points.size < 10 and points.all(other => squared_distance(other, Point { x, y }) >= 3 * 3) {
      points.push(Point { x, y })
    }
  }

  points
}

test "anywhere on a crowded map, each name is inside the frame and nearest its own tower" {
  set_time_limit(120s)
  name = each("Gale", "Alder", "Cobalt")
  var rng = random.new(u64(each(0..4)))
  for y in 0..=grid_size {
    for x in 0..=grid_size {
      towers = crowd_around(edit rng, Point { x, y }).map(point => pixel_of(point))
      var sheet = Sheet.new(panel_size, towers)
      for other in towers[1..] { sheet.add_line(towers[0], other) }

      spots = towers.map(tower => (tower.x, tower.y))
      for tower in towers {
        at = sheet.add_name(tower, name)
        expect model.is_in_frame(name, (at.x, at.y), panel_size)
        expect model.nearest_towers(spots, (at.x, at.y)) == [(tower.x, tower.y)]
      }
    }
  }
}
