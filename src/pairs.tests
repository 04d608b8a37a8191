// Turns the program's points, routes and labels into the plain pairs that the models use, and back.
import ./geometry { Point }
import ./puzzle { Label, Puzzle, Route }
import ./towers { Towers }

pub fn of_points(points: [Point]) -> List<(Int, Int)> {
  points.map(point => (Int(point.x), Int(point.y)))
}

pub fn of_routes(routes: [Route]) -> List<(Int, Int)> {
  routes.map(route => (Int(route.low), Int(route.high)))
}

pub fn of_label(label: Label) -> (Int, Int) { (label.town, label.tower) }

pub fn of_labels(labels: [Label]) -> List<(Int, Int)> { labels.map(label => of_label(label)) }

pub fn to_points(spots: [(Int, Int)]) -> List<Point> { spots.map(((x, y)) => Point { x, y }) }

pub fn to_puzzle(map: Towers, routes: [(Int, Int)], labels: [(Int, Int)]) -> Puzzle {
  Puzzle {
    towers: map,
    routes: routes.map(((low, high)) => Route { low, high }),
    labels: labels.map(((town, tower)) => Label { town, tower }),
  }
}
