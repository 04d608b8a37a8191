// Builds the untangled network that a puzzle starts from. Its routes join towers, as the towns
// haven't been chosen yet.
import random
import ./geometry { Point, segments_cross, squared_distance }
import ./puzzle { Route }

// Returns routes between the points, of which no two cross.
pub fn untangled(edit rng: random.Rng, points: [Point]) -> List<Route> {
  var routes = fill_with_routes(edit rng, points)
  rng.shuffle(edit routes)

  // A network that's all triangles is dense to read, and tends to fit its map in only one way.
  for _ in 0..points.size / 4 {
    spare = routes.find_where(route => is_spare(routes, route)) else break
    _ = routes.remove(spare)
  }

  routes
}

// Adds routes until any other would cross one. Short ones tend to come first, which avoids slivers.
fn fill_with_routes(edit rng: random.Rng, points: [Point]) -> List<Route> {
  var candidates = List<(Int, Route)>()
  for high in 0..points.size {
    for low in 0..high {
      cost = squared_distance(points[low], points[high]) * rng.between(10, 30)
      candidates.push((cost, Route { low, high }))
    }
  }

  var routes = List<Route>()
  for (_, route) in candidates.sorted_by(((cost, _)) => cost) {
    if not routes.any(other => cross(points, route, other)) { routes.push(route) }
  }

  routes
}

fn cross(points: [Point], first: Route, second: Route) -> Bool {
  segments_cross(points[first.low], points[first.high], points[second.low], points[second.high])
}

// Whether both ends would still have three routes without this one.
fn is_spare(routes: [Route], route: Route) -> Bool {
  routes_at(routes, route.low) > 3 and routes_at(routes, route.high) > 3
}

fn routes_at(routes: [Route], end: Int) -> Int {
  routes.count(route => route.low == end or route.high == end)
}
