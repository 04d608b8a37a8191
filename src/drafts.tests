test "five towns that are all joined cross five times on a ring" {
  var routes = List<Route>()
  for high in 0..5 {
    for low in 0..high { routes.push(Route { low, high }) }
  }

  expect crossings_in_tangle(routes) == 5
}
