const tower = Pixel { x: 100, y: 100 }

test "a name goes below its tower if there's room" {
  var sheet = Sheet.new(200, [tower])
  expect sheet.add_name(tower, "Alder") == Pixel { x: 100, y: 129 }
}

test "a name keeps off the routes" {
  var sheet = Sheet.new(200, [tower])
  for x in [0, 100, 200] { sheet.add_line(tower, Pixel { x, y: 200 }) }
  for x in [0, 200] { sheet.add_line(tower, Pixel { x, y: 100 }) }
  expect sheet.add_name(tower, "Alder").y < 100 - half_height
}

test "a name keeps off the panel's edge and other names" {
  var sheet = Sheet.new(125, [tower])
  first = sheet.add_name(tower, "Alder")
  second = sheet.add_name(tower, "Brill")
  for name in [first, second] { expect name.x + 20 < 125 and name.y + 7 < 125 }
  expect (first.x - second.x).abs() > 40 or (first.y - second.y).abs() > 14
}

test "a number goes above its tower if there's room, and keeps off a route" {
  var sheet = Sheet.new(200, [tower])
  var crossed = copy sheet
  crossed.add_line(tower, Pixel { x: 100, y: 0 })
  expect sheet.add_number(tower, "7") == Pixel { x: 100, y: 72 }
  expect (crossed.add_number(tower, "7").x - 100).abs() > digit_width
}

// Tries all the lettering that a neighbor could have, wherever it stands on the grid.
test "a tower's neighbors can't take the spots above and below it, nor its own name both" {
  (square, middle) = (26, Pixel { x: 300, y: 300 })
  alone = Sheet.new(600, [middle])
  spots = alone.spots_beside(middle, digit_width, digit_half_height, 0)
  ends = spots.filter(area => area.center.x == middle.x)
  expect ends.size == 2

  (half_wide, half_high) = each((16, 7), (20, 7), (24, 7), (4, 6), (7, 6))
  for own in alone.spots_beside(middle, half_wide, half_high, 0) + alone.taken {
    expect ends.any(end => end.gap(own) >= number_margin)
  }

  for across in -5..=5 {
    for down in -5..=5 {
      if across * across + down * down < 3 * 3 { continue }
      neighbor = Pixel { x: middle.x + across * square, y: middle.y + down * square }
      sheet = Sheet.new(600, [middle, neighbor])
      for other in sheet.spots_beside(neighbor, half_wide, half_high, 0) + sheet.taken {
        expect ends.all(end => end.gap(other) >= number_margin)
      }
    }
  }
}
