const tower = Pixel { x: 100, y: 100 }

test "a name goes below its tower if there's room" {
  var sheet = Sheet.new(200, [tower])
  expect sheet.add_name(tower, "Alder") == Pixel { x: 100, y: 129 }
}

test "a name keeps off the routes" {
  var sheet = Sheet.new(200, [tower])
  for x in [0, 100, 200] { sheet.add_line(tower, Pixel { x, y: 200 }) }
  for x in [0, 200] { sheet.add_line(tower, Pixel { x, y: 100 }) }
  expect sheet.add_name(tower, "Alder").y < 100 - half_height
}

test "a name keeps off the panel's edge and other names" {
  var sheet = Sheet.new(125, [tower])
  first = sheet.add_name(tower, "Alder")
  second = sheet.add_name(tower, "Brill")
  for name in [first, second] { expect name.x + 20 < 125 and name.y + 7 < 125 }
  expect (first.x - second.x).abs() > 40 or (first.y - second.y).abs() > 14
}
