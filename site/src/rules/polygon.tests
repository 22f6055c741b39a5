fn polygon(corners: [(F64, F64)]) -> Polygon { Polygon(corners.map(((x, y)) => Point { x, y })) }

test "corners that come in any order are joined round the outside" {
  box = polygon([(0.0, 0.0), (6.0, 2.0), (6.0, 0.0), (0.0, 2.0)])
  expect box.area() == 12.0
  expect box.center().distance_to(Point { x: 3.0, y: 1.0 }) < 1e-9
  expect (box.clearance() - 1.0).abs() < 1e-9
}

test "the center is that of the area, and not the average of the corners" {
  wedge = polygon([(0.0, 0.0), (3.0, 0.0), (3.0, 3.0), (0.0, 9.0)])
  expect wedge.center().distance_to(Point { x: 1.25, y: 3.25 }) < 1e-9
}

test "a line has a center but no area" {
  line = polygon([(0.0, 0.0), (4.0, 2.0)])
  expect line.area() == 0.0 and line.clearance() == 0.0
  expect line.center() == Point { x: 2.0, y: 1.0 }
}

test "a distance is to the nearest edge, or to the end of one" {
  line = polygon([(0.0, 0.0), (4.0, 0.0)])
  expect line.distance_to(Point { x: 1.0, y: 2.0 }) == 2.0
  expect line.distance_to(Point { x: 7.0, y: 4.0 }) == 5.0
  expect polygon([(1.0, 1.0)]).distance_to(Point { x: 4.0, y: 5.0 }) == 5.0
}
