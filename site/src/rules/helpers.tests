// What the tests of the rules share.
import ./balance { Balance }
import ./polygon { Point, Polygon }

pub fn covers(shape: Polygon, point: Point) -> Bool {
  shape.edges().all(((from, to)) => if shape.has_area() {
    (to.x - from.x) * (point.y - from.y) - (to.y - from.y) * (point.x - from.x) > -1e-6
  } else {
    from.distance_to(point) + point.distance_to(to) < from.distance_to(to) + 1e-9
  })
}

pub fn percentages(at: Balance) -> Text {
  [0, 1, 2].map(quality => at.weight(quality).exact()).join(", ")
}
