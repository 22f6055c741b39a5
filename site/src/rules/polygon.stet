// Convex polygons on the screen. These use floating point, so they never decide who is ahead.

pub data Point { x: F64 = 0.0, y: F64 = 0.0 }
pub Point is vector

pub fn Point.distance_to(self, other: Point) -> F64 { (@x - other.x).hypot(@y - other.y) }

// What a convex shape comes to, in order of size.
pub type Form = nothing | point | line | area

pub table form_with(corner_count: Size) -> Form {
  0    => :nothing
  1    => :point
  2    => :line
  else => :area
}

pub type Polygon { pub readonly points: List<Point> }

// The corners may be in any order.
pub fn Polygon.new(corners: [Point]) -> Polygon {
  require not corners.is_empty()

  middle = average(corners)
  Polygon { points: corners.sorted_by(point => (point.y - middle.y).atan2(point.x - middle.x)) }
}

fn average(points: [Point]) -> Point {
  Point { x: points.sum(point => point.x), y: points.sum(point => point.y) } / F64(points.size)
}

fn triangle_area(a: Point, b: Point, c: Point) -> F64 {
  ((b.x - a.x) * (c.y - a.y) - (c.x - a.x) * (b.y - a.y)).abs() / 2.0
}

pub fn Polygon.form(self) -> Form { form_with(@points.size) }

pub fn Polygon.has_area(self) -> Bool { @form() == :area }

pub fn Polygon.edges(self) -> List<(Point, Point)> {
  List.filled_by(@points.size, i => (@points[i], @points[(i + 1) % @points.size]))
}

// How far a point is from the outline.
pub fn Polygon.distance_to(self, point: Point) -> F64 {
  @edges().map(((from, to)) => point.distance_to(nearest_between(from, to, point))).min()
    else panic("a polygon has a corner")
}

fn nearest_between(from: Point, to: Point, point: Point) -> Point {
  if from == to { return from }

  (edge, offset) = (to - from, point - from)
  along = (edge.x * offset.x + edge.y * offset.y) / (edge.x * edge.x + edge.y * edge.y)
  from + edge * along.clamp(0.0, 1.0)
}

pub fn Polygon.area(self) -> F64 {
  @edges().sum(((from, to)) => triangle_area(@points[0], from, to))
}

// The center of gravity.
pub fn Polygon.center(self) -> Point {
  if not @has_area() { return average(@points) }

  var moment = Point {}
  for (from, to) in @edges() {
    moment += average([@points[0], from, to]) * triangle_area(@points[0], from, to)
  }

  moment / @area()
}

// How far the center is from the nearest edge.
pub fn Polygon.clearance(self) -> F64 {
  if not @has_area() { return 0.0 }

  center = @center()
  heights =
    @edges().map(((from, to)) => 2.0 * triangle_area(center, from, to) / from.distance_to(to))
  heights.min() else 0.0
}
