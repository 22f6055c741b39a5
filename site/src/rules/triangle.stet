// Where each balance is in the drawing of the triangle. The nearer it is to a quality's corner, the
// more that quality counts.
import ./balance { Balance, whole }
import ./fives { Aim, max_reach }
import ./polygon { Point, Polygon }

const side = 500.0
const height = 433.0

// The first quality is at the top, the second on the left and the third on the right.
pub fn position(at: Balance) -> Point {
  (top, right) = (F64(at.parts[0]) / F64(at.total()), F64(at.parts[2]) / F64(at.total()))
  Point { x: side * (right + top / 2.0), y: height * (1.0 - top) }
}

// The balance in whole percentages at this point, or on the edge if the point is outside.
pub fn balance_at(point: Point) -> Balance {
  claim result.total() == 100

  top = (F64(whole) * (1.0 - point.y / height)).round().to_int_clamped(0, whole)
  right = (F64(whole) * point.x / side - F64(top) / 2.0).round().to_int_clamped(0, whole - top)
  Balance { parts: [top, whole - top - right, right] }
}

// A point is measured in this many parts of the whole. That's far finer than a pixel, but hides the
// floating-point error that would otherwise choose between two balances that are equally close.
const fineness = 60_000

// The round balance that's nearest this point, which may be outside.
pub fn round_balance_at(point: Point) -> Balance {
  top = 1.0 - point.y / height
  right = point.x / side - top / 2.0
  Aim {
    parts: [measured(top), measured(1.0 - top - right), measured(right)],
    total: fineness,
  }.nearest()
}

fn measured(weight: F64) -> fives.Reach {
  (weight * F64(fineness)).round().to_int_clamped(-max_reach, max_reach)
}

pub fn outline(corners: [Balance]) -> Polygon {
  require not corners.is_empty()
  claim is_permutation(result.points, corners.map(position))
  claim never panics

  Polygon(corners.map(position))
}

// How much of the triangle this covers, as a percentage.
pub fn share(shape: Polygon) -> F64 { 100.0 * shape.area() / (side * height / 2.0) }
