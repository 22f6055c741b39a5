// Finds room on the window for a sign: a line of lettering, on a stem that leads to a point.
import ./polygon { Point }

// The size of the letters, in the drawing's units. A small window needs large ones.
pub table Lettering | size: F64 {
  fine              | 15.0
  large             | 22.0
}

fn Lettering.width(self) -> F64 { 7.0 * @size }
fn Lettering.height(self) -> F64 { 1.25 * @size }

pub data Area { left: F64, top: F64, right: F64, bottom: F64 }

// The triangle and its frame, as far as the qualities' names.
const room = Area { left: -45.0, top: -42.0, right: 545.0, bottom: 455.0 }

// The room that's left around a point that has to be seen.
const berth = 10.0

fn between(a: Point, b: Point, margin: F64 = 0.0) -> Area {
  Area {
    left: min(a.x, b.x) - margin,
    top: min(a.y, b.y) - margin,
    right: max(a.x, b.x) + margin,
    bottom: max(a.y, b.y) + margin,
  }
}

fn Area.overlaps(self, other: Area) -> Bool {
  @left < other.right and other.left < @right and @top < other.bottom and other.top < @bottom
}

fn Area.holds(self, inner: Area) -> Bool {
  @left <= inner.left and inner.right <= @right and @top <= inner.top and inner.bottom <= @bottom
}

// The stem runs from the foot to the joint, which is the middle of one end of the area. A short
// name uses only that end.
pub data Sign { foot: Point, joint: Point, area: Area }

pub fn Sign.is_leftward(self) -> Bool { @area.left < @joint.x }

// Picks the clearest place for a sign whose joint is one of the `reaches` to the side of its foot.
pub fn post(
  foot: Point,
  reaches: [F64],
  lettering: Lettering,
  others: [Sign],
  sights: [Point],
) -> Sign {
  (width, height) = (lettering.width(), lettering.height())
  var places = List<Sign>()
  for reach in reaches {
    for side in [1.0, -1.0] {
      for row in -24..=24 {
        joint = foot + Point { x: side * reach, y: F64(row) * (height + 2.0) }
        area = between(
          joint - Point { y: height / 2.0 },
          joint + Point { x: side * width, y: height / 2.0 },
        )

        if room.holds(area) { places.push(Sign { foot, joint, area }) }
      }
    }
  }

  places.min_by(place => place.drawbacks(others, sights))
    else panic("the window has room for a sign")
}

// Worst is to overlap another sign, and then to hide a sight. After that, a short stem is best,
// if it rises straight up and doesn't tangle with anything.
fn Sign.drawbacks(self, others: [Sign], sights: [Point]) -> (Int, Int, F64) {
  (stem, rise) = (between(@foot, @joint), @foot.y - @joint.y)
  tangles = others.count(other => {
    other.area.overlaps(stem) or @area.overlaps(between(other.foot, other.joint))
  }) + sights.count(sight => sight != @foot and stem.overlaps(between(sight, sight, margin: 3.0)))

  (
    others.count(other => @area.overlaps(other.area)),
    sights.count(sight => @area.overlaps(between(sight, sight, margin: berth))),
    max(rise, -5.0 * rise) + 5.0 * (@joint.x - @foot.x).abs() + 200.0 * F64(tangles),
  )
}
