import ./balance { Balance }
import ./triangle

test "a lone sign is beside its foot, or turns round at the edge of the drawing" {
  middle = post(Point { x: 250.0, y: 200.0 }, [36.0], :fine, [], [])
  expect middle.joint == Point { x: 286.0, y: 200.0 } and not middle.is_leftward()
  expect post(Point { x: 500.0, y: 433.0 }, [36.0], :fine, [], []).is_leftward()
}

test "eleven signs stay apart and in the drawing, and hide none of their feet" (
  places: [Balance; 11],
  are_together: Bool,
  lettering: Lettering,
) {
  feet = places.map(at => triangle.position(if are_together { places[0] } else { at }))
  var posted = List<Sign>()
  for foot in feet {
    sign = post(foot, [36.0, 72.0], lettering, posted, feet)
    area = sign.area
    expect sign.foot == foot and room.holds(area)
    expect posted.all(other => not other.area.overlaps(area))
    expect not feet.any(it => area.left <= it.x <= area.right and area.top <= it.y <= area.bottom)
    posted.push(sign)
  }
}
