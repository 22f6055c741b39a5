import ./polygon { Point }
import ./ranking { Marks }
import ./signs { Area }

// Two of these have pins, and there's a bead at the even balance.
const crowded: List<Marks> = [
  [1, 5, 10],
  [3, 9, 4],
  [4, 5, 7],
  [1, 8, 6],
  [4, 8, 4],
  [2, 10, 4],
  [5, 10, 0],
  [8, 2, 6],
]

fn is_apart(a: Area, b: Area) -> Bool {
  a.right <= b.left or b.right <= a.left or a.bottom <= b.top or b.bottom <= a.top
}

fn is_under(point: Point, area: Area) -> Bool {
  area.left <= point.x <= area.right and area.top <= point.y <= area.bottom
}

fn expect_clear(friends: [Balance], lettering: Lettering) {
  panes = glazing.window(none, crowded)
  pins = glazing.pins(panes, lettering)
  flags = plant(friends, panes, pins, lettering)
  expect flags.map(flag => flag.foot) == friends.map(triangle.position)
  for i, flag in flags {
    expect flags[..i].all(other => is_apart(flag.area, other.area))
    expect pins.all(pin => is_apart(flag.area, pin.sign.area))
    expect not flags.any(other => is_under(other.foot, flag.area))
    expect not panes.any(pane => pane.is_sliver() and is_under(pane.shape.center(), flag.area))
  }
}

test "each flag stands at its balance, and hides no other flag, pin or bead" (
  friends: [Balance; 8],
  lettering: Lettering,
) {
  expect_clear(friends, lettering)
}

test "that holds for eight friends at one balance, or nearly so, anywhere in the window" {
  for at in balance.all_with_total(6) {
    for lettering in Lettering.all {
      expect_clear(List.filled(8, at), lettering)
      [a, b, c] = at.parts
      near = List.filled_by(8, i => Balance { parts: [16 * a + i % 3, 16 * b + i / 3, 16 * c] })
      expect_clear(near, lettering)
    }
  }
}
