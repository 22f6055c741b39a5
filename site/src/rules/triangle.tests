import ./helpers { covers, percentages }
import ./ranking { Marks }
import ./territory

expect position(Balance { parts: [1, 0, 0] }) == Point { x: 250.0, y: 0.0 }
expect position(Balance { parts: [0, 3, 1] }) == Point { x: 125.0, y: 433.0 }

test "every balance in whole percentages is found where it's drawn" {
  for at in balance.all_with_total(100) { expect balance_at(position(at)) == at }
}

test "a point outside the triangle is brought to its edge" {
  expect balance_at(Point { x: 0.0, y: -50.0 }).parts == [100, 0, 0]
  expect balance_at(Point { x: 900.0, y: 216.5 }).parts == [50, 0, 50]
  expect balance_at(Point { x: 100.0, y: 900.0 }).parts == [0, 80, 20]
}

test "a point goes to the same round balance as the balance that's drawn there" {
  for at in balance.all_with_total(120) {
    expect round_balance_at(position(at)) == fives.nearest(at)
  }
}

test "a point isn't rounded to whole percentages on its way to fives" {
  point = position(Balance { parts: [416, 464, 120] })
  expect percentages(fives.nearest(balance_at(point))) == "45, 45, 10"
  expect percentages(round_balance_at(point)) == "40, 45, 15"
}

test "no round balance is drawn nearer a point than its own, on the glass or off it" {
  drawn = balance.all_with_total(20).map(position)
  for x in -700..1200 by 37 {
    for y in -700..1200 by 41 {
      point = Point { x: F64(x), y: F64(y) }
      distance = position(round_balance_at(point)).distance_to(point)
      expect drawn.all(other => other.distance_to(point) > distance - 0.01)
    }
  }
}

test "the territories' shares make up the whole triangle, if twins count once" (field: [Marks; 9]) {
  var covered = 0.0
  for marks in Set.of(field) {
    corners = territory.corners(marks, field)
    if not corners.is_empty() { covered += share(outline(corners)) }
  }

  expect (covered - 100.0).abs() < 1e-6
}

test "an outline covers just the balances at which its owner is first" (field: [Marks; 6]) {
  for marks in field {
    corners = territory.corners(marks, field)
    for at in balance.all_with_total(12) {
      is_covered = not corners.is_empty() and covers(outline(corners), position(at))
      expect is_covered == ranking.is_first(marks, field, at)
    }
  }
}
