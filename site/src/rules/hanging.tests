import ./balance { Balance }
import ./ranking { Marks }

type Count = Int where 1 <= it <= 12

fn top_of(spot: Spot) -> F64 { spot.base - height_per_width * spot.frame }

test "portraits stay on the wall, apart, and sized by score" (
  field: [Marks; 12],
  count: Count,
  at: Balance,
  wall: Wall,
) {
  hung = hang(ranking.standings(field[..count], at), wall)
  expect hung.spots.size == count
  for who, a in hung.spots {
    expect a.standing.who == who
    expect a.x - a.width / 2.0 >= 0.0 and a.x + a.width / 2.0 <= 100.0
    expect top_of(a) >= 0.0 and a.base + wall.plate <= hung.height + 1e-9

    for b in hung.spots[..who] {
      is_beside = (a.x - b.x).abs() >= (a.width + b.width) / 2.0 - 1e-9
      is_stacked = max(top_of(a) - b.base, top_of(b) - a.base) >= wall.plate - 1e-9
      expect is_beside or is_stacked
      expect (a.frame > b.frame) == (a.standing.place < b.standing.place)
      expect (a.frame == b.frame) == (a.standing.place == b.standing.place)
    }
  }
}

test "on a phone, each of twelve spots has room for a long name, at any balance" (
  field: [Marks; 12],
  at: Balance,
) {
  expect hang(ranking.standings(field, at), :narrow).spots.all(spot => spot.width > 27.9)
}
