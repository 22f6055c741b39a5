const field: List<Marks> = [[2, 2, 2], [9, 3, 0], [4, 4, 4], [5, 6, 7]]

fn leaders(at: Balance) -> List<Size> {
  standings(field, at).filter(standing => standing.place == 1).map(standing => standing.who)
}

test "a score is the weighted average of the marks" {
  expect score([9, 3, 1], Balance { parts: [50, 30, 20] }).exact() == "5.6"
}

test "those who are level share a place, and the next place is skipped" {
  ranked = standings(field, balance.even).map(it => (it.who, it.place, it.is_tied))
  expect ranked == [(3, 1, false), (1, 2, true), (2, 2, true), (0, 4, false)]
}

test "a tie at sevenths is found, and so is a lead of a millionth" {
  expect leaders(Balance { parts: [3, 4, 0] }) == [1, 3]
  expect leaders(Balance { parts: [750_001, 1_000_000, 0] }) == [1]
}

expect standings([], balance.even).is_empty()

test "a shared place is marked" {
  expect standings(field, balance.even).map(it => it.label())
    == ["1st", "Tied 2nd", "Tied 2nd", "4th"]
}
