import ./helpers { percentages }

fn rounded(parts: [balance.Part; 3]) -> Text { percentages(nearest(Balance { parts })) }

expect is_round(Balance { parts: [1, 1, 2] }) and not is_round(Balance { parts: [70, 21, 9] })

test "the nearest round balance isn't always each weight's nearest five" {
  expect rounded([68, 21, 11]) == "70, 20, 10"
  expect rounded([13, 12, 75]) == "15, 10, 75"
  expect rounded([42, 46, 12]) == "45, 45, 10"
  expect rounded([1, 2, 4]) == "15, 30, 55"
  expect rounded([1_000_000, 999_999, 1_000_000]) == "35, 30, 35"
}

test "of equally close ones, the first quality gets most, and then the second" {
  expect rounded([1, 1, 1]) == "35, 35, 30"
  expect rounded([1, 1, 4]) == "20, 15, 65"
  expect rounded([6, 17, 17]) == "15, 45, 40"
  expect rounded([17, 6, 17]) == "45, 15, 40"
}

// Rounds every weight down, and hands what's left to those that lost the most.
fn by_largest_remainder(at: Balance) -> Balance {
  var parts: [balance.Part; 3] = [0; 3]
  for q in 0..3 { parts[q] = 20 * at.parts[q] / at.total() }
  neediest = [0, 1, 2].sorted_by(q => -(20 * at.parts[q] % at.total()))
  for q in neediest[..20 - parts.sum()] { parts[q] += 1 }
  Balance { parts }
}

test "rounding agrees with a plain model" (at: Balance) {
  expect nearest(at) == by_largest_remainder(at)
}

test "rounding agrees with that model where many are equally close" {
  for at in balance.all_with_total(120) { expect nearest(at) == by_largest_remainder(at) }
}
