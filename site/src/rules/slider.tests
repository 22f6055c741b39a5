import ./helpers { percentages }

test "the other two weights keep their proportion" {
  expect with_weight(Balance { parts: [60, 30, 10] }, 0, 20, :ones).parts == [20, 60, 20]
  expect with_weight(Balance { parts: [60, 30, 10] }, 2, 70, :ones).parts == [20, 10, 70]
}

test "two weights of nothing share the rest evenly" {
  expect with_weight(Balance { parts: [0, 1, 0] }, 1, 40, :ones).parts == [30, 40, 30]
}

fn slid(parts: [balance.Part; 3], quality: Quality, percent: Percent) -> Text {
  percentages(with_weight(Balance { parts }, quality, percent, :fives))
}

test "the other two weights share the rest in fives, near their proportion" {
  expect slid([70, 20, 10], 0, 65) == "65, 25, 10"
  expect slid([50, 25, 25], 2, 30) == "45, 25, 30"
  expect slid([13, 12, 75], 1, 50) == "5, 50, 45"
}

test "the earlier quality gets more if two shares are as near, whichever slider moved" {
  expect [0, 1, 2].map(quality => slid([1, 1, 1], quality, 45))
    == ["45, 30, 25", "30, 45, 25", "30, 25, 45"]
  expect slid([10, 60, 30], 1, 90) == "5, 90, 5"
  expect slid([0, 100, 0], 1, 95) == "5, 95, 0"
}

fn keys_that_pick(tenths: Int, stops: Stops) -> List<Str> {
  thumb = thumb_for(Fraction { numerator: tenths, denominator: 10 }, stops)
  keys: List<Str> = [
    "ArrowLeft", "ArrowDown", "PageDown", "Home", "ArrowRight", "ArrowUp", "PageUp", "End", "Tab",
  ]
  keys.filter(key => thumb.is_picked_by(key))
}

test "a key picks a thumb's own stop if it pushes it against an end" {
  stops = each(Stops.ones, Stops.fives)
  expect keys_that_pick(each(0, 3), stops) == ["ArrowLeft", "ArrowDown", "PageDown", "Home"]
  expect keys_that_pick(each(997, 1000), stops) == ["ArrowRight", "ArrowUp", "PageUp", "End"]
}

test "an arrow key picks a thumb's own stop if that's the next five on its way" {
  expect keys_that_pick(337, :fives) == ["ArrowRight", "ArrowUp"]
  expect keys_that_pick(363, :fives) == ["ArrowLeft", "ArrowDown"]
  expect keys_that_pick(350, :fives).is_empty() and keys_that_pick(337, :ones).is_empty()
}
