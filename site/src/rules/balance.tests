expect even.weight(1).exact() == "33⅓"
expect Balance { parts: [2, 1, 5] }.weight(2).exact() == "62.5"
expect Balance { parts: [0, 40, 60] }.reduced().parts == [0, 2, 3]
expect all_with_total(100).size == 5151

test "the other two weights keep their proportion" {
  expect Balance { parts: [60, 30, 10] }.with_weight(0, 20).parts == [20, 60, 20]
  expect Balance { parts: [60, 30, 10] }.with_weight(2, 70).parts == [20, 10, 70]
}

test "two weights of nothing share the rest evenly" {
  expect Balance { parts: [0, 1, 0] }.with_weight(1, 40).parts == [30, 40, 30]
}
