test "two rivals are enough if one covers the other's weakness" {
  field: List<Marks> = [[4, 4, 4], [0, 0, 10], [9, 1, 5], [1, 8, 5]]
  blend = find(field[0], field) else panic("no blend")
  expect blend.members() == [2, 3] and blend.recipe.total() == 2
  expect [0, 1, 2].map(quality => blend.mark(quality, field).exact()) == ["5", "4.5", "5"]
}

test "it can take three rivals, in unequal parts" {
  field: List<Marks> = [[9, 0, 0], [0, 9, 0], [0, 0, 9], [4, 2, 2]]
  expect find(field[3], field) == Blend { rivals: [0, 1, 2], recipe: Balance { parts: [2, 1, 1] } }
}

test "no blend beats someone who can draw level" {
  field: List<Marks> = [[9, 0, 0], [0, 9, 0], [0, 0, 9], [3, 3, 3]]
  expect find(field[3], field) is none
}

test "a rival who is outclassed is left out, though they would do" {
  field: List<Marks> = [[4, 4, 4], [8, 1, 5], [1, 8, 5], [10, 2, 6]]
  expect find(field[0], field)?.members() == [2, 3]
}
