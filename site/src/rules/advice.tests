import ./helpers { specialists }

test "the mark that's needed is the least that draws level somewhere" {
  expect [0, 1, 2].map(quality => mark_needed([1, 2, 3], quality, specialists)) == [4, 5, 6]
  expect mark_needed([0, 0, 0], 1, [[10, 10, 10]]) == 10
}
