import ./helpers { lettered }

expect outcome(lettered([[1, 2, 3]]), balance.even) == "A comes first, unopposed."

test "a tie at sevenths is worded exactly" {
  show = lettered([[8, 0, 0], [0, 4, 0], [0, 0, 2], [2, 1, 1]])
  expect flattery(show, 3, Balance { parts: [1, 2, 4] }) == Notice {
    heading: "D is second to none",
    body: "Simply count X for 14\u{a0}2/7%, Y for 28\u{a0}4/7% and Z for 57\u{a0}1/7%. Then A, B, C and D are level for first, on 1\u{a0}1/7.",
  }
}

test "a line can't break in the middle of a score" {
  show = lettered([[8, 0, 0], [0, 4, 0], [0, 0, 2], [2, 1, 1]])
  expect outcome(show, Balance { parts: [1, 2, 4] }).cut_last(' ').1 == "1\u{a0}1/7."
}

test "a blend of two names only its members" {
  show = lettered([[4, 4, 4], [0, 0, 10], [9, 1, 5], [1, 8, 5]])
  answer = verdict.judge([4, 4, 4], show.field())
  expect notice(show, 0, answer).body
    == "A blend of 1 part C and 1 part D would win on X (5 to 4), Y (4.5 to 4) and Z (5 to 4), so one of them is always ahead."
  expect obstacle(show, 0, answer, Balance { parts: [0, 0, 1] })
    .ends_with("Here, C and D are 1 ahead.")
}

test "a win outright needs no consolation, even on a pane that's drawn as a thread" {
  show = lettered([[5, 7, 4], [4, 2, 8], [5, 9, 3], [7, 0, 4]])
  expect consolation(show, 0, Balance { parts: [38, 11, 23] }) is none
}
