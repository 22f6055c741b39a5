test "a contest that's already there is opened, and not added twice" {
  var shelf = first_visit
  shelf.admit(samples.pets)
  expect shelf == Shelf { contests: samples.all, open: 1 }
}

test "discarding opens the contest before, and never takes the last one" {
  var shelf = first_visit
  shelf.discard(samples.towns)
  expect shelf == Shelf { contests: [samples.suitors, samples.pets], open: 1 }
  for unwanted in samples.all { shelf.discard(unwanted) }
  expect shelf.contests == [samples.pets]
}
