test "a contest that's already there is opened, and not added twice" {
  var shelf = first_visit
  shelf.admit(samples.pets)
  expect shelf == Shelf { contests: samples.all, open: 1 }
}

test "discarding opens the contest before, and never takes the last one" {
  var shelf = first_visit
  shelf.discard(samples.towns)
  expect shelf == Shelf { contests: [samples.suitors, samples.pets], open: 1 }
  for unwanted in samples.all { shelf.discard(unwanted) }
  expect shelf.contests == [samples.pets]
}

fn labels_for(titles: [Str]) -> List<Text> {
  menu_labels(titles.map(title => Contest { ..samples.pets, title }))
    .map(it => it.title.plain + it.suffix)
}

test "repeated titles are numbered, all but the first" {
  expect labels_for(["Pets", "Towns", "Pets", " Pets ", "Towns"])
    == ["Pets", "Towns", "Pets (2)", "Pets (3)", "Towns (2)"]
  expect labels_for(["", " "]) == ["Untitled contest", "Untitled contest (2)"]
}

test "a number is skipped if it's in another contest's own title" {
  expect labels_for(["Pets", "Pets", "Pets (2)", "Pets (2)"])
    == ["Pets", "Pets (3)", "Pets (2)", "Pets (2) (2)"]
}
