fn corners_of(who: Size, field: [Marks]) -> List<Text> {
  corners(field[who], field).map(at => "{at.parts[0]}:{at.parts[1]}:{at.parts[2]}").sorted()
}

test "someone with no rival has the whole triangle" {
  expect corners_of(0, [[0, 0, 0]]) == ["0:0:1", "0:1:0", "1:0:0"]
}

test "three specialists have a kite each" {
  expect corners_of(0, [[9, 0, 0], [0, 9, 0], [0, 0, 9]]) == ["1:0:0", "1:0:1", "1:1:0", "1:1:1"]
}

test "an all-rounder among specialists has a triangle, a point or nothing" {
  specialists: List<Marks> = [[9, 0, 0], [0, 9, 0], [0, 0, 9]]
  expect corners_of(3, specialists + [[4, 4, 4]]) == ["1:4:4", "4:1:4", "4:4:1"]
  expect corners_of(3, specialists + [[3, 3, 3]]) == ["1:1:1"]
  expect corners_of(3, specialists + [[3, 3, 2]]).is_empty()
}

test "someone who is level on one quality and beaten on two has just that quality's corner" {
  expect corners_of(0, [[5, 1, 1], [5, 2, 2]]) == ["1:0:0"]
}

test "someone who is halfway between two rivals has just their border" {
  expect corners_of(1, [[8, 2, 5], [5, 5, 5], [2, 8, 5]]) == ["0:0:1", "1:1:0"]
}

test "twins have the same territory" {
  field: List<Marks> = [[7, 1, 4], [7, 1, 4], [1, 7, 4]]
  expect corners_of(each(0, 1), field) == ["0:0:1", "1:0:0", "1:1:0"]
}

test "whoever is first anywhere has territory" (field: [Marks; 6]) {
  for at in balance.all_with_total(6) {
    for marks in field.filter(it => is_first(it, field, at)) {
      expect not corners(marks, field).is_empty()
    }
  }
}
