test "twins share a pane, a point comes last, and someone who is never first has none" {
  field: List<Marks> = [[3, 3, 3], [9, 0, 0], [1, 1, 1], [0, 9, 0], [9, 0, 0], [0, 0, 9]]
  expect panes(field).map(pane => pane.owners) == [[1, 4], [3], [5], [0]]
}

test "a pane's shards fill it, and each owner has some" (field: [Marks; 5]) {
  for pane in panes(field + [field[0]]).filter(it => it.shape.has_area()) {
    shards = pane.shards()
    expect (shards.sum(shard => shard.shape.area()) - pane.shape.area()).abs() < 1e-6
    expect pane.owners.all(who => shards.any(shard => shard.owner == who))
  }
}
