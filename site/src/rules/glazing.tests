import ./helpers { covers }
import ./samples

test "twins share a pane, a point comes last, and someone who is never first has none" {
  field: List<Marks> = [[3, 3, 3], [9, 0, 0], [1, 1, 1], [0, 9, 0], [9, 0, 0], [0, 0, 9]]
  expect panes(field).map(pane => pane.owners) == [[1, 4], [3], [5], [0]]
}

test "a pane's shards fill it, and each owner has some" (field: [Marks; 5]) {
  for pane in panes(field + [field[0]]).filter(it => it.shape.has_area()) {
    shards = pane.shards()
    expect (shards.sum(shard => shard.shape.area()) - pane.shape.area()).abs() < 1e-6
    expect pane.owners.all(who => shards.any(shard => shard.owner == who))
  }
}

test "the glass at a balance belongs to whoever on show is best there, once each" (
  field: [Marks; 6],
) {
  for answer in [none, some(verdict.judge(field[0], field))] {
    on_show: List<Size> = if answer is some(:outflanked(mixture)) {
      mixture.members()
    } else {
      [0, 1, 2, 3, 4, 5]
    }

    shown = window(answer, field)
    for at in balance.all_with_total(12) {
      best = on_show.map(who => ranking.points(field[who], at)).max()
      here = shown.filter(pane => covers(pane.shape, triangle.position(at)))
      expect here.flat_map(pane => pane.owners).sorted()
        == on_show.filter(who => ranking.points(field[who], at) == best)
    }
  }
}

test "a rival who is in the way has no glass if they're outclassed themselves" {
  field: List<Marks> = [[1, 1, 1], [5, 5, 5], [0, 0, 10], [6, 6, 6], [9, 2, 2]]
  answer = verdict.judge(field[0], field)
  expect answer.blockers() == [1, 3, 4]
  expect window(answer, field).map(pane => pane.owners) == [[2], [3], [4]]
}

test "a rival who outclasses someone has no glass in that verdict, if they have no territory" {
  field: List<Marks> = [[9, 3, 2], [0, 5, 10], [6, 10, 0], [5, 7, 2], [4, 6, 1]]
  expect window(none, field).map(pane => pane.owners) == [[0], [1], [2]]
  expect window(verdict.judge(field[4], field), field) == window(none, field)
}

test "only a pane that's hidden has a pin" {
  for sample in samples.all { expect pins(panes(sample.field()), :fine).is_empty() }

  field: List<Marks> = [[2, 4, 9], [6, 0, 10], [8, 3, 5], [7, 2, 7], [10, 4, 2], [0, 10, 5]]
  expect pins(panes(field), :fine).map(pin => pin.owners) == [[2]]
}
