import ./samples

test "a newcomer takes a color and a picture that are free" {
  var show = samples.suitors
  for change in [Edit.remove(:amber), :repaint(:ruby, 2), :add] { apply(edit show, change) }
  expect show.contestants[8]
    == Contestant { glass: :amber, name: "", likeness: 3, marks: [5, 5, 5] }
}

test "a contest keeps from one to twelve contestants" {
  var show = blank
  for _ in 0..20 { apply(edit show, :add) }
  expect show.contestants.size == 12
  for glass in Glass.all { apply(edit show, :remove(glass)) }
  expect show.contestants.size == 1
}

test "an edit changes no contestant but its own" (changes: List<Edit>) {
  var show = samples.suitors
  for change in changes {
    before = copy show.contestants
    apply(edit show, change)
    target: Glass? = match change {
      :remove(glass) | :rename(glass, _) | :repaint(glass, _) | :set_mark(glass, _, _) => glass
      else => none
    }

    expect before.all(it => it.glass == target or show.contestants.has(it))
  }
}
