import ./samples

test "a newcomer takes a color and a picture that are free" {
  var show = samples.suitors
  for change in [Edit.remove(:amber), :repaint(:ruby, 2), :add] { apply(edit show, change) }
  expect show.contestants[8]
    == Contestant { glass: :amber, name: "", likeness: 3, marks: [5, 5, 5] }
}

test "a contest keeps from one to twelve contestants" {
  var show = blank
  for _ in 0..20 { apply(edit show, :add) }
  expect show.contestants.size == 12
  for glass in Glass.all { apply(edit show, :remove(glass)) }
  expect show.contestants.size == 1
}

test "an edit changes no contestant but its own" (changes: List<Edit>) {
  var show = samples.suitors
  for change in changes {
    before = copy show.contestants
    apply(edit show, change)
    target: Glass? = match change {
      :remove(glass) | :rename(glass, _) | :repaint(glass, _) | :set_mark(glass, _, _) => glass
      else => none
    }

    expect before.all(it => it.glass == target or show.contestants.has(it))
  }
}

test "a contest keeps up to eight friends, in the order added" {
  var show = blank
  for part in 0..10 {
    apply(edit show, :friends(:add(Balance { parts: [part, 1, 1] })))
  }

  for who in [8, 1] { apply(edit show, :friends(:remove(who))) }
  expect show.friends.map(friend => friend.at.parts[0]) == [0, 2, 3, 4, 5, 6, 7]
}

test "a friend's balance is the same, whichever ratio named it" {
  var show = blank
  apply(edit show, :friends(:add(Balance { parts: [25, 25, 50] })))
  before = copy show
  apply(edit show, :friends(:move(0, Balance { parts: [3, 3, 6] })))
  expect show == before and show.friends == [Friend { name: "", at: Balance { parts: [1, 1, 2] } }]
}

test "only an edit to the friends changes them" (friends: Friends, changes: List<Edit>) {
  var show = Contest { ..samples.suitors, friends }
  for change in changes.filter(it => it is not :friends(_)) { apply(edit show, change) }
  expect show.friends == friends
}
