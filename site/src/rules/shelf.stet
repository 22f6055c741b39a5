// The contests that a visitor has, one of which is always open.
import json { Json }
import ./contest { Contest }
import ./labels { Label }
import ./samples

// Only the methods here can change a shelf, and each says which contests it leaves alone.
pub type Shelf { pub readonly contests: List<Contest>, pub readonly open: Size }
  where open < contests.size

pub Shelf is Json

pub const first_visit = Shelf { contests: samples.all, open: 0 }

pub fn Shelf.current(self) -> Contest { @contests[@open] }

// Another tab may have removed the contest that was at this position.
pub fn Shelf.choose(edit self, position: Size) {
  claim identical(@contests, old @contests)
  claim @open == if position < @contests.size { position } else { old @open }

  if position < @contests.size { @open = position }
}

// Opens a contest, adding it unless one just like it is there already. No other is changed or lost.
pub fn Shelf.admit(edit self, arrival: Contest) {
  claim @contests[@open] == arrival
  claim every i, kept in old @contests { i < @contests.size and identical(@contests[i], kept) }

  if @contests.find(arrival) is some(position) {
    @open = position
  } else {
    @contests.push(arrival)
    @open = @contests.size - 1
  }
}

// Puts a new version in the place of the contest that the visitor saw, and has that open. Returns
// false if it's no longer there, because another tab has changed or removed it.
pub fn Shelf.replace(edit self, seen: Contest, revised: Contest) -> Bool {
  claim result == old @contests.has(seen)
  claim if result { @contests[@open] == revised } else { identical(self, old self) }
  claim if old @contests[@open] == seen { @open == old @open }

  // No contest is lost but one that the visitor was looking at.
  claim @contests.size == old @contests.size
  claim every i, before in old @contests {
    identical(@contests[i], before) or (i == @open and before == seen)
  }

  if @contests[@open] != seen { @open = @contests.find(seen) else return false }
  @contests[@open] = revised
  true
}

// The last contest stays, so that there's something to show. Returns false if none goes.
pub fn Shelf.discard(edit self, unwanted: Contest) -> ignorable Bool {
  claim result == (@contests.size < old @contests.size)

  // At most one contest goes, and it's never one that differs from the unwanted one.
  claim @contests.size
    == old @contests.size
      - if old @contests.has(unwanted) and old @contests.size > 1 { 1 } else { 0 }
  claim every kept in old @contests { kept == unwanted or @contests.has(kept) }

  position = @contests.find(unwanted) else return false
  if @contests.size == 1 { return false }
  @open = max(position, 1) - 1
  @contests.remove(position)
  true
}

// What the menu calls a contest. The suffix is empty, or is a number, as in " (2)".
pub data MenuLabel { title: Label, suffix: Text }

// A repeated title gets the lowest number, from 2, that doesn't make it read like any other.
pub fn menu_labels(contests: [Contest]) -> List<MenuLabel> {
  titles = contests.map(show => show.label().plain)
  var labels = List<MenuLabel>(), taken = List<Text>()
  for i, title in titles {
    var reading = copy title, suffix = "", number = 1
    while taken.has(reading) or (number > 1 and titles.has(reading)) {
      number += 1
      suffix = " ({number})"
      reading = title + suffix
    }

    taken.push(reading)
    labels.push(MenuLabel { title: contests[i].label(), suffix })
  }

  labels
}
