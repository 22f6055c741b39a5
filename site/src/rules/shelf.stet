// The contests that a visitor has, one of which is always open.
import json { Json }
import ./contest { Contest }
import ./samples

pub data Shelf { contests: List<Contest>, open: Size } where open < contests.size
pub Shelf is Json

pub const first_visit = Shelf { contests: samples.all, open: 0 }

pub fn Shelf.current(self) -> Contest { @contests[@open] }

// Another tab may have removed the contest that was at this position.
pub fn Shelf.choose(edit self, position: Size) {
  if position < @contests.size { @open = position }
}

// Opens a contest, adding it unless one just like it is there already. No other is changed or lost.
pub fn Shelf.admit(edit self, arrival: Contest) {
  claim @contests[@open] == arrival
  claim every i, kept in old @contests { i < @contests.size and identical(@contests[i], kept) }

  if @contests.find(arrival) is some(position) {
    @open = position
  } else {
    @contests.push(arrival)
    @open = @contests.size - 1
  }
}

// The last contest stays, so that there's something to show.
pub fn Shelf.discard(edit self, unwanted: Contest) {
  // At most one contest goes, and it's never one that differs from the unwanted one.
  claim @contests.size
    == old @contests.size
      - if old @contests.has(unwanted) and old @contests.size > 1 { 1 } else { 0 }
  claim every kept in old @contests { kept == unwanted or @contests.has(kept) }

  position = @contests.find(unwanted) else return
  if @contests.size == 1 { return }
  @open = max(position, 1) - 1
  @contests.remove(position)
}
