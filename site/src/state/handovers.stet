// A friend is known by their position, so a row of the Friends tab passes to someone else when a
// friend at or above it goes or comes back. The contest can't show that, since friends may be just
// alike, but the row's field has to know, so as to drop its typing.
import ../rules/editing { Edit }

// The position of each removal that has been made, undone or redone.
var removals = List<Size>()

pub fn record(change: Edit) {
  if change is :friends(:remove(position)) { @removals.push(position) }
}

// How many times the row at this position has changed hands.
pub fn of_row(position: Size) -> Int { @removals.count(removed => removed <= position) }
