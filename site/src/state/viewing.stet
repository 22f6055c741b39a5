// The balance that the visitor is looking at, and the ways of moving it.
import ../rules/balance { Balance, Percent, Quality }
import ../rules/ranking
import ./library

pub var weights = balance.even

pub live standings = ranking.standings(library.field, @weights)
pub live leaders = ranking.leaders(library.field, @weights)

// The slider that moved last, and the balance from before it did. Working from that balance keeps
// the other two weights in proportion, even after they've been squeezed to nothing.
var sliding: (Quality, Balance)? = none

pub fn move_to(target: Balance) {
  @sliding = none
  @weights = target
}

pub fn slide(quality: Quality, percent: Percent) {
  start = if @sliding is some((moved, before)) and moved == quality { before } else { @weights }
  move_to(start.with_weight(quality, percent))
  @sliding = (quality, start)
}
