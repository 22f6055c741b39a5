// Chooses the balance that's offered to a contestant who has territory.
import ./balance { Balance, Part }
import ./contest { max_contestants }
import ./fives
import ./proofs/fences { Triple, height }
import ./ranking { Marks, is_first, points }
import ./territory { has_territory }
import ./triangle

part proofs/offering

// Whether these marks are first, and level only with those who are level wherever they're first.
pub spec fn has_no_needless_tie(at: Balance, marks: Marks, field: [Marks]) -> Bool {
  is_first(marks, field, at) and every rival in field {
    every other: Balance {
      if is_first(marks, field, other) and points(marks, other) > points(rival, other) {
        points(marks, at) > points(rival, at)
      }
    }
  }
}

pub spec fn is_best_offer(at: Balance, marks: Marks, field: [Marks]) -> Bool {
  has_no_needless_tie(at, marks, field) and every other: Balance {
    if other.total() == 100 and has_no_needless_tie(other, marks, field) { at.total() == 100 }
  }
}

// Picks a balance near the middle of the territory, at which first place is shared with as few
// rivals as it can be. It's in whole percentages if any has as few.
pub fn best(marks: Marks, field: [Marks]) -> Balance? {
  require field.size <= max_contestants
  claim (result is not none) == has_territory(marks, field)
  claim if result is some(at) { is_best_offer(at, marks, field) }
  claim never panics

  corners = territory.corners(marks, field)
  if corners.is_empty() { return none }

  inside = point_inside(corners)
  proof the_inside_has_no_needless_tie(inside, corners, marks, field)
  center = triangle.outline(corners).center()
  in_percentages = as_good_as(inside, balance.whole, marks, field)
  in_percentages.min_by(at => triangle.position(at).distance_to(center)) else inside
}

// Takes the usual offer to the nearest round balance that does as well. The very nearest may be on
// a rival's glass, or on its border. If none does as well, the usual offer stands.
pub fn in_fives(usual: Balance, marks: Marks, field: [Marks]) -> Balance {
  proved require has_no_needless_tie(usual, marks, field)

  fives.nearest_among(as_good_as(usual, fives.steps, marks, field), usual) else usual
}

// The balances with this total that also put these marks first, with no needless tie.
fn as_good_as(known: Balance, total: Part, marks: Marks, field: [Marks]) -> List<Balance> {
  proved require total > 0, has_no_needless_tie(known, marks, field)
  claim every at: Balance {
    result.has(at) == (at.total() == total and has_no_needless_tie(at, marks, field))
  }

  claim never panics

  fewest = level_with(marks, field, known)
  prove every at: Balance {
    (is_first(marks, field, at) and level_with(marks, field, at) == fewest)
      == has_no_needless_tie(at, marks, field)
  } by {
    counting_ties_is_enough(known, at, marks, field)
  }

  balance.all_with_total(total)
    .filter(at => is_first(marks, field, at) and level_with(marks, field, at) == fewest)
}

// A point that has some of every corner in it, and so is on no border that can be avoided.
fn point_inside(corners: [Balance]) -> Balance {
  proved require 1 <= corners.size <= 1000, every corner in corners { territory.is_coarse(corner) }
  claim is_inside(result, corners)
  claim never panics

  var parts: [balance.Part; 3] = [0; 3]
  for quality in 0..3 {
    parts[quality] = corners.sum(corner => corner.parts[quality])
  }

  sum = Balance { parts }
  prove every line: Triple {
    height(line, sum.point()) == corners.sum(corner => height(line, corner.point()))
  } by {
    heights_add_up(corners, line)
  }

  prove is_inside(sum, corners)
  sum.reduced()
}

fn level_with(marks: Marks, field: [Marks], at: Balance) -> Size {
  field.count(rival => points(rival, at) == points(marks, at))
}
