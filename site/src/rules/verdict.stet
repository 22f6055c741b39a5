// What the gallery says when it's asked to flatter a contestant.
import ./balance { Balance, Quality }
import ./blend { Blend }
import ./contest { max_contestants }
import ./fives
import ./proofs/fences { Triple, height }
import ./ranking { Mark, Marks, is_first, outclasses, points }
import ./territory { has_territory }
import ./triangle

part proofs/verdict

pub type Verdict =
  | flattered(at: Balance)
  | outclassed(by_each_of: List<Size>)
  | outflanked(by_one_of: Blend)

// The rivals who keep the contestant from first place.
pub fn Verdict.blockers(self) -> List<Size> {
  match self {
    :flattered(_) => []
    :outclassed(rivals) => rivals
    :outflanked(mixture) => mixture.members()
  }
}

// Whether these marks are first, and level only with those who are level wherever they're first.
spec fn has_no_needless_tie(at: Balance, marks: Marks, field: [Marks]) -> Bool {
  is_first(marks, field, at) and every rival in field {
    every other: Balance {
      if is_first(marks, field, other) and points(marks, other) > points(rival, other) {
        points(marks, at) > points(rival, at)
      }
    }
  }
}

spec fn is_best_offer(at: Balance, marks: Marks, field: [Marks]) -> Bool {
  has_no_needless_tie(at, marks, field) and every other: Balance {
    if other.total() == 100 and has_no_needless_tie(other, marks, field) { at.total() == 100 }
  }
}

pub fn judge(marks: Marks, field: [Marks]) -> Verdict {
  require field.size <= max_contestants

  // A balance is offered to just those who are first, or level for first, somewhere. Rivals are
  // named for just the others.
  claim (result is :flattered(_)) == has_territory(marks, field)
  claim result.blockers().is_empty() == has_territory(marks, field)

  // The offered balance really puts the contestant first, or level for first.
  claim if result is :flattered(at) {
    every rival in field { points(marks, at) >= points(rival, at) }
  }

  // No tie is offered that could be avoided, and whole percentages are offered if any are as good.
  claim if result is :flattered(at) { is_best_offer(at, marks, field) }

  // Nobody is turned away who could be helped: at every balance, a rival who's blamed is ahead.
  claim if result is not :flattered(_) {
    every at: Balance {
      any who in result.blockers() { points(field[who], at) > points(marks, at) }
    }
  }

  // If any rivals are better on all three qualities, then just those are named, once each.
  claim (result is :outclassed(_)) == any rival in field { outclasses(rival, marks) }
  claim if result is :outclassed(rivals) {
    result.blockers() == rivals
      and rivals == range_list(0, field.size).filter(who => outclasses(field[who], marks))
  }

  // Otherwise everyone who is named has territory.
  claim if result is :outflanked(_) {
    every who in result.blockers() { has_territory(field[who], field) }
  }

  // No smaller group of rivals who have territory would do.
  claim if result is :outflanked(_) {
    every group: List<Size> {
      if blend.is_in_the_way(group, marks, field) { result.blockers().size <= group.size }
    }
  }

  // The blend that's described does win on all three qualities.
  claim if result is :outflanked(mixture) { mixture.beats(marks, field) }

  // Whoever is said to outclass the contestant is ahead at every balance.
  claim if result is :outclassed(rivals) {
    every who in rivals {
      every at: Balance { points(field[who], at) > points(marks, at) }
    }
  }

  // There's always a verdict.
  claim never panics
  claim terminates

  better = betters(marks, field)
  if not better.is_empty() { return :outclassed(better) }
  if flattering_balance(marks, field) is some(at) { return :flattered(at) }

  // By the minimax theorem, whoever has no flattering balance is beaten by some blend.
  mixture = blend.find(marks, field) else panic("there's neither a balance nor a blend")
  prove every at: Balance {
    any who in mixture.members() { points(field[who], at) > points(marks, at) }
  } by {
    blend.a_member_is_ahead(mixture, marks, field, at)
  }

  :outflanked(mixture)
}

// If the offered balance is a tie, then there's no balance at which the contestant is first alone.
pub proof fn an_offered_tie_is_the_best(who: Size, field: [Marks], other: Balance) {
  require who < field.size <= max_contestants

  spec elsewhere = ranking.standing_of(who, field, other)
  claim if judge(field[who], field) is :flattered(at)
      and ranking.standing_of(who, field, at).is_tied {
    elsewhere.place > 1 or elsewhere.is_tied
  }
}

// Takes the usual offer to the nearest round balance that does as well. The very nearest may be on
// a rival's glass, or on its border. If none does as well, the usual offer stands.
pub fn judge_in_fives(marks: Marks, field: [Marks]) -> Verdict {
  require field.size <= max_contestants

  // Just the same contestants get an offer, and any other verdict is as it was.
  claim (result is :flattered(_)) == has_territory(marks, field)
  claim if not has_territory(marks, field) { result == judge(marks, field) }

  // Rounding never puts a rival ahead, and never makes a tie that could be avoided.
  claim if result is :flattered(at) {
    every rival in field { points(marks, at) >= points(rival, at) }
  }

  claim if result is :flattered(at) { has_no_needless_tie(at, marks, field) }

  // The offer is the nearest round balance of which that's true, or else is the usual one.
  claim if result is :flattered(at) and judge(marks, field) is :flattered(exact) {
    (at.total() == 20 or at == exact) and every other: Balance {
      if other.total() == 20 and has_no_needless_tie(other, marks, field) {
        at.total() == 20 and fives.is_preferred(at, other, exact)
      }
    }
  }

  claim never panics
  claim terminates

  usual = judge(marks, field)
  :flattered(offer) = usual else return usual
  fewest = level_with(marks, field, offer)
  round = fives.nearest_where(
    offer,
    at => is_first(marks, field, at) and level_with(marks, field, at) == fewest,
  )
  prove every at: Balance {
    (is_first(marks, field, at) and level_with(marks, field, at) == fewest)
      == has_no_needless_tie(at, marks, field)
  } by {
    counting_ties_is_enough(offer, at, marks, field)
  }

  :flattered(round else offer)
}

// The rivals who have a higher mark for all three qualities.
fn betters(marks: Marks, field: [Marks]) -> List<Size> {
  claim result == range_list(0, field.size).filter(who => outclasses(field[who], marks))
  claim every who: Size {
    result.has(who) == (who < field.size and outclasses(field[who], marks))
  }

  var found = List<Size>()
  for who, rival in field {
    if rival[0] > marks[0] and rival[1] > marks[1] and rival[2] > marks[2] { found.push(who) }
  }

  found
}

// Picks a balance near the middle of the territory, at which first place is shared with as few
// rivals as it can be. It's in whole percentages if any has as few.
fn flattering_balance(marks: Marks, field: [Marks]) -> Balance? {
  require field.size <= max_contestants
  claim (result is not none) == has_territory(marks, field)
  claim if result is some(at) { is_best_offer(at, marks, field) }
  claim never panics

  corners = territory.corners(marks, field)
  if corners.is_empty() { return none }

  inside = mixture_of(corners)
  proof a_mixture_has_no_needless_tie(inside, corners, marks, field)
  fewest = level_with(marks, field, inside)
  center = triangle.outline(corners).center()
  round = balance.all_with_total(balance.whole)
    .filter(at => is_first(marks, field, at) and level_with(marks, field, at) == fewest)
    .min_by(at => triangle.position(at).distance_to(center))
  prove every at: Balance {
    (is_first(marks, field, at) and level_with(marks, field, at) == fewest)
      == has_no_needless_tie(at, marks, field)
  } by {
    counting_ties_is_enough(inside, at, marks, field)
  }

  round else inside
}

// A point that has some of every corner in it, and so is on no border that can be avoided.
fn mixture_of(corners: [Balance]) -> Balance {
  proved require 1 <= corners.size <= 1000, every corner in corners { territory.is_coarse(corner) }
  claim is_inside(result, corners)
  claim never panics

  var parts: [balance.Part; 3] = [0; 3]
  for quality in 0..3 {
    parts[quality] = corners.sum(corner => corner.parts[quality])
  }

  sum = Balance { parts }
  prove every line: Triple {
    height(line, sum.point()) == corners.sum(corner => height(line, corner.point()))
  } by {
    heights_add_up(corners, line)
  }

  prove is_inside(sum, corners)
  sum.reduced()
}

fn level_with(marks: Marks, field: [Marks], at: Balance) -> Size {
  field.count(rival => points(rival, at) == points(marks, at))
}

// The lowest mark for one quality that would give some territory to a contestant who has none.
// There's always one, since the top mark is at least level in that quality's corner.
pub fn mark_needed(marks: Marks, quality: Quality, field: [Marks]) -> Mark {
  claim result >= marks[quality] and has_territory(with_mark(marks, quality, result), field)
  claim if not has_territory(marks, field) {
    every lower: Mark {
      if lower < result { not has_territory(with_mark(marks, quality, lower), field) }
    }
  }

  claim never panics
  claim terminates

  var raised = marks
  while territory.corners(raised, field).is_empty() {
    invariant raised[quality] >= marks[quality]
      and raised == with_mark(marks, quality, raised[quality])

    decreases ranking.top_mark - raised[quality]

    proof the_top_mark_is_enough(raised, quality, field)
    raised[quality] += 1
  }

  raised[quality]
}

spec fn with_mark(marks: Marks, quality: Quality, mark: Mark) -> Marks {
  var changed = marks
  changed[quality] = mark
  changed
}

// Someone who has no territory gets some from an edit to one mark just if it follows the advice.
pub proof fn the_advice_is_exact(
  who: Size,
  quality: Quality,
  mark: Mark,
  field: [Marks],
  edited: [Marks],
) {
  require who < field.size, not has_territory(field[who], field), edited.size == field.size
  require every i in 0..field.size {
    edited[i] == if i == who { with_mark(field[who], quality, mark) } else { field[i] }
  }

  claim has_territory(edited[who], edited) == (mark >= mark_needed(field[who], quality, field))

  spec needed = mark_needed(field[who], quality, field)
  old_marks_are_no_obstacle(who, field, edited)
  if mark >= needed {
    higher_marks_keep_territory(with_mark(field[who], quality, needed), edited[who], field)
  }
}
