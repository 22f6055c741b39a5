// What the gallery says when it's asked to flatter a contestant.
import ./balance { Balance }
import ./blend { Blend }
import ./contest { max_contestants }
import ./fives
import ./offering { has_no_needless_tie, is_best_offer }
import ./ranking { Marks, outclasses, points }
import ./territory { has_territory }

pub type Verdict =
  | flattered(at: Balance)
  | outclassed(by_each_of: List<Size>)
  | outflanked(by_one_of: Blend)

// The rivals who keep the contestant from first place.
pub fn Verdict.blockers(self) -> List<Size> {
  match self {
    :flattered(_) => []
    :outclassed(rivals) => rivals
    :outflanked(mixture) => mixture.members()
  }
}

pub fn judge(marks: Marks, field: [Marks]) -> Verdict {
  require field.size <= max_contestants

  // A balance is offered to just those who are first, or level for first, somewhere. Rivals are
  // named for just the others.
  claim (result is :flattered(_)) == has_territory(marks, field)
  claim result.blockers().is_empty() == has_territory(marks, field)

  // The offered balance really puts the contestant first, or level for first.
  claim if result is :flattered(at) {
    every rival in field { points(marks, at) >= points(rival, at) }
  }

  // No tie is offered that could be avoided, and whole percentages are offered if any are as good.
  claim if result is :flattered(at) { is_best_offer(at, marks, field) }

  // Nobody is turned away who could be helped: at every balance, a rival who's blamed is ahead.
  claim if result is not :flattered(_) {
    every at: Balance {
      any who in result.blockers() { points(field[who], at) > points(marks, at) }
    }
  }

  // If any rivals are better on all three qualities, then just those are named, once each.
  claim (result is :outclassed(_)) == any rival in field { outclasses(rival, marks) }
  claim if result is :outclassed(rivals) {
    result.blockers() == rivals
      and rivals == range_list(0, field.size).filter(who => outclasses(field[who], marks))
  }

  // Otherwise everyone who is named has territory.
  claim if result is :outflanked(_) {
    every who in result.blockers() { has_territory(field[who], field) }
  }

  // No smaller group of rivals who have territory would do.
  claim if result is :outflanked(_) {
    every group: List<Size> {
      if blend.is_in_the_way(group, marks, field) { result.blockers().size <= group.size }
    }
  }

  // The blend that's described does win on all three qualities.
  claim if result is :outflanked(mixture) { mixture.beats(marks, field) }

  // Whoever is said to outclass the contestant is ahead at every balance.
  claim if result is :outclassed(rivals) {
    every who in rivals {
      every at: Balance { points(field[who], at) > points(marks, at) }
    }
  }

  // There's always a verdict.
  claim never panics
  claim terminates

  better = betters(marks, field)
  if not better.is_empty() { return :outclassed(better) }
  if offering.best(marks, field) is some(at) { return :flattered(at) }

  // By the minimax theorem, whoever has no flattering balance is beaten by some blend.
  mixture = blend.find(marks, field) else panic("there's neither a balance nor a blend")
  prove every at: Balance {
    any who in mixture.members() { points(field[who], at) > points(marks, at) }
  } by {
    blend.a_member_is_ahead(mixture, marks, field, at)
  }

  :outflanked(mixture)
}

// If the offered balance is a tie, then there's no balance at which the contestant is first alone.
pub proof fn an_offered_tie_is_the_best(who: Size, field: [Marks], other: Balance) {
  require who < field.size <= max_contestants

  spec elsewhere = ranking.standing_of(who, field, other)
  claim if judge(field[who], field) is :flattered(at)
      and ranking.standing_of(who, field, at).is_tied {
    elsewhere.place > 1 or elsewhere.is_tied
  }
}

// The verdict while "In fives" is ticked.
pub fn judge_in_fives(marks: Marks, field: [Marks]) -> Verdict {
  require field.size <= max_contestants

  // Just the same contestants get an offer, and any other verdict is as it was.
  claim (result is :flattered(_)) == has_territory(marks, field)
  claim if not has_territory(marks, field) { result == judge(marks, field) }

  // Rounding never puts a rival ahead, and never makes a tie that could be avoided.
  claim if result is :flattered(at) {
    every rival in field { points(marks, at) >= points(rival, at) }
  }

  claim if result is :flattered(at) { has_no_needless_tie(at, marks, field) }

  // The offer is the nearest round balance of which that's true, or else is the usual one.
  claim if result is :flattered(at) and judge(marks, field) is :flattered(exact) {
    (at.total() == 20 or at == exact) and every other: Balance {
      if other.total() == 20 and has_no_needless_tie(other, marks, field) {
        at.total() == 20 and fives.is_preferred(at, other, exact)
      }
    }
  }

  claim never panics
  claim terminates

  usual = judge(marks, field)
  :flattered(offer) = usual else return usual
  :flattered(offering.in_fives(offer, marks, field))
}

// The rivals who have a higher mark for all three qualities.
fn betters(marks: Marks, field: [Marks]) -> List<Size> {
  claim result == range_list(0, field.size).filter(who => outclasses(field[who], marks))
  claim every who: Size {
    result.has(who) == (who < field.size and outclasses(field[who], marks))
  }

  var found = List<Size>()
  for who, rival in field {
    if rival[0] > marks[0] and rival[1] > marks[1] and rival[2] > marks[2] { found.push(who) }
  }

  found
}
