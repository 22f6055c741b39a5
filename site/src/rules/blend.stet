// Someone can be kept from first place although no one rival beats them on all three qualities. The
// evidence is then a blend: an imaginary contestant, mixed from real ones, who does.
import ./balance { Balance, Quality }
import ./fraction { Fraction }
import ./proofs/fences { Triple, height }
import ./ranking { Marks, points, score }
import ./territory { has_territory }

part proofs/blend

// The recipe says how many parts of each rival go in. One who gets none isn't a member.
pub data Blend { rivals: [Size; 3], recipe: Balance }

pub fn Blend.members(self) -> List<Size> {
  claim result.size == portions(@recipe.point())
  claim never panics

  [0, 1, 2].filter(i => @recipe.parts[i] > 0).map(i => @rivals[i])
}

// The blend's mark for a quality is the weighted average of its members' marks.
pub fn Blend.mark(self, quality: Quality, field: [Marks]) -> Fraction {
  require every who in @rivals { who < field.size }
  claim result.denominator == @recipe.total()
  claim result.numerator == range_list(0, 3).sum(i => field[@rivals[i]][quality] * @recipe.parts[i])

  [a, b, c] = @rivals
  score([field[a][quality], field[b][quality], field[c][quality]], @recipe)
}

fn Blend.beats_on(self, quality: Quality, marks: Marks, field: [Marks]) -> Bool {
  mark = @mark(quality, field)
  mark.numerator > marks[quality] * mark.denominator
}

pub fn Blend.beats(self, marks: Marks, field: [Marks]) -> Bool {
  claim result == wins(@rivals, @recipe.point(), marks, field)
  claim never panics

  if @rivals.any(rival => rival >= field.size) { return false }
  @beats_on(0, marks, field) and @beats_on(1, marks, field) and @beats_on(2, marks, field)
}

// An average can't be above all that went into it, so at any balance one of the members is ahead.
pub proof fn a_member_is_ahead(blend: Blend, marks: Marks, field: [Marks], at: Balance) {
  require blend.beats(marks, field)
  claim any member in blend.members() { points(field[member], at) > points(marks, at) }

  // Blending and then scoring gives the same answer as scoring and then blending.
  spec blended = blend.mark(0, field).numerator * at.parts[0]
    + blend.mark(1, field).numerator * at.parts[1]
    + blend.mark(2, field).numerator * at.parts[2]
  prove blended > points(marks, at) * blend.recipe.total()
  prove blended
    == points(field[blend.rivals[0]], at) * blend.recipe.parts[0]
      + points(field[blend.rivals[1]], at) * blend.recipe.parts[1]
      + points(field[blend.rivals[2]], at) * blend.recipe.parts[2]
  prove any i in 0..3 {
    blend.recipe.parts[i] > 0 and points(field[blend.rivals[i]], at) > points(marks, at)
  }
}

// Whether everyone in the group has territory, and at every balance one of them is ahead.
pub spec fn is_in_the_way(group: [Size], marks: Marks, field: [Marks]) -> Bool {
  (every who in group { who < field.size and has_territory(field[who], field) })
    and every at: Balance {
      any who in group { points(field[who], at) > points(marks, at) }
    }
}

// Finds a blend that beats these marks on all three qualities. The window is shown divided among
// the members, so each has to be someone who really has territory. Of such blends, it has the
// fewest.
pub fn find(marks: Marks, field: [Marks]) -> Blend? {
  claim if result is some(blend) { blend.beats(marks, field) }
  claim if result is some(blend) {
    every who in blend.rivals { has_territory(field[who], field) }
  }

  // There's a blend for anyone who has no territory, and no smaller group is in their way.
  claim if not has_territory(marks, field) { result is not none }
  claim every group: List<Size> {
    if is_in_the_way(group, marks, field) {
      result is some(blend) and blend.members().size <= group.size
    }
  }

  claim never panics

  choices = territory.contenders(field)
  all = trios(choices)
  var found = List<Blend>()
  for at, rivals in all {
    invariant every blend in found { blend.beats(marks, field) and all.has(blend.rivals) }
    invariant every i in 0..at { has_the_best_of(all[i], found, marks, field) }

    found += winning_blends(rivals, marks, field)
  }

  prove every group: List<Size> {
    if is_in_the_way(group, marks, field) {
      any blend in found { blend.members().size <= group.size }
    }
  } by {
    no_group_is_missed(group, marks, field, choices, all, found)
  }

  prove if not has_territory(marks, field) { not found.is_empty() } by {
    the_winners_are_in_the_way(choices, marks, field)
  }

  simplified(try found.min_by(blend => (blend.members().size, blend.recipe.total())), marks, field)
}

fn winning_blends(rivals: [Size; 3], marks: Marks, field: [Marks]) -> List<Blend> {
  require every who in rivals { who < field.size }
  claim every blend in result { blend.rivals == rivals and blend.beats(marks, field) }
  claim has_the_best_of(rivals, result, marks, field)
  claim never panics

  promising_recipes(rivals, marks, field)
    .map(recipe => Blend { rivals, recipe })
    .filter(blend => blend.beats(marks, field))
}

// A trio may repeat someone, since there may be fewer than three to choose from.
fn trios(choices: [Size]) -> List<[Size; 3]> {
  claim has_trios_before(choices.size, 0, 0, result, choices)
  claim every trio in result {
    every who in trio { choices.has(who) }
  }

  var found = List<[Size; 3]>()
  for a in 0..choices.size {
    for b in a..choices.size {
      for c in b..choices.size {
        invariant has_trios_before(a, b, c, found, choices)

        found.push([choices[a], choices[b], choices[c]])
      }
    }
  }

  found
}

// The best recipe makes the least of its three leads as large as it can be. That's always at a
// crossing of the lines along which two of the leads are equal, or a rival is left out.
fn promising_recipes(rivals: [Size; 3], marks: Marks, field: [Marks]) -> List<Balance> {
  require every who in rivals { who < field.size }
  claim every recipe: Triple {
    if wins(rivals, recipe, marks, field) {
      any other in result {
        wins(rivals, other.point(), marks, field) and portions(other.point()) <= portions(recipe)
      }
    }
  }

  claim never panics

  lines = [
    equal_leads(0, 1, rivals, marks, field),
    equal_leads(1, 2, rivals, marks, field),
    equal_leads(2, 0, rivals, marks, field),
  ]
  found = territory.crossings(lines)
  prove every recipe: Triple {
    if wins(rivals, recipe, marks, field) {
      any other in found {
        wins(rivals, other.point(), marks, field) and portions(other.point()) <= portions(recipe)
      }
    }
  } by {
    a_crossing_wins(rivals, recipe, marks, field, lines, found)
  }

  found
}

// The recipes with which a blend's lead on one quality equals its lead on another.
fn equal_leads(
  p: Quality,
  q: Quality,
  rivals: [Size; 3],
  marks: Marks,
  field: [Marks],
) -> territory.Line {
  require every who in rivals { who < field.size }
  claim is_gap(result, leads(p, rivals, marks, field), leads(q, rivals, marks, field))
  claim never panics

  gaps = rivals.map(who => (field[who][p] - marks[p]) - (field[who][q] - marks[q]))
  [gaps[0], gaps[1], gaps[2]]
}

// People can picture "2 parts to 1" more easily than "13 parts to 7".
fn simplified(blend: Blend, marks: Marks, field: [Marks]) -> Blend {
  claim if blend.beats(marks, field) { result.beats(marks, field) }
  claim result.rivals == blend.rivals and result.members() == blend.members()

  for total in 1..=12 {
    for recipe in balance.all_with_total(total) {
      simpler = Blend { ..blend, recipe }
      if simpler.members() == blend.members() and simpler.beats(marks, field) { return simpler }
    }
  }

  blend
}
