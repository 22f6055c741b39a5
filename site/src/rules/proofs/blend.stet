// Why the search for a blend misses nothing. This is the minimax theorem, for three qualities.
part of blend

// How far each of three rivals is ahead on one quality.
spec fn leads(quality: Quality, rivals: [Size; 3], marks: Marks, field: [Marks]) -> Triple {
  require every who in rivals { who < field.size }

  Triple {
    a: field[rivals[0]][quality] - marks[quality],
    b: field[rivals[1]][quality] - marks[quality],
    c: field[rivals[2]][quality] - marks[quality],
  }
}

// This is `Blend.beats`, for a recipe whose numbers may be of any size.
spec fn wins(rivals: [Size; 3], recipe: Triple, marks: Marks, field: [Marks]) -> Bool {
  rivals[0] < field.size
    and rivals[1] < field.size
    and rivals[2] < field.size
    and recipe.is_in_triangle()
    and height(leads(0, rivals, marks, field), recipe) > 0
    and height(leads(1, rivals, marks, field), recipe) > 0
    and height(leads(2, rivals, marks, field), recipe) > 0
}

// How many rivals a recipe uses.
spec fn portions(recipe: Triple) -> Int {
  (if recipe.a > 0 { 1 } else { 0 })
    + (if recipe.b > 0 { 1 } else { 0 })
    + (if recipe.c > 0 { 1 } else { 0 })
}

// For any way in which these rivals can win, one of the blends has no more members.
spec fn has_the_best_of(rivals: [Size; 3], blends: [Blend], marks: Marks, field: [Marks]) -> Bool {
  every recipe: Triple {
    if wins(rivals, recipe, marks, field) {
      any blend in blends { portions(blend.recipe.point()) <= portions(recipe) }
    }
  }
}

spec fn is_gap(line: territory.Line, one: Triple, other: Triple) -> Bool {
  territory.triple(line) == Triple { a: one.a - other.a, b: one.b - other.b, c: one.c - other.c }
}

// A recipe can be moved to a crossing in such a way that its least lead stays the least, and stays
// positive, and nobody is added to it.
proof fn a_crossing_wins(
  rivals: [Size; 3],
  recipe: Triple,
  marks: Marks,
  field: [Marks],
  lines: [territory.Line],
  found: [Balance],
) {
  require wins(rivals, recipe, marks, field), lines.size == 3

  spec x = leads(0, rivals, marks, field)
  spec y = leads(1, rivals, marks, field)
  spec z = leads(2, rivals, marks, field)

  require is_gap(lines[0], x, y), is_gap(lines[1], y, z), is_gap(lines[2], z, x)
  require territory.has_crossings(found, territory.sides + lines)

  claim any other in found {
    wins(rivals, other.point(), marks, field) and portions(other.point()) <= portions(recipe)
  }

  spec least = if height(x, recipe) <= min(height(y, recipe), height(z, recipe)) {
    x
  } else if height(y, recipe) <= height(z, recipe) {
    y
  } else {
    z
  }

  spec other = territory.stand_in(found, lines, least, recipe)
  spec all = territory.sides + lines
  prove every i in 0..6 {
    fences.keeps_side(territory.triple(all[i]), recipe, other.point())
  }

  prove portions(other.point()) <= portions(recipe) by {
    prove fences.keeps_side(territory.triple(all[0]), recipe, other.point())
    prove fences.keeps_side(territory.triple(all[1]), recipe, other.point())
    prove fences.keeps_side(territory.triple(all[2]), recipe, other.point())
  }

  prove wins(rivals, other.point(), marks, field) by {
    prove fences.keeps_side(territory.triple(all[3]), recipe, other.point())
    prove fences.keeps_side(territory.triple(all[4]), recipe, other.point())
    prove fences.keeps_side(territory.triple(all[5]), recipe, other.point())
  }
}

// A blend whose numbers may be of any size.
spec data Mix { rivals: [Size; 3], recipe: Triple }

// Each rival fences off the balances at which they're ahead. If that leaves none, three of the
// fences make a trap, and its weights are a recipe.
spec fn mix_of(group: [Size], marks: Marks, field: [Marks]) -> Mix {
  opaque

  require is_in_the_way(group, marks, field)
  claim wins(result.rivals, result.recipe, marks, field) and portions(result.recipe) <= group.size
  claim every who in result.rivals { group.has(who) }

  prove any who in group {
    points(field[who], balance.even) > points(marks, balance.even)
  }

  all = territory.sides.map(territory.triple) + group.map(who => fence_of(field[who], marks))
  prove all.size == group.size + 3 and fences.begins_with_sides(all)
  prove every i in 3..all.size { all[i] == fence_of(field[group[i - 3]], marks) }
  outcome = fences.solve(all, all[0], all[0])
  proof {
    if outcome is :corner(i, j) {
      spec corner = fences.meet(all[i], all[j])
      prove is_small(all[i]) and is_small(all[j])
      prove height(all[0], corner) >= 0
        and height(all[1], corner) >= 0
        and height(all[2], corner) >= 0
      spec at = balance_at(all[i], all[j])
      prove every k in 0..group.size { points(field[group[k]], at) <= points(marks, at) } by {
        prove height(all[k + 3], corner) >= 0
      }

      prove any who in group { points(field[who], at) > points(marks, at) }
    }
  }

  :trapped(trap) = outcome else never

  // A side of the triangle is no rival, and the trap is only the tighter without it.
  (first, a) = portion_for(trap.i, trap.weights.a, all, group, marks, field)
  (second, b) = portion_for(trap.j, trap.weights.b, all, group, marks, field)
  (third, c) = portion_for(trap.k, trap.weights.c, all, group, marks, field)
  Mix { rivals: [first, second, third], recipe: Triple { a, b, c } }
}

// The rival whose fence is at this position, and their weight. For a side, it's anyone, and 0.
spec fn portion_for(
  i: Int,
  weight: Int,
  all: [Triple],
  group: [Size],
  marks: Marks,
  field: [Marks],
) -> (Size, Int) {
  opaque

  require fences.begins_with_sides(all),
    0 <= i < all.size,
    all.size == group.size + 3,
    group.size > 0,
    weight >= 0
  require every who in group { who < field.size }
  require i < 3 or all[i] == fence_of(field[group[i - 3]], marks)
  claim group.has(result.0)
    and result.0 < field.size
    and result.1 >= 0
    and (result.1 == 0 or i >= 3)
  claim (field[result.0][0] - marks[0]) * result.1 >= -all[i].a * weight
  claim (field[result.0][1] - marks[1]) * result.1 >= -all[i].b * weight
  claim (field[result.0][2] - marks[2]) * result.1 >= -all[i].c * weight

  if i < 3 { (group[0], 0) } else { (group[i - 3], weight) }
}

spec fn fence_of(rival: Marks, marks: Marks) -> Triple {
  Triple { a: marks[0] - rival[0], b: marks[1] - rival[1], c: marks[2] - rival[2] }
}

spec fn is_small(fence: Triple) -> Bool {
  -10 <= fence.a <= 10 and -10 <= fence.b <= 10 and -10 <= fence.c <= 10
}

spec fn balance_at(p: Triple, q: Triple) -> Balance {
  opaque

  require is_small(p), is_small(q), fences.meet(p, q).is_in_triangle()
  claim result.point() == fences.meet(p, q)

  corner = fences.meet(p, q)
  Balance { parts: [corner.a, corner.b, corner.c] }
}

// The same mix, with its rivals in the order in which `trios` has them.
spec fn in_order(mix: Mix, marks: Marks, field: [Marks]) -> Mix {
  opaque

  require wins(mix.rivals, mix.recipe, marks, field)
  claim wins(result.rivals, result.recipe, marks, field)
    and portions(result.recipe) == portions(mix.recipe)
  claim result.rivals[0] <= result.rivals[1] <= result.rivals[2]
  claim every who in result.rivals { mix.rivals.has(who) }

  with_first_two_in_order(with_last_two_in_order(with_first_two_in_order(mix)))
}

spec fn with_first_two_in_order(mix: Mix) -> Mix {
  [a, b, c] = mix.rivals
  if a <= b { return mix }
  Mix { rivals: [b, a, c], recipe: Triple { ..mix.recipe, a: mix.recipe.b, b: mix.recipe.a } }
}

spec fn with_last_two_in_order(mix: Mix) -> Mix {
  [a, b, c] = mix.rivals
  if b <= c { return mix }
  Mix { rivals: [a, c, b], recipe: Triple { ..mix.recipe, b: mix.recipe.c, c: mix.recipe.b } }
}

// Every trio of positions that's in order has been found, up to the one that's given.
spec fn has_trios_before(a: Int, b: Int, c: Int, found: [[Size; 3]], choices: [Size]) -> Bool {
  every i in 0..choices.size {
    every j in i..choices.size {
      every k in j..choices.size {
        if i < a or (i == a and (j < b or (j == b and k < c))) {
          found.has([choices[i], choices[j], choices[k]])
        }
      }
    }
  }
}

proof fn the_trio_is_found(trio: [Size; 3], all: [[Size; 3]], choices: [Size]) {
  require has_trios_before(choices.size, 0, 0, all, choices)
  require every later in 0..choices.size {
    every earlier in 0..later { choices[earlier] < choices[later] }
  }

  require trio[0] <= trio[1] <= trio[2],
    choices.has(trio[0]),
    choices.has(trio[1]),
    choices.has(trio[2])
  claim all.has(trio)
}

proof fn no_group_is_missed(
  group: [Size],
  marks: Marks,
  field: [Marks],
  choices: [Size],
  all: [[Size; 3]],
  found: [Blend],
) {
  require is_in_the_way(group, marks, field), every who in group { choices.has(who) }
  require has_trios_before(choices.size, 0, 0, all, choices)
  require every later in 0..choices.size {
    every earlier in 0..later { choices[earlier] < choices[later] }
  }

  require every trio in all { has_the_best_of(trio, found, marks, field) }
  claim any blend in found { portions(blend.recipe.point()) <= group.size }

  spec mix = in_order(mix_of(group, marks, field), marks, field)
  the_trio_is_found(mix.rivals, all, choices)
}

// Whoever is first at a balance has territory, and is ahead of anyone who has none.
proof fn the_winners_are_in_the_way(holders: [Size], marks: Marks, field: [Marks]) {
  require not has_territory(marks, field)
  require every who: Size {
    holders.has(who) == (who < field.size and has_territory(field[who], field))
  }

  claim is_in_the_way(holders, marks, field)

  prove every at: Balance {
    any who in holders { points(field[who], at) > points(marks, at) }
  } by {
    prove not ranking.is_first(marks, field, at)
    spec winner = winner_at(at, field)
    prove ranking.is_first(field[winner], field, at)
    prove holders.has(winner)
  }
}

spec fn winner_at(at: Balance, field: [Marks]) -> Int {
  require field.size > 0
  claim 0 <= result < field.size
  claim every rival in field { points(rival, at) <= points(field[result], at) }

  last = field.size - 1
  if last == 0 { return 0 }
  earlier = winner_at(at, field[..last])
  if points(field[last], at) > points(field[earlier], at) { last } else { earlier }
}
