// Lemmas about the balance that's offered, and the mark that it would take to have a chance.
part of verdict

// If no corner is below a line, then neither is this, and it's above if any of them is.
spec fn is_inside(at: Balance, corners: [Balance]) -> Bool {
  every line: Triple {
    if every corner in corners { height(line, corner.point()) >= 0 } {
      height(line, at.point()) >= 0 and every corner in corners {
        if height(line, corner.point()) > 0 { height(line, at.point()) > 0 }
      }
    }
  }
}

proof fn heights_add_up(corners: [Balance], line: Triple) {
  spec sum = Triple {
    a: corners.sum(corner => corner.parts[0]),
    b: corners.sum(corner => corner.parts[1]),
    c: corners.sum(corner => corner.parts[2]),
  }

  claim height(line, sum) == corners.sum(corner => height(line, corner.point()))

  if corners.size > 0 { heights_add_up(corners[..corners.size - 1], line) }
}

proof fn a_mixture_has_no_needless_tie(
  inside: Balance,
  corners: [Balance],
  marks: Marks,
  field: [Marks],
) {
  require is_inside(inside, corners), territory.surround(corners, marks, field)
  require every corner in corners { is_first(marks, field, corner) }
  claim has_no_needless_tie(inside, marks, field)

  prove every rival in field {
    points(marks, inside) >= points(rival, inside) and every other: Balance {
      if is_first(marks, field, other) and points(marks, other) > points(rival, other) {
        points(marks, inside) > points(rival, inside)
      }
    }
  } by {
    spec lead = Triple { a: marks[0] - rival[0], b: marks[1] - rival[1], c: marks[2] - rival[2] }
    prove every at: Balance {
      height(lead, at.point()) == points(marks, at) - points(rival, at)
    }

    prove every corner in corners { height(lead, corner.point()) >= 0 }
    prove height(lead, inside.point()) >= 0
  }
}

// Whoever is level at the best balance is level at the other too, so equal counts are the same
// ties.
proof fn counting_ties_is_enough(best: Balance, other: Balance, marks: Marks, field: [Marks]) {
  require has_no_needless_tie(best, marks, field)
  claim has_no_needless_tie(other, marks, field)
    == (is_first(marks, field, other)
      and level_with(marks, field, other) == level_with(marks, field, best))

  if is_first(marks, field, other) { ties_grow(best, other, marks, field) }
}

proof fn ties_grow(best: Balance, other: Balance, marks: Marks, field: [Marks]) {
  require every rival in field {
    if points(rival, best) == points(marks, best) { points(rival, other) == points(marks, other) }
  }

  claim level_with(marks, field, best) <= level_with(marks, field, other)
  claim (level_with(marks, field, best) == level_with(marks, field, other))
    == every rival in field {
      if points(rival, other) == points(marks, other) { points(rival, best) == points(marks, best) }
    }
}

proof fn the_top_mark_is_enough(marks: Marks, quality: Quality, field: [Marks]) {
  claim if marks[quality] == ranking.top_mark { has_territory(marks, field) }

  spec corner = Balance {
    parts: [
      if quality == 0 { 1 } else { 0 },
      if quality == 1 { 1 } else { 0 },
      if quality == 2 { 1 } else { 0 },
    ],
  }

  prove if marks[quality] == ranking.top_mark { is_first(marks, field, corner) }
}

proof fn higher_marks_keep_territory(lower: Marks, higher: Marks, field: [Marks]) {
  require every quality in 0..3 { lower[quality] <= higher[quality] }
  claim if has_territory(lower, field) { has_territory(higher, field) }
}

// Marks that have no territory are never all that stands in the way of those that replace them.
proof fn old_marks_are_no_obstacle(who: Size, field: [Marks], edited: [Marks]) {
  require who < field.size, not has_territory(field[who], field), edited.size == field.size
  require every i in 0..field.size { i == who or edited[i] == field[i] }
  claim has_territory(edited[who], edited) == has_territory(edited[who], field)
}
