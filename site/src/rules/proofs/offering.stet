// Lemmas about the balance that's offered.
part of offering

// If no corner is below a line, then neither is this, and it's above if any of them is.
spec fn is_inside(at: Balance, corners: [Balance]) -> Bool {
  every line: Triple {
    if every corner in corners { height(line, corner.point()) >= 0 } {
      height(line, at.point()) >= 0 and every corner in corners {
        if height(line, corner.point()) > 0 { height(line, at.point()) > 0 }
      }
    }
  }
}

proof fn heights_add_up(corners: [Balance], line: Triple) {
  spec sum = Triple {
    a: corners.sum(corner => corner.parts[0]),
    b: corners.sum(corner => corner.parts[1]),
    c: corners.sum(corner => corner.parts[2]),
  }

  claim height(line, sum) == corners.sum(corner => height(line, corner.point()))

  if corners.size > 0 { heights_add_up(corners[..corners.size - 1], line) }
}

proof fn the_inside_has_no_needless_tie(
  inside: Balance,
  corners: [Balance],
  marks: Marks,
  field: [Marks],
) {
  require is_inside(inside, corners), territory.surround(corners, marks, field)
  require every corner in corners { is_first(marks, field, corner) }
  claim has_no_needless_tie(inside, marks, field)

  prove every rival in field {
    points(marks, inside) >= points(rival, inside) and every other: Balance {
      if is_first(marks, field, other) and points(marks, other) > points(rival, other) {
        points(marks, inside) > points(rival, inside)
      }
    }
  } by {
    spec lead = Triple { a: marks[0] - rival[0], b: marks[1] - rival[1], c: marks[2] - rival[2] }
    prove every at: Balance {
      height(lead, at.point()) == points(marks, at) - points(rival, at)
    }

    prove every corner in corners { height(lead, corner.point()) >= 0 }
    prove height(lead, inside.point()) >= 0
  }
}

// Whoever is level at the known balance is level at the other too, so equal counts are the same
// ties.
proof fn counting_ties_is_enough(known: Balance, other: Balance, marks: Marks, field: [Marks]) {
  require has_no_needless_tie(known, marks, field)
  claim has_no_needless_tie(other, marks, field)
    == (is_first(marks, field, other)
      and level_with(marks, field, other) == level_with(marks, field, known))

  if is_first(marks, field, other) { ties_grow(known, other, marks, field) }
}

proof fn ties_grow(known: Balance, other: Balance, marks: Marks, field: [Marks]) {
  require every rival in field {
    if points(rival, known) == points(marks, known) { points(rival, other) == points(marks, other) }
  }

  claim level_with(marks, field, known) <= level_with(marks, field, other)
  claim (level_with(marks, field, known) == level_with(marks, field, other))
    == every rival in field {
      if points(rival, other) == points(marks, other) {
        points(rival, known) == points(marks, known)
      }
    }
}
