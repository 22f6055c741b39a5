// Why it's enough to look at the crossings.
part of territory

// A crossing that's above the goal, as the point is, and that's on the wrong side of no line.
pub spec fn stand_in(found: [Balance], lines: [Line], goal: Triple, point: Triple) -> Balance {
  opaque

  require has_crossings(found, sides + lines), point.is_in_triangle(), height(goal, point) > 0
  claim found.has(result) and height(goal, result.point()) > 0
  claim every line in sides + lines { keeps_side(triple(line), point, result.point()) }

  all = sides + lines
  triples = all.map(triple)
  (i, j) = fences.corner_of_cell(triples, goal, point)
  (p, q) = (triple(all[i]), triple(all[j]))
  prove i != j
  prove has_crossing(found, all[min(i, j)], all[max(i, j)])
  at = found.first_where(it => is_on(all[i], it) and is_on(all[j], it)) else never
  proof fences.same_point(p, q, at.point(), goal)
  prove every k in 0..all.size { keeps_side(triple(all[k]), point, at.point()) } by {
    prove keeps_side(triples[k], point, meet(p, q))
    fences.same_point(p, q, at.point(), triple(all[k]))
  }

  at
}

proof fn no_corner_is_missed(
  marks: Marks,
  field: [Marks],
  borders: [Line],
  candidates: [Balance],
  found: [Balance],
) {
  require borders == field.map(rival => border(marks, rival)),
    has_crossings(candidates, sides + borders)
  require every at in candidates {
    if is_first(marks, field, at) { found.has(at) }
  }

  claim surround(found, marks, field)
  claim if has_territory(marks, field) { not found.is_empty() }

  prove every at: Balance {
    every line: Triple {
      if is_first(marks, field, at) and height(line, at.point()) > 0 {
        any corner in found { height(line, corner.point()) > 0 }
      }
    }
  } by {
    spec corner = stand_in(candidates, borders, line, at.point())
    prove every i in 0..field.size { points(field[i], corner) <= points(marks, corner) } by {
      prove keeps_side(triple((sides + borders)[3 + i]), at.point(), corner.point())
      prove points(field[i], at) <= points(marks, at)
    }

    prove found.has(corner)
  }
}
