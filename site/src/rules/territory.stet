// A contestant's territory is every balance at which they come first or level for first. It's a
// convex polygon, which can shrink to a line, a point or nothing, and its corners are found
// exactly.
import ./balance { Balance, Part }
import ./proofs/fences { Triple, height, keeps_side, meet }
import ./ranking { Marks, is_first, points, top_mark }

part proofs/territory

pub spec fn has_territory(marks: Marks, field: [Marks]) -> Bool {
  any at: Balance { is_first(marks, field, at) }
}

// This has room for the difference between two leads.
type Coefficient = Int where -2 * top_mark <= it <= 2 * top_mark

// The line [p, q, r] is the balances a : b : c for which p * a + q * b + r * c is 0.
pub type Line = [Coefficient; 3]

pub spec fn triple(line: Line) -> Triple { Triple { a: line[0], b: line[1], c: line[2] } }

pub spec fn is_on(line: Line, at: Balance) -> Bool { height(triple(line), at.point()) == 0 }

spec fn cross_in_triangle(p: Line, q: Line) -> Bool {
  meet(triple(p), triple(q)).is_in_triangle() or meet(triple(q), triple(p)).is_in_triangle()
}

// Wherever two of the lines cross in the triangle, that point has been found.
pub spec fn has_crossings(found: [Balance], lines: [Line]) -> Bool {
  every later in 0..lines.size {
    every earlier in 0..later { has_crossing(found, lines[earlier], lines[later]) }
  }
}

spec fn has_crossing(found: [Balance], p: Line, q: Line) -> Bool {
  if cross_in_triangle(p, q) {
    any at in found { is_on(p, at) and is_on(q, at) }
  }
}

// Along each side of the triangle, one quality counts for nothing.
pub const sides: List<Line> = [[1, 0, 0], [0, 1, 0], [0, 0, 1]]

// No crossing needs larger numbers than these, so many of them can be added up.
pub spec fn is_coarse(at: Balance) -> Bool {
  every part in at.parts { part <= 800 }
}

// Returns none if the lines don't meet at just one point, or if that's outside the triangle.
fn crossing(p: Line, q: Line) -> Balance? {
  claim (result is not none) == cross_in_triangle(p, q)
  claim if result is some(at) { is_on(p, at) and is_on(q, at) and is_coarse(at) }
  claim never panics

  (a, b, c) = (p[1] * q[2] - p[2] * q[1], p[2] * q[0] - p[0] * q[2], p[0] * q[1] - p[1] * q[0])
  if a + b + c == 0 { return none }

  sign = if a + b + c > 0 { 1 } else { -1 }
  Balance { parts: [try Part.of(sign * a), try Part.of(sign * b), try Part.of(sign * c)] }.reduced()
}

// The points of the triangle at which two of these lines, or of its sides, cross.
pub fn crossings(lines: [Line]) -> List<Balance> {
  claim has_crossings(result, sides + lines)
  claim result.size <= (lines.size + 3) * (lines.size + 3) and every at in result { is_coarse(at) }
  claim never panics

  all = sides + lines
  var found = List<Balance>()
  for later in 0..all.size {
    invariant found.size <= later * later

    for earlier in 0..later {
      invariant has_crossings(found, all[..later])
      invariant every i in 0..earlier { has_crossing(found, all[i], all[later]) }

      point = crossing(all[earlier], all[later]) else continue
      if not found.has(point) { found.push(point) }
    }
  }

  found
}

// Where two contestants have the same score.
fn border(marks: Marks, rival: Marks) -> Line {
  [marks[0] - rival[0], marks[1] - rival[1], marks[2] - rival[2]]
}

// If any of the territory is beyond a line, then so is one of the corners.
pub spec fn surround(corners: [Balance], marks: Marks, field: [Marks]) -> Bool {
  every at: Balance {
    every line: Triple {
      if is_first(marks, field, at) and height(line, at.point()) > 0 {
        any corner in corners { height(line, corner.point()) > 0 }
      }
    }
  }
}

// The corners of the territory that these marks have, in no particular order.
pub fn corners(marks: Marks, field: [Marks]) -> List<Balance> {
  claim every corner in result { is_first(marks, field, corner) }

  // Someone who is beaten on all three qualities never gets territory.
  claim every rival in field {
    if rival[0] > marks[0] and rival[1] > marks[1] and rival[2] > marks[2] { result.is_empty() }
  }

  // Whoever is first anywhere has some corners, and none is missed: no straight line has all of
  // them to one side of it, and a balance at which these marks are first on the other.
  claim result.is_empty() == not has_territory(marks, field)
  claim surround(result, marks, field)

  claim result.size <= (field.size + 3) * (field.size + 3) and every at in result { is_coarse(at) }
  claim never panics

  borders = field.map(rival => border(marks, rival))
  candidates = crossings(borders)
  found = candidates.filter(at => is_first(marks, field, at))
  proof no_corner_is_missed(marks, field, borders, candidates, found)
  found
}

// Everyone who has some territory.
pub fn contenders(field: [Marks]) -> List<Size> {
  claim every who: Size {
    result.has(who) == (who < field.size and has_territory(field[who], field))
  }

  claim every later in 0..result.size {
    every earlier in 0..later { result[earlier] < result[later] }
  }

  claim never panics

  var found = List<Size>()
  for who, marks in field {
    invariant every other: Size {
      found.has(other) == (other < who and has_territory(field[other], field))
    }

    if not corners(marks, field).is_empty() { found.push(who) }
  }

  found
}

// Whoever is first at two balances is first everywhere between them, so a territory can be filled
// in from its corners.
pub proof fn first_between(
  marks: Marks,
  field: [Marks],
  one: Balance,
  other: Balance,
  between: Balance,
  m: Size,
  n: Size,
) {
  require is_first(marks, field, one), is_first(marks, field, other)
  require every q in 0..3 { between.parts[q] == m * one.parts[q] + n * other.parts[q] }
  claim is_first(marks, field, between)
}
