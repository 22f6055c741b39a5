// A contestant's territory is every balance at which they come first or level for first. It's a
// convex polygon, which can shrink to a line, a point or nothing, and its corners are found
// exactly.
import ./balance { Balance, Part }
import ./ranking { Marks, is_first, points }

// The line [p, q, r] is the balances a : b : c for which p * a + q * b + r * c is 0.
pub type Line = [Int; 3]

// Along each side of the triangle, one quality counts for nothing.
const sides: List<Line> = [[1, 0, 0], [0, 1, 0], [0, 0, 1]]

// Returns none if the lines don't meet at just one point, or if that's outside the triangle.
fn crossing(p: Line, q: Line) -> Balance? {
  (a, b, c) = (p[1] * q[2] - p[2] * q[1], p[2] * q[0] - p[0] * q[2], p[0] * q[1] - p[1] * q[0])
  if a + b + c == 0 { return none }

  sign = if a + b + c > 0 { 1 } else { -1 }
  Balance { parts: [try Part.of(sign * a), try Part.of(sign * b), try Part.of(sign * c)] }.reduced()
}

// The points of the triangle at which two of these lines, or of its sides, cross.
pub fn crossings(lines: [Line]) -> List<Balance> {
  all = sides + lines
  var found = List<Balance>()
  for later in 0..all.size {
    for earlier in 0..later {
      point = crossing(all[earlier], all[later]) else continue
      if not found.has(point) { found.push(point) }
    }
  }

  found
}

// Where two contestants have the same score.
fn border(marks: Marks, rival: Marks) -> Line {
  [marks[0] - rival[0], marks[1] - rival[1], marks[2] - rival[2]]
}

// The corners of the territory that these marks have, in no particular order.
pub fn corners(marks: Marks, field: [Marks]) -> List<Balance> {
  claim every corner in result { is_first(marks, field, corner) }

  // Someone who is beaten on all three qualities never gets territory.
  claim every rival in field {
    if rival[0] > marks[0] and rival[1] > marks[1] and rival[2] > marks[2] { result.is_empty() }
  }

  crossings(field.map(rival => border(marks, rival))).filter(at => is_first(marks, field, at))
}

// Everyone who has some territory.
pub fn contenders(field: [Marks]) -> List<Size> {
  var found = List<Size>()
  for who, marks in field {
    if not corners(marks, field).is_empty() { found.push(who) }
  }

  found
}

// Whoever is first at two balances is first at any mixture of them, so a territory can be filled in
// from its corners.
pub proof fn first_between(
  marks: Marks,
  field: [Marks],
  one: Balance,
  other: Balance,
  between: Balance,
  m: Size,
  n: Size,
) {
  require is_first(marks, field, one), is_first(marks, field, other)
  require every q in 0..3 { between.parts[q] == m * one.parts[q] + n * other.parts[q] }
  claim is_first(marks, field, between)
}
