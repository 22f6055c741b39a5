// The geometry behind the proofs that the searches miss nothing. None of it is built into the page.
//
// A point is a ratio of three whole numbers, as a balance is, though they may be of any size. A
// fence is a line that allows the points on it and to one side of it. Some fences in the triangle
// either leave a region that has corners, or else three of them are enough to leave nothing.

// A point, a fence or three weights.
pub spec data Triple { a: Int, b: Int, c: Int }

pub spec fn Triple.total(self) -> Int { @a + @b + @c }

pub spec fn Triple.is_in_triangle(self) -> Bool { @a >= 0 and @b >= 0 and @c >= 0 and @total() > 0 }

pub spec fn Triple.negated(self) -> Triple { Triple { a: -@a, b: -@b, c: -@c } }

// This is 0 on the fence, and positive on the side that it allows.
pub spec fn height(fence: Triple, point: Triple) -> Int {
  fence.a * point.a + fence.b * point.b + fence.c * point.c
}

pub spec fn allow(fences: [Triple], point: Triple) -> Bool {
  point.total() > 0 and every fence in fences { height(fence, point) >= 0 }
}

// Where two fences meet, if `turn` is positive.
pub spec fn meet(p: Triple, q: Triple) -> Triple {
  Triple { a: p.b * q.c - p.c * q.b, b: p.c * q.a - p.a * q.c, c: p.a * q.b - p.b * q.a }
}

// This is positive if someone who walks along p is heading out through q, and 0 if they're
// parallel.
pub spec fn turn(p: Triple, q: Triple) -> Int { meet(p, q).total() }

pub spec fn begins_with_sides(fences: [Triple]) -> Bool {
  fences.size >= 3
    and fences[0] == Triple { a: 1, b: 0, c: 0 }
    and fences[1] == Triple { a: 0, b: 1, c: 0 }
    and fences[2] == Triple { a: 0, b: 0, c: 1 }
}

// Cramer's rule, on which each step below rests.
proof fn cramer(p: Triple, q: Triple, r: Triple, point: Triple) {
  claim turn(q, r) * height(p, point)
      + turn(r, p) * height(q, point)
      + turn(p, q) * height(r, point)
    == height(r, meet(p, q)) * point.total()
}

// If q stops a walk along the path before p does, and p before r, then q does before r.
proof fn stops_are_in_order(path: Triple, p: Triple, q: Triple, r: Triple) {
  require turn(path, p) > 0, turn(path, q) > 0, turn(path, r) > 0
  require height(q, meet(path, p)) < 0, height(r, meet(path, p)) >= 0
  claim height(r, meet(path, q)) >= 0

  cramer(path, p, r, meet(path, q))
  prove height(path, meet(path, q)) == 0
  prove height(p, meet(path, q)) == -height(q, meet(path, p))
  prove turn(r, path) == -turn(path, r)
}

// The position of the first fence that stops a walk along the path.
spec fn first_stop(fences: [Triple], path: Triple) -> Int? {
  opaque

  claim if result is some(i) { 0 <= i < fences.size and turn(path, fences[i]) > 0 }
  claim every fence in fences {
    if turn(path, fence) > 0 {
      result is some(i) and height(fence, meet(path, fences[i])) >= 0
    }
  }

  if fences.is_empty() { return none }
  last = fences.size - 1
  earlier = first_stop(fences[..last], path)
  if turn(path, fences[last]) <= 0 { return earlier }
  prove height(fences[last], meet(path, fences[last])) == 0
  i = earlier else return last
  if height(fences[last], meet(path, fences[i])) >= 0 { return i }
  prove every fence in fences[..last] {
    if turn(path, fence) > 0 { height(fence, meet(path, fences[last])) >= 0 }
  } by {
    stops_are_in_order(path, fences[i], fences[last], fence)
  }

  last
}

// Positions in a list of fences, with a weight for each.
pub spec data Trap { i: Int, j: Int, k: Int, weights: Triple }

// The weighted sum of the three fences is negative all over the triangle, so one of them always is.
pub spec fn Trap.is_in(self, fences: [Triple]) -> Bool {
  0 <= @i < fences.size
    and 0 <= @j < fences.size
    and 0 <= @k < fences.size
    and @i != @j
    and @j != @k
    and @k != @i
    and @weights.a >= 0
    and @weights.b >= 0
    and @weights.c >= 0
    and height(Triple { a: fences[@i].a, b: fences[@j].a, c: fences[@k].a }, @weights) < 0
    and height(Triple { a: fences[@i].b, b: fences[@j].b, c: fences[@k].b }, @weights) < 0
    and height(Triple { a: fences[@i].c, b: fences[@j].c, c: fences[@k].c }, @weights) < 0
}

pub spec type Outcome = corner(i: Int, j: Int) | trapped(Trap)

// A walk along the path that gains height over the goal ends at least as high as anywhere else
// that's on the same side of the path, or else as anywhere that's on the other side.
proof fn walk_gains(path: Triple, stop: Triple, goal: Triple, one: Triple, other: Triple) {
  require turn(path, stop) > 0, turn(goal, path) >= 0
  require one.total() > 0, height(stop, one) >= 0, height(goal, one) > 0, height(path, one) >= 0
  require other.total() > 0,
    height(stop, other) >= 0,
    height(goal, other) > 0,
    height(path, other) <= 0
  claim height(goal, meet(path, stop)) > 0

  cramer(path, stop, goal, one)
  cramer(path, stop, goal, other)

  // One of the two points is on the side of the path where the goal is no higher than at the end.
  if turn(stop, goal) >= 0 {
    prove height(goal, meet(path, stop)) * one.total() > 0
  } else {
    prove height(goal, meet(path, stop)) * other.total() > 0
  }
}

// If the first stop along the path is behind another fence, those two and the path make a trap.
proof fn walk_is_trapped(path: Triple, stop: Triple, behind: Triple, point: Triple) {
  require turn(path, stop) > 0, turn(behind, path) >= 0, height(behind, meet(path, stop)) < 0
  require point.total() > 0, height(stop, point) >= 0, height(behind, point) >= 0

  spec weights = Triple { a: turn(stop, behind), b: turn(behind, path), c: turn(path, stop) }
  claim weights.a * height(path, point) < 0
  claim height(Triple { a: path.a, b: stop.a, c: behind.a }, weights) < 0
  claim height(Triple { a: path.b, b: stop.b, c: behind.b }, weights) < 0
  claim height(Triple { a: path.c, b: stop.c, c: behind.c }, weights) < 0

  cramer(path, stop, behind, point)
  cramer(path, stop, behind, Triple { a: 1, b: 0, c: 0 })
  cramer(path, stop, behind, Triple { a: 0, b: 1, c: 0 })
  cramer(path, stop, behind, Triple { a: 0, b: 0, c: 1 })
}

// Finds a corner of the region that the fences allow, or else a trap. If the region has `sample` in
// it, and that's above the goal, then so is the corner.
pub spec fn solve(fences: [Triple], goal: Triple, sample: Triple) -> Outcome {
  opaque

  require begins_with_sides(fences)
  claim if result is :trapped(trap) { trap.is_in(fences) }
  claim if result is :corner(i, j) {
    0 <= i < fences.size and 0 <= j < fences.size and allow(fences, meet(fences[i], fences[j]))
  }

  claim if result is :corner(i, j) and allow(fences, sample) and height(goal, sample) > 0 {
    height(goal, meet(fences[i], fences[j])) > 0
  }

  if fences.size == 3 {
    return if goal.a > 0 {
      :corner(1, 2)
    } else if goal.b > 0 {
      :corner(2, 0)
    } else {
      :corner(0, 1)
    }
  }

  // The corner that the earlier fences give will do, unless the last one cuts it off.
  last = fences.size - 1
  (earlier, fence) = (fences[..last], fences[last])
  outcome = solve(earlier, goal, sample)
  :corner(i, j) = outcome else return outcome
  cut_off = meet(fences[i], fences[j])
  if height(fence, cut_off) >= 0 { return outcome }

  // Then walk along that fence, in the direction that gains height, until another is in the way.
  is_forward = turn(goal, fence) >= 0
  path = if is_forward { fence } else { fence.negated() }
  stop = first_stop(earlier, path) else {
    prove turn(path, earlier[0]) <= 0
      and turn(path, earlier[1]) <= 0
      and turn(path, earlier[2]) <= 0
    prove fence.a == fence.b == fence.c
    return :trapped(Trap { i: last, j: 0, k: 1, weights: Triple { a: 1, b: 0, c: 0 } })
  }

  end = meet(path, fences[stop])
  if earlier.find_where(it => height(it, end) < 0) is some(behind) {
    proof walk_is_trapped(path, fences[stop], fences[behind], cut_off)
    a = turn(fences[stop], fences[behind])
    weights = Triple {
      a: if is_forward { a } else { -a },
      b: turn(fences[behind], path),
      c: turn(path, fences[stop]),
    }

    return :trapped(Trap { i: last, j: stop, k: behind, weights })
  }

  proof {
    if allow(fences, sample) and height(goal, sample) > 0 {
      if is_forward {
        walk_gains(path, fences[stop], goal, sample, cut_off)
      } else {
        walk_gains(path, fences[stop], goal, cut_off, sample)
      }
    }
  }

  prove height(fence, end) == 0
  if is_forward { :corner(last, stop) } else { :corner(stop, last) }
}

pub proof fn a_trap_allows_nothing(trap: Trap, fences: [Triple], point: Triple) {
  require begins_with_sides(fences), trap.is_in(fences)
  claim not allow(fences, point)

  spec (p, q, r) = (fences[trap.i], fences[trap.j], fences[trap.k])
  spec sum = Triple {
    a: height(Triple { a: p.a, b: q.a, c: r.a }, trap.weights),
    b: height(Triple { a: p.b, b: q.b, c: r.b }, trap.weights),
    c: height(Triple { a: p.c, b: q.c, c: r.c }, trap.weights),
  }

  spec heights = Triple { a: height(p, point), b: height(q, point), c: height(r, point) }
  prove height(sum, point) == height(heights, trap.weights)
  if allow(fences, point) {
    prove point.is_in_triangle()
    prove height(heights, trap.weights) >= 0
  }
}

// Whether a point is on the same side of a line as another, or else on the line. If the other is on
// the line, it has to be too.
pub spec fn keeps_side(line: Triple, from: Triple, to: Triple) -> Bool {
  (height(line, from) < 0 or height(line, to) >= 0)
    and (height(line, from) > 0 or height(line, to) <= 0)
}

// Lines cut the triangle into cells. If a point is above the goal, then so is a corner of its cell.
// This gives the two lines that meet there.
pub spec fn corner_of_cell(lines: [Triple], goal: Triple, point: Triple) -> (Int, Int) {
  opaque

  require begins_with_sides(lines), point.is_in_triangle(), height(goal, point) > 0
  claim 0 <= result.0 < lines.size and 0 <= result.1 < lines.size
  claim meet(lines[result.0], lines[result.1]).is_in_triangle()
  claim height(goal, meet(lines[result.0], lines[result.1])) > 0
  claim every line in lines {
    keeps_side(line, point, meet(lines[result.0], lines[result.1]))
  }

  // Each line is made to face the point, and one that goes through it faces both ways.
  fences = lines.map(line => if height(line, point) >= 0 { line } else { line.negated() })
    + lines.map(line => if height(line, point) > 0 { line } else { line.negated() })
  prove begins_with_sides(fences) and allow(fences, point)
  outcome = solve(fences, goal, point)
  proof {
    if outcome is :trapped(trap) { a_trap_allows_nothing(trap, fences, point) }
  }

  :corner(first, second) = outcome else never
  corner = meet(fences[first], fences[second])
  prove every k in 0..lines.size { keeps_side(lines[k], point, corner) } by {
    prove height(fences[k], corner) >= 0 and height(fences[lines.size + k], corner) >= 0
  }

  prove keeps_side(lines[0], point, corner)
    and keeps_side(lines[1], point, corner)
    and keeps_side(lines[2], point, corner)
  prove corner.is_in_triangle()
  i = if first < lines.size { first } else { first - lines.size }
  j = if second < lines.size { second } else { second - lines.size }
  prove fences[first] == lines[i] or fences[first] == lines[i].negated()
  prove fences[second] == lines[j] or fences[second] == lines[j].negated()
  prove corner == meet(lines[i], lines[j]) or corner == meet(lines[j], lines[i])
  if corner == meet(lines[i], lines[j]) { (i, j) } else { (j, i) }
}

// Two lines meet at only one point, however its ratio is written.
pub proof fn same_point(p: Triple, q: Triple, point: Triple, line: Triple) {
  require turn(p, q) > 0, point.total() > 0, height(p, point) == 0, height(q, point) == 0
  claim (height(line, point) > 0) == (height(line, meet(p, q)) > 0)
  claim (height(line, point) < 0) == (height(line, meet(p, q)) < 0)

  // Two of the terms in Cramer's rule are 0.
  cramer(p, q, line, point)
  prove turn(p, q) * height(line, point) == height(line, meet(p, q)) * point.total()
}
