import random
import ./helpers { percentages, specialists }
import ./ranking { Mark, is_first }
import ./triangle

fn among_specialists(marks: Marks) -> Verdict { judge(marks, specialists + [marks]) }

test "a specialist is offered the middle of their territory" {
  expect judge(specialists[0], specialists)
    is :flattered(Balance { parts: [61 | 62, 19 | 20, 19 | 20] })
}

test "someone who is level at only one point is offered just that point" {
  expect among_specialists([3, 3, 3]) == :flattered(balance.even)

  field: List<Marks> = [[8, 0, 0], [0, 4, 0], [0, 0, 2], [2, 1, 1]]
  expect judge(field[3], field) == :flattered(Balance { parts: [1, 2, 4] })
}

test "a win outright in awkward fractions is preferred to a tie in whole percentages" {
  field: List<Marks> = [[5, 7, 4], [4, 2, 8], [5, 9, 3], [7, 0, 4]]
  expect is_first(field[0], field, Balance { parts: [52, 16, 32] })
  expect judge(field[0], field) == :flattered(Balance { parts: [38, 11, 23] })
}

test "no better balance in whole percentages is passed over" (field: [Marks; 4]) {
  for marks in field {
    :flattered(offer) = judge(marks, field) else continue
    middle = triangle.outline(territory.corners(marks, field)).center()
    for at in balance.all_with_total(100) {
      if not_behind(marks, field, at) > not_behind(marks, field, offer)
          or not is_first(marks, field, at) {
        continue
      }

      expect offer.total() == 100
      expect triangle.position(offer).distance_to(middle)
        <= triangle.position(at).distance_to(middle)
    }
  }
}

fn not_behind(marks: Marks, field: [Marks], at: Balance) -> Size {
  field.count(rival => points(rival, at) >= points(marks, at))
}

test "everyone who is better on all three qualities is named, and nobody who is only level" {
  expect judge([4, 4, 4], [[5, 5, 5], [4, 9, 9], [4, 4, 4], [9, 5, 6]]) == :outclassed([0, 3])
}

test "rivals can shut someone out between them" {
  expect among_specialists([3, 3, 2]) is :outflanked(_)
  expect among_specialists([3, 3, 2]).blockers() == [0, 1, 2]
}

test "a smaller group is passed over if one of them has no territory" {
  field: List<Marks> = [[9, 3, 2], [0, 5, 10], [6, 10, 0], [5, 7, 2], [3, 6, 5]]
  expect judge(field[4], field).blockers() == [0, 1, 2]
  expect territory.corners(field[4], [field[1], field[3]]).is_empty()
  expect territory.corners(field[3], field).is_empty()
}

// Whether any two rivals who have territory leave none for these marks.
fn has_two_in_the_way(marks: Marks, field: [Marks]) -> Bool {
  holders = field.filter(rival => not territory.corners(rival, field).is_empty())
  holders.any(one => holders.any(other => territory.corners(marks, [one, other]).is_empty()))
}

fn check_verdicts(field: [Marks]) {
  for marks in field {
    corners = territory.corners(marks, field)
    verdict = judge(marks, field)
    expect (verdict is :flattered(_)) == not corners.is_empty()

    // Anyone who has a pane is offered a win outright, apart from their twins.
    if verdict is :flattered(at) and corners.size >= 3 {
      expect field.all(rival => rival == marks or points(rival, at) < points(marks, at))
    }

    // No member of a blend is blamed needlessly, or is given glass that they have no right to.
    if verdict is :outflanked(_) {
      expect verdict.blockers().size == if has_two_in_the_way(marks, field) { 2 } else { 3 }
      for excused in verdict.blockers() {
        expect not territory.corners(field[excused], field).is_empty()
        others = verdict.blockers().filter(who => who != excused).map(who => field[who])
        expect not territory.corners(marks, others).is_empty()
      }
    }
  }
}

test "there's always a verdict" (field: [Marks; 4]) { check_verdicts(field) }

// When everyone's marks have about the same sum, few are outclassed, and many need a blend.
test "there's always a verdict in a close contest" (drawn: [(Mark, Mark, Bool); 12]) {
  set_time_limit(120s)
  var field = List<Marks>()
  for (a, b, is_stronger) in drawn {
    field.push([a, b, ((if is_stronger { 16 } else { 15 }) - a - b).clamp(0, 10)])
  }

  check_verdicts(field)
}

// Generated marks lean toward the ends of their range, so these are drawn evenly.
test "there's always a verdict, whatever the size of the contest" {
  set_time_limit(120s)
  var dice = random.new(1)
  for trial in 0..1200 {
    var field = List<Marks>()
    for _ in 0..=trial % 12 { field.push([dice.below(11), dice.below(11), dice.below(11)]) }
    check_verdicts(field)
  }
}

// The first contestant's usual offer, the nearest round balance to it, and their offer in fives.
fn offers(field: [Marks]) -> List<Text> {
  :flattered(usual) = judge(field[0], field) else return []
  :flattered(offer) = judge_in_fives(field[0], field) else return []
  [usual, fives.nearest(usual), offer].map(percentages)
}

test "an offer in fives passes over a round balance that would lose, or tie needlessly" {
  expect offers([[4, 5, 6], [1, 8, 10], [7, 5, 1]]) == ["58, 4, 38", "60, 5, 35", "60, 0, 40"]
  expect offers([[1, 6, 8], [3, 5, 7], [9, 2, 8], [10, 9, 7]])
    == ["2, 12, 86", "5, 10, 85", "0, 15, 85"]
}

test "the usual offer stands if every round balance would lose, or tie needlessly" {
  expect offers([[3, 7, 3], [9, 0, 1], [1, 9, 9]]) == ["52, 47, 1", "55, 45, 0", "52, 47, 1"]
  expect offers([[0, 5, 4], [7, 8, 3], [7, 1, 5]]) == ["1, 22, 77", "0, 25, 75", "1, 22, 77"]
}

test "a tie that can't be avoided is rounded like any other offer" {
  expect offers([[8, 4, 4], [8, 4, 4], [4, 8, 4]]) == offers([[8, 4, 4], [4, 8, 4]])
}
