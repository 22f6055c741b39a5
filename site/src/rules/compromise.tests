import ./ranking { Mark }
import ./samples

fn at(a: balance.Part, b: balance.Part, c: balance.Part) -> Balance { Balance { parts: [a, b, c] } }

fn rows(field: [Marks], friends: [Balance]) -> List<Text> {
  placings(field, friends).map(it => {
    "{it.who}: {ranking.place_label(it.place, it.is_tied)} ({it.amounts.map(amount => amount.exact()).join(", ")})"
  })
}

test "the compromise is whoever's largest amount is smallest" {
  found = rows(samples.suitors.field(), [at(7, 2, 1), at(1, 7, 2), at(2, 1, 7)])
  expect found[..3] == ["3: 1st (1.4, 1.8, 1.6)", "7: 2nd (3.5, 2.1, 2.2)", "0: 3rd (0, 3.5, 3.3)"]
  expect found[8] == "8: 9th (3.8, 4.9, 5.1)"
}

test "the second largest amounts settle a tie, and those still level share a place" {
  var field: List<Marks> = [[10, 0, 5], [0, 10, 5], [4, 4, 4], [4, 5, 1]]
  friends = [at(1, 0, 0), at(0, 1, 0)]
  expect rows(field, friends)
    == ["3: 1st (6, 5)", "2: 2nd (6, 6)", "0: Tied 3rd (0, 10)", "1: Tied 3rd (10, 0)"]
  field[2] = [5, 4, 4]
  expect chosen(field, friends) == [2, 3]
}

test "with fewer than two friends, there's no compromise" {
  field = samples.suitors.field()
  expect chosen(field, []).is_empty() and chosen(field, [balance.even]).is_empty()
  expect chosen(field, [balance.even, balance.even]) == [3]
}

test "amounts are told apart at the finest balances" {
  // The second friend would give up more, by one part in about four million million.
  field: List<Marks> = [[1, 0, 0], [0, 1, 0]]
  friends = [at(1_000_000, 0, 999_999), at(0, 999_999, 999_998)]
  expect chosen(field, friends) == [1]
  expect chosen(field, [at(1_000_000, 0, 500_000), at(0, 2, 1)]) == [0, 1]
}

// The model follows README.md's definition of the compromise, and shares no code with the rules.
data Amount { above: Int, below: Int }

fn exceeds(a: Amount, b: Amount) -> Bool { a.above * b.below > b.above * a.below }

fn model_amount(marks: Marks, field: [Marks], friend: Balance) -> Amount {
  behind = field.map(rival => [0, 1, 2].sum(q => (rival[q] - marks[q]) * friend.parts[q]))
  Amount { above: behind.max() else panic("no field"), below: [0, 1, 2].sum(q => friend.parts[q]) }
}

fn model_is_ahead(a: Marks, b: Marks, field: [Marks], friends: [Balance]) -> Bool {
  var ours = friends.map(it => model_amount(a, field, it))
  var theirs = friends.map(it => model_amount(b, field, it))
  ours.sort_with(exceeds)
  theirs.sort_with(exceeds)
  for i, amount in ours {
    if exceeds(theirs[i], amount) { return true }
    if exceeds(amount, theirs[i]) { return false }
  }

  false
}

fn expect_as_modeled(field: [Marks], friends: [Balance]) {
  var expected = List<Placing>()
  for who, marks in field {
    ahead = field.count(rival => model_is_ahead(rival, marks, field, friends))
    behind = field.count(rival => model_is_ahead(marks, rival, field, friends))
    amounts = friends.map(it => model_amount(marks, field, it))
    expected.push(Placing {
      who,
      place: ahead + 1,
      is_tied: ahead + behind + 1 < field.size,
      amounts: amounts.map(it => Fraction { numerator: it.above, denominator: it.below }),
    })
  }

  expect placings(field, friends) == expected.sorted_by(it => (it.place, it.who))
  expect chosen(field, friends) == expected.filter(it => it.place == 1).map(it => it.who)
}

type FieldSize = Int where 1 <= it <= 12
type PartySize = Int where 2 <= it <= 8

test "the ranking agrees with a plain model" (
  field: [Marks; 12],
  contestants: FieldSize,
  friends: [Balance; 8],
  count: PartySize,
) {
  expect_as_modeled(field[..contestants], friends[..count])
}

type Small = Int where 0 <= it <= 2

test "it agrees where ties are common, too" (
  field: [[Small; 3]; 6],
  friends: [[Small; 3]; 8],
  count: PartySize,
) {
  expect_as_modeled(
    field.map(it => [Mark(it[0]), Mark(it[1]), Mark(it[2])]),
    friends[..count].map(it => if it.sum() == 0 { balance.even } else { at(it[0], it[1], it[2]) }),
  )
}
