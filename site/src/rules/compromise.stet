// What friends give up for each contestant, and who asks the least of them. Each friend is just
// their balance here.
import ./balance { Balance, max_total }
import ./fraction { Fraction }
import ./ranking { Marks, points }

// A favorite's score less this contestant's, both at the friend's balance.
pub fn given_up(marks: Marks, field: [Marks], friend: Balance) -> Fraction {
  var best = points(marks, friend)
  for rival in field { best = max(best, points(rival, friend)) }
  Fraction { numerator: best - points(marks, friend), denominator: friend.total() }
}

// Friends' amounts have different denominators, but two that differ at all do so by at least one
// part in this many. So counting whole grains puts them in exactly the right order.
const grains_per_point = max_total * max_total

fn in_grains(amount: Fraction) -> Int {
  Int(i128(amount.numerator) * grains_per_point / amount.denominator)
}

// The amounts that are given up for a contestant, in grains, with the largest first.
fn burden(marks: Marks, field: [Marks], friends: [Balance]) -> List<Int> {
  friends.map(friend => in_grains(given_up(marks, field, friend))).sorted_by(grains => -grains)
}

// The amounts are in the friends' order.
pub data Placing { who: Size, place: Int, is_tied: Bool, amounts: List<Fraction> }

pub fn Placing.largest(self) -> Fraction {
  require not @amounts.is_empty()

  @amounts.max_by(in_grains) else panic("there's an amount")
}

// Several friends may be level for giving up the most.
pub fn Placing.is_largest(self, amount: Fraction) -> Bool {
  @amounts.all(other => in_grains(other) <= in_grains(amount))
}

// Everyone's placing, with the compromise first. Places are shared and skipped as on the plates.
// With fewer than two friends, there's no such ranking.
pub fn placings(field: [Marks], friends: [Balance]) -> List<Placing> {
  if friends.size < 2 { return [] }

  burdens = field.map(marks => burden(marks, field, friends))
  List
    .filled_by(field.size, who => Placing {
      who,
      place: 1 + burdens.count(rival => rival < burdens[who]),
      is_tied: burdens.count(rival => rival == burdens[who]) > 1,
      amounts: friends.map(friend => given_up(field[who], field, friend)),
    })
    .sorted_by(placing => placing.place)
}

// The compromise, or all who are tied for it, in the contest's order.
pub fn chosen(field: [Marks], friends: [Balance]) -> List<Size> {
  placings(field, friends).filter(placing => placing.place == 1).map(placing => placing.who)
}
