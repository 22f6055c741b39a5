// What friends give up for each contestant, and who asks the least of them. Each friend is just
// their balance here.
import ./balance { Balance, max_total }
import ./fraction { Fraction }
import ./ranking { Marks, is_first, points, score, top_mark }

part proofs/compromise

// A favorite's score less this contestant's, both at the friend's balance.
pub fn given_up(marks: Marks, field: [Marks], friend: Balance) -> Fraction {
  claim is_amount(result) and result.denominator == score(marks, friend).denominator
  claim if field.has(marks) {
    any favorite in field {
      is_first(favorite, field, friend)
        and result.numerator == score(favorite, friend).numerator - score(marks, friend).numerator
    }
  }

  claim never panics

  var best = points(marks, friend)
  for rival in field { best = max(best, points(rival, friend)) }
  Fraction { numerator: best - points(marks, friend), denominator: friend.total() }
}

spec fn is_amount(amount: Fraction) -> Bool {
  amount.denominator <= max_total and amount.numerator <= top_mark * amount.denominator
}

spec fn is_at_least(a: Fraction, b: Fraction) -> Bool {
  a.numerator * b.denominator >= b.numerator * a.denominator
}

// Friends' amounts have different denominators, but two that differ at all do so by at least one
// part in this many. So counting whole grains puts them in exactly the right order.
const grains_per_point = max_total * max_total

fn in_grains(amount: Fraction) -> Int {
  Int(i128(amount.numerator) * grains_per_point / amount.denominator)
}

pub proof fn grains_are_exact(a: Fraction, b: Fraction) {
  require is_amount(a), is_amount(b)
  claim (in_grains(a) >= in_grains(b)) == is_at_least(a, b)

  rounding_keeps_order(a.numerator, a.denominator, b.numerator, b.denominator, grains_per_point)
}

// The amounts that are given up for a contestant, in grains, with the largest first.
fn burden(marks: Marks, field: [Marks], friends: [Balance]) -> List<Int> {
  claim is_permutation(result, friends.map(friend => in_grains(given_up(marks, field, friend))))
  claim is_descending(result)

  friends.map(friend => in_grains(given_up(marks, field, friend))).sorted_by(amount => -amount)
}

spec fn is_descending(amounts: [Int]) -> Bool {
  every later in 0..amounts.size {
    every earlier in 0..later { amounts[earlier] >= amounts[later] }
  }
}

// Whether one burden has the smaller amount, where the two first differ.
spec fn is_lighter(a: [Int], b: [Int]) -> Bool {
  any i in 0..min(a.size, b.size) {
    a[i] < b[i] and every j in 0..i { a[j] == b[j] }
  }
}

// The amounts are in the friends' order.
pub data Placing { who: Size, place: Int, is_tied: Bool, amounts: List<Fraction> }

pub fn Placing.largest(self) -> Fraction {
  require not @amounts.is_empty()

  @amounts.max_by(in_grains) else panic("there's an amount")
}

// Several friends may be level for giving up the most.
pub fn Placing.is_largest(self, amount: Fraction) -> Bool {
  @amounts.all(other => in_grains(other) <= in_grains(amount))
}

// Places are shared and skipped as on the plates.
fn placing_of(who: Size, field: [Marks], friends: [Balance]) -> Placing {
  require who < field.size
  spec own = burden(field[who], field, friends)
  claim result.place == 1 + field.count(rival => is_lighter(burden(rival, field, friends), own))
  claim result.is_tied
    == any other in 0..field.size { other != who and burden(field[other], field, friends) == own }

  claim result.who == who
    and result.amounts == friends.map(friend => given_up(field[who], field, friend))

  burdens = field.map(marks => burden(marks, field, friends))
  Placing {
    who,
    place: 1 + burdens.count(rival => rival < burdens[who]),
    is_tied: burdens.count(rival => rival == burdens[who]) > 1,
    amounts: friends.map(friend => given_up(field[who], field, friend)),
  }
}

// Everyone's placing, with the compromise first. With fewer than two friends, there's no such
// ranking.
pub fn placings(field: [Marks], friends: [Balance]) -> List<Placing> {
  claim result.size == if friends.size < 2 { 0 } else { field.size }
  claim if friends.size >= 2 {
    every who in 0..field.size { result.has(placing_of(who, field, friends)) }
  }

  claim every i in 1..result.size { result[i - 1].place <= result[i].place }
  claim never panics

  if friends.size < 2 { return [] }
  List
    .filled_by(field.size, who => placing_of(who, field, friends))
    .sorted_by(placing => placing.place)
}

// The compromise, or all who are tied for it, in the contest's order.
pub fn chosen(field: [Marks], friends: [Balance]) -> List<Size> {
  claim every who: Size {
    result.has(who)
      == (friends.size >= 2 and who < field.size and placing_of(who, field, friends).place == 1)
  }

  claim never panics

  var found = List<Size>()
  if friends.size < 2 { return found }
  for who in 0..field.size {
    if placing_of(who, field, friends).place == 1 { found.push(who) }
  }

  found
}

pub proof fn two_friends_have_a_compromise(field: [Marks], friends: [Balance]) {
  require field.size >= 1, friends.size >= 2
  claim not chosen(field, friends).is_empty()

  prove chosen(field, friends).has(lightest(field.size, field, friends))
}

// For any rival, some friend gives up at least as much as anyone does for the compromise.
pub proof fn no_rival_asks_less(who: Size, rival: Marks, field: [Marks], friends: [Balance]) {
  require chosen(field, friends).has(who), field.has(rival)
  claim any loser in friends {
    every friend in friends {
      is_at_least(given_up(rival, field, loser), given_up(field[who], field, friend))
    }
  }

  a_burden_begins_with_the_largest(rival, field, friends)
  a_burden_begins_with_the_largest(field[who], field, friends)
  spec most = burden(rival, field, friends)[0]
  prove not is_lighter(burden(rival, field, friends), burden(field[who], field, friends))
  spec worst = friends.first_where(it => grains(rival, field, it) == most) else never
  prove every friend in friends {
    is_at_least(given_up(rival, field, worst), given_up(field[who], field, friend))
  } by {
    grains_are_exact(given_up(rival, field, worst), given_up(field[who], field, friend))
  }
}

// No rival scores as high for every friend, and higher for one.
pub proof fn no_rival_is_better_all_round(
  who: Size,
  rival: Marks,
  field: [Marks],
  friends: [Balance],
) {
  require chosen(field, friends).has(who), field.has(rival)
  require every friend in friends { points(rival, friend) >= points(field[who], friend) }
  claim every friend in friends { points(rival, friend) == points(field[who], friend) }

  prove not is_lighter(burden(rival, field, friends), burden(field[who], field, friends))
  prove every friend in friends {
    grains(rival, field, friend) <= grains(field[who], field, friend)
  } by {
    a_higher_score_costs_less(field[who], rival, field, friend)
  }

  if friends.first_where(it => points(rival, it) > points(field[who], it)) is some(gainer) {
    less_all_round_is_lighter(rival, field[who], field, friends, gainer)
  }
}

// A contestant is the compromise or not, whatever the order of the contestants and of the friends.
pub proof fn order_changes_nothing(
  who: Size,
  field: [Marks],
  friends: [Balance],
  moved: Size,
  other_field: [Marks],
  other_friends: [Balance],
) {
  require is_permutation(field, other_field), is_permutation(friends, other_friends)
  require who < field.size, moved < other_field.size, other_field[moved] == field[who]
  claim chosen(field, friends).has(who) == chosen(other_field, other_friends).has(moved)

  if chosen(field, friends).has(who) {
    the_compromise_outlasts_a_shuffle(who, field, friends, moved, other_field, other_friends)
  } else if chosen(other_field, other_friends).has(moved) {
    the_compromise_outlasts_a_shuffle(moved, other_field, other_friends, who, field, friends)
  }
}
