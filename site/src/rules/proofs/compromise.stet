// Why sorting the amounts, and comparing them in order, makes a fair compromise.
part of compromise

// Rounding down keeps n / d and m / e in order, if the grain is at most 1 / (d * e).
proof fn rounding_keeps_order(n: Int, d: Int, m: Int, e: Int, scale: Int) {
  require n >= 0, m >= 0, d > 0, e > 0, d * e <= scale
  claim (n * scale / d >= m * scale / e) == (n * e >= m * d)

  // Each is rounded down by less than a grain, and if they differ, it's by a grain or more.
  spec p = n * scale / d
  spec q = m * scale / e
  prove p * d <= n * scale < (p + 1) * d
  prove q * e <= m * scale < (q + 1) * e
  scaling_keeps_order(n * e, m * d, scale)
}

proof fn lighter_is_transitive(a: [Int], b: [Int], c: [Int]) {
  require is_lighter(a, b), is_lighter(b, c)
  claim is_lighter(a, c)
}

// One of the first `count` contestants whose burden is the lightest among them.
spec fn lightest(count: Size, field: [Marks], friends: [Balance]) -> Size {
  opaque

  require 1 <= count <= field.size
  claim result < count and every other in 0..count {
    not is_lighter(burden(field[other], field, friends), burden(field[result], field, friends))
  }

  if count == 1 { return 0 }
  best = lightest(count - 1, field, friends)
  (last, least) = (burden(field[count - 1], field, friends), burden(field[best], field, friends))
  if not is_lighter(last, least) { return best }
  prove every other in 0..count - 1 {
    not is_lighter(burden(field[other], field, friends), last)
  } by {
    if is_lighter(burden(field[other], field, friends), last) {
      lighter_is_transitive(burden(field[other], field, friends), last, least)
    }
  }

  count - 1
}

spec fn grains(marks: Marks, field: [Marks], friend: Balance) -> Int {
  in_grains(given_up(marks, field, friend))
}

proof fn a_burden_begins_with_the_largest(marks: Marks, field: [Marks], friends: [Balance]) {
  require friends.size >= 1

  spec amounts = burden(marks, field, friends)
  claim amounts.size == friends.size
  claim any friend in friends { grains(marks, field, friend) == amounts[0] }
  claim every friend in friends { grains(marks, field, friend) <= amounts[0] }

  permutation_has_same_items(
    amounts,
    friends.map(friend => in_grains(given_up(marks, field, friend))),
  )
}

// In a descending list, a count of the large amounts says how far down the list they reach.
proof fn counts_give_ranks(amounts: [Int], rank: Int, least: Int) {
  require is_descending(amounts), 0 <= rank < amounts.size
  claim (amounts[rank] >= least) == (amounts.count(it => it >= least) > rank)

  if amounts[rank] >= least {
    prove amounts[..rank + 1].count(it => it >= least) == rank + 1
  }
}

proof fn burdens_count_friends(marks: Marks, field: [Marks], friends: [Balance], least: Int) {
  claim burden(marks, field, friends).count(it => it >= least)
    == friends.count(friend => grains(marks, field, friend) >= least)
}

proof fn counts_keep_order(
  rival: Marks,
  marks: Marks,
  field: [Marks],
  friends: [Balance],
  least: Int,
) {
  require every friend in friends { grains(rival, field, friend) <= grains(marks, field, friend) }
  claim friends.count(friend => grains(rival, field, friend) >= least)
    <= friends.count(friend => grains(marks, field, friend) >= least)
}

proof fn the_compromise_has_no_lighter_rival(who: Size, field: [Marks], friends: [Balance]) {
  require who < field.size
  claim chosen(field, friends).has(who)
    == (friends.size >= 2 and every rival in field {
      not is_lighter(burden(rival, field, friends), burden(field[who], field, friends))
    })
}

proof fn no_larger_and_different_is_lighter(a: [Int], b: [Int], differing: Int) {
  require a.size == b.size, every i in 0..a.size { a[i] <= b[i] }
  require 0 <= differing < a.size, a[differing] != b[differing]
  claim is_lighter(a, b)
}

// If nobody gives up more for the rival, and someone gives up less, the rival's burden is lighter.
proof fn less_all_round_is_lighter(
  rival: Marks,
  marks: Marks,
  field: [Marks],
  friends: [Balance],
  gainer: Balance,
) {
  require every friend in friends { grains(rival, field, friend) <= grains(marks, field, friend) }
  require friends.has(gainer), grains(rival, field, gainer) < grains(marks, field, gainer)
  claim is_lighter(burden(rival, field, friends), burden(marks, field, friends))

  spec theirs = burden(rival, field, friends)
  spec ours = burden(marks, field, friends)
  prove theirs.size == ours.size == friends.size
  prove every rank in 0..theirs.size { theirs[rank] <= ours[rank] } by {
    burdens_count_friends(rival, field, friends, theirs[rank])
    burdens_count_friends(marks, field, friends, theirs[rank])
    counts_keep_order(rival, marks, field, friends, theirs[rank])
    counts_give_ranks(theirs, rank, theirs[rank])
    counts_give_ranks(ours, rank, theirs[rank])
  }

  spec least = grains(marks, field, gainer)
  burdens_count_friends(rival, field, friends, least)
  burdens_count_friends(marks, field, friends, least)
  spec rank = theirs.count(it => it >= least)
  prove rank < ours.count(it => it >= least)
  counts_give_ranks(theirs, rank, least)
  counts_give_ranks(ours, rank, least)
  no_larger_and_different_is_lighter(theirs, ours, rank)
}

proof fn a_higher_score_costs_less(rival: Marks, marks: Marks, field: [Marks], friend: Balance) {
  require field.has(rival), field.has(marks)
  claim (grains(rival, field, friend) >= grains(marks, field, friend))
    == (points(rival, friend) <= points(marks, friend))

  // Both amounts are measured from the same favorite's score.
  prove given_up(rival, field, friend).numerator + points(rival, friend)
    == given_up(marks, field, friend).numerator + points(marks, friend)
}

proof fn order_changes_no_burden(
  marks: Marks,
  field: [Marks],
  friends: [Balance],
  other_field: [Marks],
  other_friends: [Balance],
) {
  require is_permutation(field, other_field), is_permutation(friends, other_friends)
  require field.has(marks)
  claim burden(marks, field, friends) == burden(marks, other_field, other_friends)

  prove every friend: Balance {
    given_up(marks, field, friend) == given_up(marks, other_field, friend)
  }

  spec ours = friends.map(friend => in_grains(given_up(marks, field, friend)))
  spec theirs = other_friends.map(friend => in_grains(given_up(marks, other_field, friend)))
  prove is_permutation(ours, theirs)
  permutation_sorted(
    burden(marks, field, friends),
    burden(marks, other_field, other_friends),
    (a, b) => a > b,
  )
}

proof fn the_compromise_outlasts_a_shuffle(
  who: Size,
  field: [Marks],
  friends: [Balance],
  moved: Size,
  other_field: [Marks],
  other_friends: [Balance],
) {
  require is_permutation(field, other_field), is_permutation(friends, other_friends)
  require who < field.size, moved < other_field.size, other_field[moved] == field[who]
  require chosen(field, friends).has(who)
  claim chosen(other_field, other_friends).has(moved)

  the_compromise_has_no_lighter_rival(who, field, friends)
  order_changes_no_burden(field[who], field, friends, other_field, other_friends)
  spec own = burden(other_field[moved], other_field, other_friends)

  // Every rival's burden is as it was, too.
  prove every rival in other_field {
    not is_lighter(burden(rival, other_field, other_friends), own)
  } by {
    order_changes_no_burden(rival, field, friends, other_field, other_friends)
  }
}
