// Lemmas about round balances, and how far they are from others.
part of fives

// The claims speak of balances in twentieths, which are just the round ones.
pub proof fn round_is_in_twentieths(at: Balance) {
  claim is_round(at) == any other: Balance { other.total() == 20 and at.is_same_point(other) }

  if is_round(at) {
    spec other = Balance {
      parts: [
        20 * at.parts[0] / at.total(),
        20 * at.parts[1] / at.total(),
        20 * at.parts[2] / at.total(),
      ],
    }

    prove every q in 0..3 { other.parts[q] * at.total() == 20 * at.parts[q] }
    prove other.total() == 20 and at.is_same_point(other)
  }
}

proof fn remoteness_is_distance(at: Balance, round: Balance) {
  require round.total() == steps
  claim squared_distance(at, round) == 2 * remoteness(aim_at(at), round)
}

proof fn squares_vanish_together(across: Int, up: Int) {
  claim across * across + 3 * up * up >= 0
  claim (across * across + 3 * up * up == 0) == (across == 0 and up == 0)
}

proof fn no_distance_is_the_same_point(at: Balance, round: Balance) {
  require round.total() == 20
  claim squared_distance(at, round) >= 0
  claim (squared_distance(at, round) == 0) == at.is_same_point(round)

  spec up = 20 * at.parts[0] - at.total() * round.parts[0]
  spec right = 20 * at.parts[2] - at.total() * round.parts[2]
  squares_vanish_together(2 * right + up, up)
}

proof fn a_round_balance_stays(at: Balance, best: Balance) {
  require best.total() == 20
  require every other: Balance {
    if other.total() == 20 { is_preferred(best, other, at) }
  }

  claim if is_round(at) { best.is_same_point(at) }

  round_is_in_twentieths(at)
  no_distance_is_the_same_point(at, best)
  prove every other: Balance {
    if other.total() == 20 and at.is_same_point(other) { squared_distance(at, best) == 0 }
  } by {
    if other.total() == 20 { no_distance_is_the_same_point(at, other) }
  }
}
