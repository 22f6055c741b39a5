// Round balances, whose weights are all multiples of 5%.
import ./balance { Balance, max_total, whole }

part proofs/fives

pub const step = 5

// The balances that are made here count their parts in steps, so those add up to this.
pub const steps = whole / step

pub fn is_round(at: Balance) -> Bool {
  claim result == every q in 0..3 { at.weight(q).numerator % (5 * at.weight(q).denominator) == 0 }

  at.parts.all(part => whole * part % (step * at.total()) == 0)
}

// This is as far as a distance can be squared inside an Int.
pub const max_reach = 60_000_000

pub type Reach = Int where -max_reach <= it <= max_reach

// A place to get near. It's like a balance, but may be off the glass, where a part is negative.
pub data Aim { parts: [Reach; 3], total: Int } where 0 < total <= max_total

fn aim_at(at: Balance) -> Aim {
  Aim { parts: [at.parts[0], at.parts[1], at.parts[2]], total: at.total() }
}

// The triangle is equilateral, so the square of a distance on it is in proportion to the sum of the
// squared differences in weight. Whole numbers keep equal distances equal.
fn remoteness(aim: Aim, round: Balance) -> Int {
  proved require round.total() == steps
  claim never panics

  a = steps * aim.parts[0] - aim.total * round.parts[0]
  b = steps * aim.parts[1] - aim.total * round.parts[1]
  c = steps * aim.parts[2] - aim.total * round.parts[2]
  a * a + b * b + c * c
}

// The square of a distance on the glass, times a figure that depends only on `at`.
spec fn squared_distance(at: Balance, round: Balance) -> Int {
  up = 20 * at.parts[0] - at.total() * round.parts[0]
  right = 20 * at.parts[2] - at.total() * round.parts[2]
  (2 * right + up) * (2 * right + up) + 3 * up * up
}

// Whether one round balance is closer to `at` than another, or is as close and wins the tie.
pub spec fn is_preferred(one: Balance, other: Balance, at: Balance) -> Bool {
  squared_distance(at, one) < squared_distance(at, other)
    or (squared_distance(at, one) == squared_distance(at, other)
      and (one.parts[0] > other.parts[0]
        or (one.parts[0] == other.parts[0] and one.parts[1] >= other.parts[1])))
}

fn closest(aim: Aim, choices: [Balance]) -> Balance? {
  proved require every round in choices { round.total() == steps }

  choices.min_by(round => (remoteness(aim, round), -round.parts[0], -round.parts[1]))
}

pub fn Aim.nearest(self) -> Balance {
  claim result.total() == 20
  claim never panics

  closest(self, balance.all_with_total(steps)) else panic("there are round balances")
}

pub fn nearest(at: Balance) -> Balance {
  claim result.total() == 20 and is_round(result)
  claim every other: Balance {
    if other.total() == 20 { is_preferred(result, other, at) }
  }

  // A balance that's round already stays where it is.
  claim if is_round(at) { result.is_same_point(at) }
  claim never panics

  round = nearest_among(balance.all_with_total(steps), at) else panic("there are round balances")
  proof a_round_balance_stays(at, round)
  round
}

// The nearest of these round balances, if there are any.
pub fn nearest_among(choices: [Balance], at: Balance) -> Balance? {
  proved require every round in choices { round.total() == 20 }
  claim if result is some(round) { choices.has(round) }
  claim every other in choices { result is some(round) and is_preferred(round, other, at) }

  prove every round: Balance {
    if round.total() == 20 {
      squared_distance(at, round) == 2 * remoteness(aim_at(at), round)
    }
  } by {
    if round.total() == 20 { remoteness_is_distance(at, round) }
  }

  closest(aim_at(at), choices)
}
