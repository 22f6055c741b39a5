// Round balances, whose weights are all multiples of 5%.
import ./balance { Balance, Percent, Quality, max_total, whole }

pub const step = 5

// The balances that are made here count their parts in steps, so those add up to this.
const steps = whole / step

pub fn is_round(at: Balance) -> Bool {
  claim result == every q in 0..3 { at.weight(q).numerator % (5 * at.weight(q).denominator) == 0 }

  at.parts.all(part => whole * part % (step * at.total()) == 0)
}

// This is as far as a distance can be squared inside an Int.
pub const max_reach = 60_000_000

pub type Reach = Int where -max_reach <= it <= max_reach

// A place to get near. It's like a balance, but may be off the glass, where a part is negative.
pub data Aim { parts: [Reach; 3], total: Int } where 0 < total <= max_total

fn aim_at(at: Balance) -> Aim {
  Aim { parts: [at.parts[0], at.parts[1], at.parts[2]], total: at.total() }
}

// The triangle is equilateral, so the square of a distance on it is in proportion to the sum of the
// squared differences in weight. Whole numbers keep equal distances equal.
fn remoteness(aim: Aim, round: Balance) -> Int {
  a = steps * aim.parts[0] - aim.total * round.parts[0]
  b = steps * aim.parts[1] - aim.total * round.parts[1]
  c = steps * aim.parts[2] - aim.total * round.parts[2]
  a * a + b * b + c * c
}

fn closest(aim: Aim, choices: [Balance]) -> Balance? {
  choices.min_by(round => (remoteness(aim, round), -round.parts[0], -round.parts[1]))
}

pub fn Aim.nearest(self) -> Balance {
  closest(self, balance.all_with_total(steps)) else panic("there are round balances")
}

pub fn nearest(at: Balance) -> Balance { aim_at(at).nearest() }

// The nearest of the round balances that are allowed, if any are.
pub fn nearest_where(at: Balance, is_allowed: fn(Balance) -> Bool) -> Balance? {
  closest(aim_at(at), balance.all_with_total(steps).filter(round => is_allowed(round)))
}

// Sets one weight, to the nearest step. The other two share the rest as near as they can to the
// proportion that they had, and the earlier gets more if that's level.
pub fn with_weight(at: Balance, quality: Quality, percent: Percent) -> Balance {
  (earlier, later) = (if quality == 0 { 1 } else { 0 }, if quality == 2 { 1 } else { 2 })
  own = (percent + step / 2) / step
  (others, rest) = (at.parts[earlier] + at.parts[later], steps - own)
  for_earlier = if others == 0 {
    (rest + 1) / 2
  } else {
    (rest * at.parts[earlier] + others / 2) / others
  }

  var parts: [balance.Part; 3] = [0; 3]
  parts[quality] = own
  parts[earlier] = for_earlier
  parts[later] = rest - for_earlier
  Balance { parts }
}
