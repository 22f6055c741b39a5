// A balance is one way of weighting the three qualities.
import ./fraction { Fraction, common_divisor }
import ./proofs/fences { Triple }

// The weights are percentages, so this is what they add up to.
pub const whole = 100

// This is far finer than any balance that the gallery needs, and keeps sums well inside an Int.
const max_part = 1_000_000
pub const max_total = 3 * max_part

pub type Quality = Int where 0 <= it < 3
pub type Part = Int where 0 <= it <= max_part
pub type Percent = Int where 0 <= it <= whole

// A balance is kept as a ratio, such as 2 : 1 : 4, because some contestants come first only at a
// point that no decimal can name.
pub data Balance { parts: [Part; 3] } where parts[0] + parts[1] + parts[2] > 0

pub const even = Balance { parts: [1, 1, 1] }

pub fn Balance.total(self) -> Int { @parts[0] + @parts[1] + @parts[2] }

pub spec fn Balance.point(self) -> Triple { Triple { a: @parts[0], b: @parts[1], c: @parts[2] } }

pub fn Balance.weight(self, quality: Quality) -> Fraction {
  Fraction { numerator: whole * @parts[quality], denominator: @total() }
}

pub proof fn weights_add_up_to_100(balance: Balance) {
  spec a = balance.weight(0)
  spec b = balance.weight(1)
  spec c = balance.weight(2)
  claim a.denominator == b.denominator == c.denominator
  claim a.numerator + b.numerator + c.numerator == 100 * a.denominator
}

// Whether two balances give each quality exactly the same weight.
pub spec fn Balance.is_same_point(self, other: Balance) -> Bool {
  every q in 0..3 { @parts[q] * other.total() == other.parts[q] * @total() }
}

// The same balance in its lowest terms, so that `==` can tell whether two are one point.
pub fn Balance.reduced(self) -> Balance {
  claim any scale: Int {
    scale > 0 and every q in 0..3 { @parts[q] == scale * result.parts[q] }
  }

  claim never panics

  [a, b, c] = @parts
  divisor = common_divisor(a, common_divisor(b, c))
  Balance { parts: [a / divisor, b / divisor, c / divisor] }
}

// Every balance whose parts add up to `total`.
pub fn all_with_total(total: Part) -> List<Balance> {
  require total > 0
  claim every at: Balance { result.has(at) == (at.total() == total) }

  var found = List<Balance>()
  for a in 0..total + 1 {
    for b in 0..total - a + 1 {
      invariant every at: Balance {
        found.has(at)
          == (at.total() == total and (at.parts[0] < a or (at.parts[0] == a and at.parts[1] < b)))
      }

      found.push(Balance { parts: [a, b, total - a - b] })
    }
  }

  found
}
