// Exact numbers, and how the page writes them. No weight or score is ever rounded for show, so two
// of them read the same only if they are the same.

pub data Fraction { numerator: Int, denominator: Int } where numerator >= 0 and denominator > 0

pub fn Fraction.to_float(self) -> F64 { F64(@numerator) / F64(@denominator) }

// Writes a decimal if three places are enough, and otherwise a mixed number, such as "6 2/7".
pub fn Fraction.exact(self) -> Text {
  (units, rest) = (@numerator / @denominator, @numerator % @denominator)
  if rest == 0 { return "{units}" }
  for places in 1..=3 {
    scaled = rest * 10.pow(places)
    if scaled % @denominator == 0 { return "{units}.{(scaled / @denominator).zero_pad(places)}" }
  }

  divisor = common_divisor(rest, @denominator)
  mixed_number(units, rest / divisor, @denominator / divisor)
}

// The space is one at which a line can't break, or "6" could be read as the whole of "6 2/7".
fn mixed_number(units: Int, above: Int, below: Int) -> Text {
  if below == 3 {
    thirds = if above == 1 { "⅓" } else { "⅔" }
    return if units == 0 { thirds } else { "{units}{thirds}" }
  }

  if units == 0 { "{above}/{below}" } else { "{units}\u{a0}{above}/{below}" }
}

pub fn common_divisor(a: Int, b: Int) -> Int {
  require a >= 0, b >= 0
  claim if a > 0 or b > 0 { result > 0 and a % result == 0 and b % result == 0 }
  claim if a == 0 and b == 0 { result == 0 }
  claim never panics
  claim terminates

  var divisor = a, rest = b
  while rest != 0 {
    invariant every d: Int {
      if d > 0 and divisor % d == 0 and rest % d == 0 { a % d == 0 and b % d == 0 }
    }

    (divisor, rest) = (rest, divisor % rest)
  }

  divisor
}
