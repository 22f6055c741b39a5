import ./balance { Balance }
import ./ranking { Marks }

fn written(numerator: Int, denominator: Int) -> Text { Fraction { numerator, denominator }.exact() }

expect written(0, 7) == "0"
expect written(700, 100) == "7"
expect written(650, 100) == "6.5"
expect written(605, 100) == "6.05"
expect written(1, 8) == "0.125"
expect written(100, 3) == "33⅓"
expect written(4, 6) == "⅔"
expect written(88, 14) == "6\u{a0}2/7"
expect written(1, 16) == "1/16"

test "two numbers read the same only if they are equal" {
  var seen = Map<Text, (Int, Int)>()
  for denominator in 1..=60 {
    for numerator in 0..=200 {
      (above, below) = seen.get_or_insert(written(numerator, denominator), (numerator, denominator))
      expect above * denominator == numerator * below
    }
  }
}

fn digits(text: Str) -> Int { text.parse_digits(10) else panic("'{text}' isn't a number") }

// Reads a number as a visitor would, and gives it as a numerator and a denominator.
fn read_back(shown: Str) -> (Int, Int) {
  text = shown.replace("\u{a0}", " ").replace("⅓", " 1/3").replace("⅔", " 2/3")
  if text.cut('.') is (units, some(places)) {
    return (digits("{units}{places}"), 10.pow(places.size))
  }

  (before, some(below)) = text.cut('/') else return (digits(text), 1)
  (units, some(above)) = before.cut(' ') else return (digits(before), digits(below))
  (digits("0{units}") * digits(below) + digits(above), digits(below))
}

test "a weight or a score is never rounded for show" (marks: Marks, at: Balance) {
  for number in [at.weight(0), at.weight(1), at.weight(2), ranking.score(marks, at)] {
    (above, below) = read_back(number.exact())
    expect above * number.denominator == number.numerator * below
  }
}

test "a weight or a score has no space at which a line could break" (marks: Marks, at: Balance) {
  for number in [at.weight(0), ranking.score(marks, at)] { expect not number.exact().has(' ') }
}
