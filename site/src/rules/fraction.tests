fn written(numerator: Int, denominator: Int) -> Text { Fraction { numerator, denominator }.exact() }

expect written(0, 7) == "0"
expect written(700, 100) == "7"
expect written(650, 100) == "6.5"
expect written(605, 100) == "6.05"
expect written(1, 8) == "0.125"
expect written(100, 3) == "33⅓"
expect written(4, 6) == "⅔"
expect written(88, 14) == "6 2/7"
expect written(1, 16) == "1/16"

test "two numbers read the same only if they are equal" {
  var seen = Map<Text, (Int, Int)>()
  for denominator in 1..=60 {
    for numerator in 0..=200 {
      (above, below) = seen.get_or_insert(written(numerator, denominator), (numerator, denominator))
      expect above * denominator == numerator * below
    }
  }
}
