fn operand(number: Int, sign: Sign? = none) -> Operand {
  Operand { number: Integer.from_int(number), sign }
}

fn working(a: Operand, b: Operand) -> Text { merge(a, b).map(sum => sum.text()) else "no sum" }

test "the carrier is written first" {
  expect working(operand(3, :minus), operand(8)) == "3 − 8 = -5"
  expect working(operand(8), operand(3, :minus)) == "3 − 8 = -5"
  expect working(operand(4, :plus), operand(-4)) == "4 + (-4) = 0"
  expect working(operand(-6), operand(-7, :times)) == "-7 × (-6) = 42"
}

test "numbers with no sign don't merge" { expect working(operand(5), operand(5)) == "no sum" }

test "of two carriers, the greater goes first" {
  expect working(operand(3, :minus), operand(8, :times)) == "8 × 3 = 24"
  expect working(operand(-9, :times), operand(2, :minus)) == "2 − (-9) = 11"
}

test "between equal carriers, minus beats times, and times beats plus" {
  expect working(operand(5, each(Sign.all)), operand(5, :minus)) == "5 − 5 = 0"
  expect working(operand(5, :plus), operand(5, :times)) == "5 × 5 = 25"
}

test "answers beyond 64 bits are exact" {
  largest = Int.max_value()
  expect working(operand(largest, :times), operand(largest))
    == "{largest} × {largest} = 85070591730234615847396907784232501249"
}
