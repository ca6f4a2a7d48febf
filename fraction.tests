test portion {
  100, 1, 3 => Fraction { whole: 33, numerator: 1, denominator: 3 }
  100, 3, 6 => Fraction { whole: 50, numerator: 0, denominator: 6 }
  0, 2, 5   => Fraction { whole: 0, numerator: 0, denominator: 5 }
}

test "a fraction prints as a mixed number in lowest terms" {
  expect "{portion(100, 2, 6)}" == "33 1/3"
  expect "{portion(1, 4, 6)}" == "2/3"
  expect "{portion(100, 3, 6)}" == "50"
  expect "{portion(0, 3, 6)}" == "0"
}

test "the largest amount and weights don't overflow" {
  largest = Int.max_value()
  expect "{portion(largest, largest, i128(largest) * 3)}" == "3074457345618258602 1/3"
}
