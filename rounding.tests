fn tenths(key: Str, count: Int) -> ExactValue {
  ExactValue { key, exact: Fraction { whole: count / 10, numerator: count % 10, denominator: 10 } }
}

test "leftover steps go to the largest remainders" {
  expect round_to_steps([tenths("a", 14), tenths("b", 27), tenths("c", 9)], 5, 1).amounts
    == [1, 3, 1]
}

test "a remainder is all that's over a whole step, and not just the fraction" {
  expect round_to_steps([tenths("a", 69), tenths("b", 31)], 10, 5).amounts == [5, 5]
}

test "a tie goes to the earlier key, wherever it stands" {
  expect round_to_steps([tenths("b", 15), tenths("a", 15)], 3, 1).amounts == [1, 2]
  expect round_to_steps([tenths("a", 15), tenths("b", 15)], 3, 1).amounts == [2, 1]
}

test "a piece that's smaller than a step goes to nobody" {
  expect round_to_steps([tenths("a", 45), tenths("b", 45)], 9, 5).amounts == [5, 0]
}
