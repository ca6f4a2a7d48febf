fn who(key: Str, weight: Int, floor: Int = 0, cap: Int? = none) -> Recipient {
  Recipient { key, weight, floor, cap }
}

fn with_a_house() -> Ledger {
  Ledger(splits.split(103, [who("a", 1), who("b", 1), who("house", 0)], step: 5))
}

test "a refund after a second payment comes from whoever got that payment" {
  var ledger = Ledger(splits.split(3, [who("a", 1), who("b", 1), who("c", 1)]))
  expect ledger.pay(1) == [1, 0, 0]
  expect ledger.refund(1) == [1, 0, 0]
  expect ledger.pay(1) == [0, 1, 0]
  expect ledger.refund(1) == [0, 1, 0]
  expect ledger.pay(2) fails splits.PaymentProblem.payment_too_large(2, 1)
}

test "a floor plays no part in a refund" {
  var ledger = Ledger(splits.split(100, [who("a", 1, floor: 50), who("b", 9)]))
  expect ledger.pay(50) == [25, 25]
  expect ledger.refund(50) == [25, 25]
}

test "a leftover that was handed over comes back too, in steps of 1" {
  var ledger = with_a_house()
  expect ledger.pay(103) == [50, 50, 0]
  expect ledger.hand_leftover_to("house") == [0, 0, 3]

  var in_parts = copy ledger
  expect ledger.refund(103) == [50, 50, 3]
  expect in_parts.refund(40) == [20, 19, 1]
  expect in_parts.refund(63) == [30, 31, 2]
}

test "less than a step waits for the next refund, even if a payment comes between" {
  var ledger = Ledger(splits.split(100, [who("a", 1), who("b", 1)], step: 5))
  expect ledger.pay(22) == [10, 10]
  expect ledger.refund(7) == [5, 0]
  expect ledger.pay(10) == [5, 5]
  expect ledger.refund(3) == [0, 5]
  expect ledger.refund(22) == [10, 10]
}

test "refunds in a row share one payout" {
  var ledger = Ledger(splits.split(14, [who("a", 6), who("b", 6), who("c", 2)]))
  expect ledger.pay(14) == [6, 6, 2]
  expect ledger.refund(10) == [5, 4, 1]
  expect ledger.refund(1) == [0, 1, 0]
  expect ledger.refund(3) == [1, 1, 1]
}
