// Pays splits out in installments, in cases that were worked out by hand.

import splits { Payment, Payout }
import ./requests { largest, who }

fn running_totals(payment: Payment) -> List<Int> {
  payment.installments.map(installment => installment.running_total)
}

fn tied_keys(payment: Payment) -> List<Text> {
  payment.installments.filter(each => each.is_tied()).map(each => each.key)
}

test "twelve equal payments among three equals don't drift" {
  var payout = splits.split(120_000, [who("cy", 1), who("ann", 1), who("bo", 1)]).payout()
  for quarter in 1..=4 {
    first = payout.pay(10_000)
    second = payout.pay(10_000)
    third = payout.pay(10_000)
    expect first.amounts() == [3333, 3334, 3333]
    expect second.amounts() == [3333, 3333, 3334]
    expect third.amounts() == [3334, 3333, 3333]
    expect running_totals(third) == List.filled(3, quarter * 10_000)
    expect [first, second].all(payment => tied_keys(payment) == ["cy", "ann", "bo"])
    expect tied_keys(third).is_empty()
  }
}

test "a sentence tells of a tie, and stops at the due if that's met exactly" {
  var payout = splits.split(120_000, [who("cy", 1), who("ann", 1), who("bo", 1)]).payout()
  first = payout.pay(10_000)
  _ = payout.pay(10_000)
  third = payout.pay(10_000)
  expect first.derivations()[0]
    == "cy gets 3333, making 3333 of 40000: it's due 10000 × 40000/120000 = 3333 1/3, and its next"
      + " step, due at 10002, waits, in a tie that goes to the earlier key."
  expect third.derivations()[0]
    == "cy gets 3334, making 10000 of 40000: it's due 30000 × 40000/120000 = 10000."
}

test "nothing is taken back where splitting the running total would" {
  var payout = splits.split(14, [who("a", 6), who("b", 6), who("c", 2)]).payout()
  first = payout.pay(10)
  second = payout.pay(1)
  third = payout.pay(3)
  expect first.amounts() == [5, 4, 1]
  expect second.amounts() == [0, 1, 0] and running_totals(second) == [5, 5, 1]
  expect second.installments.map(each => "{each.due}") == ["4 5/7", "4 5/7", "1 4/7"]
  expect third.amounts() == [1, 1, 1]
  expect tied_keys(first) == ["a", "b"]
  expect tied_keys(second).is_empty() and tied_keys(third).is_empty()
  expect second.derivations().join("\n") == """
    a gets 0, making 5 of 6: it's due 11 × 6/14 = 4 5/7, and it's already ahead.
    b gets 1, making 5 of 6: it's due 11 × 6/14 = 4 5/7, and its next step, due at 11 2/3, is paid early.
    c gets 0, making 1 of 2: it's due 11 × 2/14 = 1 4/7, and its next step, due at 14, waits.
    """
}

test "the step that falls due soonest is paid before a larger remainder" {
  recipients = [who("a", 9), who("b", 9), who("c", 1), who("d", 1), who("e", 1)]
  var payout = splits.split(21, recipients).payout()
  first = payout.pay(13)
  second = payout.pay(1)
  third = payout.pay(7)
  expect first.amounts() == [6, 6, 1, 0, 0]
  expect second.amounts() == [0, 0, 0, 1, 0]
  expect third.amounts() == [3, 3, 0, 0, 1]
  expect tied_keys(first) == ["c", "d", "e"] and tied_keys(second) == ["d", "e"]
}

test "equal steps that all wait aren't tied, and nobody is in a payment of 0" {
  var payout = splits.split(6, [who("a", 1), who("b", 1), who("c", 4)]).payout()
  first = payout.pay(1)
  second = payout.pay(1)
  third = payout.pay(1)
  expect first.amounts() == [0, 0, 1] and tied_keys(first).is_empty()
  expect second.amounts() == [0, 0, 1] and tied_keys(second).is_empty()
  expect third.amounts() == [1, 0, 0] and tied_keys(third) == ["a", "b"]
  expect tied_keys(payout.pay(0)).is_empty()
}

test "a next step that's due at the tied point isn't tied if its recipient has its due" {
  var payout = splits.split(4, [who("a", 2), who("b", 1), who("c", 1)]).payout()
  payment = payout.pay(2)
  expect payment.amounts() == [1, 1, 0] and tied_keys(payment) == ["b", "c"]
}

test "installments and their ties go by the split's own step" {
  var payout = splits.split(103, [who("a", 1), who("b", 1)], step: 5).payout()
  payment = payout.pay(7)
  expect payment.amounts() == [5, 0] and payment.held == 2 and tied_keys(payment) == ["a", "b"]
}

// The shares are 30, 60, 10 and 0.
fn payout_with_limits() -> Payout {
  recipients = [who("a", 1, cap: 30), who("b", 1), who("c", 0, floor: 10), who("d", 0)]
  splits.split(103, recipients, step: 5).payout()
}

test "less than a step is held, and limits act only through the shares" {
  var payout = payout_with_limits()
  first = payout.pay(3)
  expect first.amounts() == [0, 0, 0, 0] and first.held == 3 and first.to_come == 100
  expect first.installments.map(each => each.share) == [30, 60, 10, 0]

  second = payout.pay(24)
  expect second.amounts() == [10, 15, 0, 0] and second.held == 2 and second.to_come == 76
  expect second.derivations()[0]
    == "a gets 10, making 10 of 30: it's due 25 × 30/100 = 7 1/2, and its next step, due at 33 1/3,"
      + " is paid early."
  expect second.derivations()[3] == "d gets 0: it has no share."

  nothing = payout.pay(0)
  expect nothing.amounts() == [0, 0, 0, 0] and nothing.held == 2

  expect payout.pay(-1) fails :negative_payment(-1)
  expect payout.pay(77) fails :payment_too_large(77, 76)

  last = payout.pay(76)
  expect last.amounts() == [20, 45, 10, 0] and last.held == 3 and last.to_come == 0
  expect payout.pay(1) fails :payment_too_large(1, 0)
}

fn refusal(edit payout: Payout, payment: Int) -> Text {
  _ = payout.pay(payment) catch problem { return "{problem}" }
  "it isn't refused"
}

test "a refusal gives its numbers, and changes nothing" {
  var payout = payout_with_limits()
  _ = payout.pay(27)
  before = payout
  expect refusal(edit payout, -1) == "the payment is -1, and can't be negative"
  expect refusal(edit payout, 77) == "the payment is 77, but only 76 is still to come"
  expect payout.pay(Int.min_value()) fails :negative_payment(Int.min_value())
  expect payout.pay(largest) fails :payment_too_large(largest, 76)
  expect payout == before
}

test "a total that's less than a step is all held" {
  var alone = splits.split(3, [who("a", 1)], step: 5).payout()
  payment = alone.pay(3)
  expect payment.amounts() == [0] and payment.held == 3 and "{payment.installments[0].due}" == "0"
  expect payment.derivations() == ["a gets 0: it has no share."]

  var nobody = splits.split(3, [], step: 5).payout()
  unclaimed = nobody.pay(3)
  expect unclaimed.installments.is_empty() and unclaimed.held == 3 and unclaimed.to_come == 0
}

test "the largest Int is paid out exactly" {
  var payout = splits.split(largest, [who("a", largest - 1), who("b", 1)]).payout()
  first = payout.pay(1)
  second = payout.pay(largest - 2)
  expect first.amounts() == [1, 0]
  expect second.amounts() == [largest - 2, 0]
  expect tied_keys(first).is_empty() and tied_keys(second) == ["a", "b"]
  expect second.derivations().all(sentence => sentence.contains(", due at {largest}, "))
  expect payout.pay(largest) fails :payment_too_large(largest, 1)
  expect payout.pay(1).amounts() == [0, 1]
}

test "365000 payments of 1 go round in the same order" {
  var payout = splits.split(365_000, [who("a", 5), who("b", 3), who("c", 2)]).payout()
  turns = [0, 1, 0, 2, 0, 1, 0, 1, 0, 2]
  for count in 0..365_000 {
    expect payout.pay(1).amounts() == List.filled_by(3, at => Int(at == turns[count % 10]))
  }

  expect running_totals(payout.pay(0)) == [182_500, 109_500, 73_000]
}

fn two_large_and_two_small() -> Payout {
  splits.split(6, [who("a", 2), who("b", 2), who("c", 1), who("d", 1)]).payout()
}

test "to resume takes the same payments, and not just their sum" {
  var payout = two_large_and_two_small()
  _ = payout.pay(3)
  expect running_totals(payout.pay(1)) == [2, 1, 1, 0]

  var resumed = two_large_and_two_small()
  for payment in [3, 1] { _ = resumed.pay(payment) }
  expect resumed == payout and resumed.pay(1) == payout.pay(1)

  var at_once = two_large_and_two_small()
  expect running_totals(at_once.pay(4)) == [2, 2, 0, 0]
}
