import random
import splits { Recipient }
import ./requests

test "the explanation follows the rounds, the pins and the leftover step" {
  pay = splits.split(1000, [
    Recipient { key: "ann", weight: 5, cap: 300 },
    Recipient { key: "bo", weight: 3 },
    Recipient { key: "cy", weight: 2 },
    Recipient { key: "di", weight: 1, floor: 149 },
  ])

  expect pay.explain() == """
    Splitting 1000.
    Round 1 divides 1000 by a total weight of 11.
    Round 2 divides 700 by a total weight of 6.
    Round 3 divides 551 by a total weight of 5.
    ann gets 300: round 1 offers 1000 × 5/11 = 454 6/11, so it's pinned at its cap of 300.
    bo gets 331: round 3 offers 551 × 3/5 = 330 3/5, and its remainder of 3/5 wins a leftover step.
    cy gets 220: round 3 offers 551 × 2/5 = 220 2/5, and its remainder of 2/5 wins no leftover step.
    di gets 149: round 2 offers 700 × 1/6 = 116 2/3, so it's pinned at its floor of 149.
    """
}

test "it accounts for all that's kept out of the first round" {
  coins = splits.split(
    103,
    [
      Recipient { key: "ann", weight: 0, floor: 7 },
      Recipient { key: "bo", weight: 0 },
      Recipient { key: "cy", weight: 1, cap: 44 },
      Recipient { key: "di", weight: 1, cap: 50 },
    ],
    step: 5,
  )

  expect coins.explain() == """
    Splitting 103 in steps of 5.
    The floors of those with no weight take 10.
    The caps, lowered to whole steps, have no room for the last 3.
    Round 1 divides 90 by a total weight of 2.
    Round 2 divides 50 by a total weight of 1.
    ann gets 10: it has no weight, so it stays at its floor of 7, raised to a whole step.
    bo gets 0: it has no weight.
    cy gets 40: round 1 offers 90 × 1/2 = 45, so it's pinned at its cap of 44, lowered to a whole step.
    di gets 50: round 2 offers 50 × 1/1 = 50.
    That leaves 3, which is less than a step.
    """
}

test "a remainder is all that's over a whole step" {
  pair = [Recipient { key: "bo", weight: 1 }, Recipient { key: "ann", weight: 1 }]
  expect splits.split(17, pair, step: 5).derivations() == [
    "bo gets 5: round 1 offers 17 × 1/2 = 8 1/2, and its remainder of 3 1/2 wins no leftover step, in a tie that goes to the earlier key.",
    "ann gets 10: round 1 offers 17 × 1/2 = 8 1/2, and its remainder of 3 1/2 wins a leftover step, in a tie that goes to the earlier key.",
  ]
}

test "a split among nobody has no rounds to explain" {
  expect splits.split(0, []).explain() == "Splitting 0."
}

test "a remainder that's a whole number is given, whether or not it wins" {
  pair = [Recipient { key: "ann", weight: 15 }, Recipient { key: "bo", weight: 14 }]
  expect splits.split(29, pair, step: 10).derivations() == [
    "ann gets 10: round 1 offers 29 × 15/29 = 15, and its remainder of 5 wins no leftover step.",
    "bo gets 10: round 1 offers 29 × 14/29 = 14, and its remainder of 4 wins no leftover step.",
  ]
  expect splits.split(29, pair, step: 4).derivations() == [
    "ann gets 16: round 1 offers 29 × 15/29 = 15, and its remainder of 3 wins a leftover step.",
    "bo gets 12: round 1 offers 29 × 14/29 = 14, and its remainder of 2 wins no leftover step.",
  ]
}

test "a cap that has room for the total isn't blamed for the leftover" {
  expect splits.split(103, [Recipient { key: "ann", weight: 1, cap: 104 }], step: 5).explain()
    == """
      Splitting 103 in steps of 5.
      The caps, lowered to whole steps, have no room for the last 3.
      Round 1 divides 100 by a total weight of 1.
      ann gets 100: round 1 offers 100 × 1/1 = 100.
      That leaves 3, which is less than a step.
      """
}

test "a cap that's whole steps isn't said to be lowered" {
  split = splits.split(103, [Recipient { key: "a", weight: 1, cap: 100 }], step: 5)
  expect split.amounts() == [100]
  expect split.explain().lines()[1] == "The caps have no room for the last 3."
}

test "the caps are said to have no room only if they have none, or are said to be lowered" (
  seed: u64,
) {
  var rng = random.new(seed)
  for _ in 0..200 {
    split = requests.well_formed(edit rng).split() catch _ { continue }
    line = split.explain().lines().first_where(line => line.starts_with("The caps")) else continue

    weighted = split.shares.filter(share => share.recipient.weight > 0)
    unused = weighted.sum(share => i128(share.recipient.cap else Int.max_value()) - share.amount)
    expect line.contains("lowered") == (unused > 0)
  }
}
