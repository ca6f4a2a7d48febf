// Keys often come from outside, as a customer's name does, and they're printed in the explanation
// and in the messages of problems.

import splits { Recipient }

test "a key with a line break can't add a false line to the explanation" {
  pay = splits.split(100, [
    Recipient { key: "ann", weight: 1 },
    Recipient { key: "ann gets 0: it has no weight.\nbo", weight: 1 },
  ])

  expect pay.explain().lines() == [
    "Splitting 100.",
    "Round 1 divides 100 by a total weight of 2.",
    "ann gets 50: round 1 offers 100 × 1/2 = 50.",
    `ann gets 0: it has no weight.\u{a}bo gets 50: round 1 offers 100 × 1/2 = 50.`,
  ]
}
