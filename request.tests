const ann = Recipient { key: "ann", weight: 1 }
const bo = Recipient { key: "bo", weight: 1 }

fn refusal(total: Int, recipients: [Recipient], step: Int) -> Text {
  check(total, recipients, step) catch problem { return "{problem}" }
  "accepted"
}

test "the total and the step have to make sense" {
  expect refusal(0, [ann], 1) == "accepted"
  expect refusal(-1, [ann], 1) == "the total is -1, and can't be negative"
  expect refusal(9, [ann], 0) == "the step is 0, and has to be at least 1"
}

test "keys have to differ" {
  expect refusal(9, [ann, bo, ann], 1) == `more than one recipient has the key "ann"`
}

test "weights and floors can't be negative" {
  expect refusal(9, [Recipient { ..ann, weight: 0 }], 1) == "accepted"
  expect refusal(9, [Recipient { ..ann, weight: -1 }], 1)
    == `the weight of "ann" is -1, and can't be negative`
  expect refusal(9, [Recipient { ..ann, floor: -1 }], 1)
    == `the floor of "ann" is -1, and can't be negative`
}

test "some share has to fit between a floor and its cap" {
  expect refusal(9, [Recipient { ..ann, floor: 5, cap: 5 }], 5) == "accepted"
  expect refusal(9, [Recipient { ..ann, floor: 6, cap: 5 }], 1)
    == `"ann" has a floor of 6 and a cap of 5, so no share fits`
  expect refusal(9, [Recipient { ..ann, cap: -1 }], 5)
    == `"ann" has a floor of 0 and a cap of -1, so no share fits`
  expect refusal(9, [Recipient { ..ann, floor: 6, cap: 9 }], 5)
    == `"ann" has a floor of 6 and a cap of 9, with no multiple of 5 between them`
}

test "of several faults, the earliest key's is reported" {
  expect check(9, [bo, bo, ann, ann], 1) fails :repeated_key("ann")
  expect check(9, [ann, ann, bo, bo], 1) fails :repeated_key("ann")

  faulty = [Recipient { ..ann, floor: -1 }, Recipient { ..bo, weight: -1 }]
  expect check(9, faulty, 1) fails :negative_floor(_)
  expect check(9, faulty.reversed(), 1) fails :negative_floor(_)
}

fn divisible(total: Int, recipients: [Recipient], step: Int) -> Text {
  amount = amount_to_divide(total, recipients, step) catch problem { return "{problem}" }
  "{amount}"
}

test "the floors have to fit in the total, once they're raised to whole steps" {
  floored = [Recipient { ..ann, floor: 6 }, Recipient { ..bo, floor: 6 }]
  expect divisible(12, floored, 1) == "12"
  expect divisible(11, floored, 1) == "the floors need 12, but the total is only 11"
  expect divisible(19, floored, 5) == "the floors need 20 in steps of 5, but the total is only 19"
}

test "the caps have to hold every whole step of the total" {
  capped = [Recipient { ..ann, cap: 14 }, Recipient { ..bo, cap: 14 }]
  expect divisible(18, capped, 5) == "18"
  expect divisible(24, capped, 5) == "20"
  expect divisible(25, capped, 5)
    == "the recipients can take only 20 of 25 in steps of 5, as each has a cap or no weight"
}

test "a recipient with no weight has room for only its floor" {
  idle = Recipient { ..ann, weight: 0, floor: 2 }
  expect divisible(2, [idle], 1) == "2"
  expect divisible(9, [idle], 1) == "no recipient has any weight, so nobody can take the last 7"
  expect amount_to_divide(9, [idle, Recipient { ..bo, cap: 6 }], 1) fails :caps_too_low(8, 9, 1)
}

test "with no recipients, there can't be a whole step to place" {
  expect divisible(4, [], 5) == "0"
  expect amount_to_divide(5, [], 5) fails :no_weight(5)
}

test "floors that add up to more than any Int are reported exactly" {
  largest = Int.max_value()
  floored = [Recipient { ..ann, floor: largest }, Recipient { ..bo, floor: largest }]
  expect amount_to_divide(largest, floored, 2) fails :floors_too_high(
    18_446_744_073_709_551_616,
    _,
    2,
  )
}
