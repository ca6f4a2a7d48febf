const ann = Recipient { key: "ann", weight: 1 }
const bo = Recipient { key: "bo", weight: 1 }

fn refusal(total: Int, recipients: [Recipient], step: Int) -> Text {
  check(total, recipients, step) catch problem { return "{problem}" }
  "accepted"
}

test "the total and the step have to make sense" {
  expect refusal(0, [ann], 1) == "accepted"
  expect refusal(-1, [ann], 1) == "the total is -1, and can't be negative"
  expect refusal(9, [ann], 0) == "the step is 0, and has to be at least 1"
}

test "keys have to differ" {
  expect refusal(9, [ann, bo, ann], 1) == `more than one recipient has the key "ann"`
}

test "weights and floors can't be negative" {
  expect refusal(9, [Recipient { ..ann, weight: 0 }], 1) == "accepted"
  expect refusal(9, [Recipient { ..ann, weight: -1 }], 1)
    == `the weight of "ann" is -1, and can't be negative`
  expect refusal(9, [Recipient { ..ann, floor: -1 }], 1)
    == `the floor of "ann" is -1, and can't be negative`
}

test "some share has to fit between a floor and its cap" {
  expect refusal(9, [Recipient { ..ann, floor: 5, cap: 5 }], 5) == "accepted"
  expect refusal(9, [Recipient { ..ann, floor: 6, cap: 5 }], 1)
    == `"ann" has a floor of 6 and a cap of 5, so no share fits`
  expect refusal(9, [Recipient { ..ann, cap: -1 }], 5)
    == `"ann" has a floor of 0 and a cap of -1, so no share fits`
  expect refusal(9, [Recipient { ..ann, floor: 6, cap: 9 }], 5)
    == `"ann" has a floor of 6 and a cap of 9, with no multiple of 5 between them`
}

test "of several faults, the earliest key's is reported" {
  expect check(9, [bo, bo, ann, ann], 1) fails :repeated_key("ann")
  expect check(9, [ann, ann, bo, bo], 1) fails :repeated_key("ann")

  faulty = [Recipient { ..ann, floor: -1 }, Recipient { ..bo, weight: -1 }]
  expect check(9, faulty, 1) fails :negative_floor(_)
  expect check(9, faulty.reversed(), 1) fails :negative_floor(_)
}
