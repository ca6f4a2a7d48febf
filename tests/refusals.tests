import splits { Recipient }

test "as a request's faults are mended one by one, each is reported in its turn" {
  var ann = Recipient { key: "ann", weight: -1, floor: -1, cap: -2 }
  var bo = Recipient { key: "bo", weight: -1, floor: 50, cap: 50 }

  expect splits.split(-1, [bo, bo, ann, ann], 0) fails :negative_total(-1)
  expect splits.split(40, [bo, bo, ann, ann], 0) fails :step_below_one(0)
  expect splits.split(40, [bo, bo, ann, ann], 5) fails :repeated_key("ann")
  expect splits.split(40, [bo, bo, ann], 5) fails :repeated_key("bo")
  expect splits.split(40, [bo, ann], 5) fails :negative_weight(Recipient { key: "ann", .. })
  ann.weight = 0
  expect splits.split(40, [bo, ann], 5) fails :negative_floor(Recipient { key: "ann", .. })
  ann.floor = 1
  expect splits.split(40, [bo, ann], 5) fails :floor_above_cap(Recipient { key: "ann", .. })
  ann.cap = 4
  expect splits.split(40, [bo, ann], 5) fails :no_step_within_limits(_, 5)
  ann.cap = 5
  expect splits.split(40, [bo, ann], 5) fails :negative_weight(Recipient { key: "bo", .. })
  bo.weight = 0
  expect splits.split(40, [bo, ann], 5) fails :floors_too_high(55, 40, 5)
  bo = Recipient { ..bo, floor: 10, cap: 30 }
  expect splits.split(40, [bo, ann], 5) fails :no_weight(25)
  bo.weight = 1
  expect splits.split(40, [bo, ann], 5) fails :caps_too_low(35, 40, 5)
  bo.cap = 35
  expect splits.split(40, [bo, ann], 5).amounts() == [35, 5]
}
