import ./tests/requests { largest, who }

test "a dollar split three ways loses no cent" {
  bill = split(100, [who("cy", 1), who("ann", 1), who("bo", 1)])
  expect bill.amounts() == [33, 34, 33] and bill.leftover == 0
  expect bill.shares.map(share => share.has_extra_step()) == [false, true, false]
  expect bill.share_of("ann")?.amount == 34 and bill.share_of("di") is none
}

test "a share is found only by its whole key, as it's spelled" {
  bill = split(10, [who("anna", 1), who("Ann", 2), who("ann", 3), who("", 4), who("an ", 0)])
  expect ["anna", "Ann", "ann", "", "an "].map(key => bill.share_of(key)?.amount else -1)
    == [1, 2, 3, 4, 0]
  expect bill.share_of("an") is none and bill.share_of("annas") is none
}

test "those at a limit are pinned, and the others share the rest" {
  pay = split(1000, [who("ann", 5, cap: 300), who("bo", 3), who("cy", 2), who("di", 1, floor: 149)])
  expect pay.amounts() == [300, 331, 220, 149]
  expect pay.shares[0].basis is :at_cap(Pin { round: 0, .. })
  expect pay.shares[3].basis is :at_floor(Pin { round: 1, .. })
  expect "{pay.shares[1].exact}" == "330 3/5"
  expect pay.rounds.last() == Division { amount: 551, weight: 5 }
}

test "a piece that's smaller than a step is reported, and is part of the exact values" {
  coins = split(103, [who("ann", 1), who("bo", 1)], step: 5)
  expect coins.amounts() == [50, 50] and coins.leftover == 3
  expect "{coins.shares[0].exact}" == "51 1/2"
}

test "the caps needn't have room for that piece" {
  coins = split(103, [who("ann", 1, cap: 50), who("bo", 3, cap: 54)], step: 5)
  expect coins.amounts() == [50, 50] and coins.leftover == 3
}

test "limits that aren't multiples of the step still hold" {
  expect split(100, [who("ann", 1, floor: 11), who("bo", 99)], step: 10).amounts() == [20, 80]
  expect split(100, [who("ann", 1, cap: 49), who("bo", 1)], step: 10).amounts() == [40, 60]
}

test "exact values come from the limits as they're moved to whole steps" {
  recipients = [who("a", 11, floor: 11), who("b", 11, floor: 11), who("c", 69), who("d", 9)]
  coins = split(100, recipients, step: 10)
  expect coins.amounts() == [20, 20, 50, 10]
  expect coins.shares.map(share => "{share.exact}") == ["20", "20", "53 1/13", "6 12/13"]
}

test "exact values that print alike needn't be equal" {
  half = split(1, [who("a", 1), who("b", 1)]).shares[0].exact
  two_quarters = split(1, [who("a", 2), who("b", 2)]).shares[0].exact
  expect "{half}" == "1/2" and "{two_quarters}" == "1/2"
  expect half != two_quarters
}

test "a recipient with no weight gets its floor and no leftover step" {
  shared_out = split(10, [who("a", 0), who("b", 0, floor: 3), who("c", 1), who("d", 1)])
  expect shared_out.amounts() == [0, 3, 4, 3]
  expect split(3, [who("a", 0, floor: 3)]).amounts() == [3]
}

test "there may be nothing to split" {
  expect split(0, [who("ann", 1), who("bo", 2)]).amounts() == [0, 0]
  expect split(4, [who("ann", 1)], step: 5).leftover == 4
  expect split(0, []).shares.is_empty()
}

test "a request that can't be met is refused" {
  expect split(9, [who("ann", 1), who("ann", 2)]) fails :repeated_key("ann")
  expect split(9, [who("ann", 1, floor: 10)]) fails :floors_too_high(10, 9, 1)
  expect split(9, [who("ann", 1, cap: 8)]) fails :caps_too_low(8, 9, 1)
}

test "the largest numbers are split exactly, even if the weights add up to more than an Int" {
  third = largest / 3
  heavy = [who("a", largest), who("b", largest), who("c", largest)]
  expect split(largest, heavy).amounts() == [third + 1, third, third]
  expect split(largest, heavy + [who("d", largest, cap: 1)]).amounts() == [third, third, third, 1]
  expect split(largest, heavy, step: largest).amounts() == [largest, 0, 0]
  expect split(largest, [who("a", 1)], step: 10).amounts() == [largest - 7]
}

test "remainders that a float couldn't tell apart are ranked correctly" {
  expect split(1, [who("a", largest - 1), who("b", largest)]).amounts() == [0, 1]
}
